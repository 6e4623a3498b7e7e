// flatten-filter CONDITION --tickets CSV [--facts FILE] --out FILE [--backup FILE]
//
// Fits a condition into the help desk's old format, tries it on sample tickets through the old
// reader, and then saves it.
import cli
import csv
import glue
import io
import printf
import system
import ./conditions { Condition, no_facts, selected }
import ./filter { Filter }
import ./flatten { Refusal }
import ./format { row_lines, stored_selects }
import ./rows { max_rows }
import ./samples { BadSamples, Disagreement, Sample, old_reader_agreed }
import ./saving { Earlier }
import ./search { can_meet_both, find_ticket, is_impossible }
import ./syntax
import ./tickets { Ticket }
import ./typos { impossible_values }
import ./writer

// On every ticket that meets the facts, blank fields included, the bytes that are saved agree with
// the condition. They have no more rows than the help desk allows.
claim before saving.save(_, saved, _) {
  row_lines(saved).size <= 8 and any read_condition(_) returned condition {
    any read_facts(_, _) returned facts {
      every ticket: Ticket {
        if selected(facts, ticket) { stored_selects(saved, ticket) == selected(condition, ticket) }
      }
    }
  }
}

// Even if the facts are wrong, they select no ticket that the condition doesn't.
claim before saving.save(_, saved, _) {
  any read_condition(_) returned condition {
    every ticket: Ticket {
      if stored_selects(saved, ticket) { selected(condition, ticket) }
    }
  }
}

// There's just one condition that these claims can mean, and one set of facts.
claim before read_condition(_) { not read_condition called }
claim before read_facts(_, _) { not read_facts called }

// All that's ever saved is a whole Filter for the condition that was read.
claim before saving.save(_, saved, _) {
  any read_condition(_) returned condition {
    any Filter.given_facts(given, _) returned filter {
      given == condition and any writer.stored_form(rows) returned stored {
        rows == filter.rows and stored.bytes == saved
      }
    }
  }
}

// Unless the summary is of a filter that relies on the facts, the bytes were made without them.
claim before summary(filter, _, _, _, _) {
  filter.relies_on_facts()
    or any Filter.of(_) returned plain {
      any writer.stored_form(rows) returned stored {
        rows == plain.rows and any saving.save(_, saved, _) returned _ { stored.bytes == saved }
      }
    }
}

// Its warnings are about the condition and the facts that were read.
claim before summary(filter, given, _, _, _) {
  (any read_condition(_) returned condition { filter.condition == condition })
    and any read_facts(_, _) returned facts { given == facts }
}

// The old reader has first agreed with that condition, on those very bytes and on every sample that
// was read. Each of the three files is the one that the command line names.
claim before saving.save(out, saved, _) {
  any cli.read<Options>(_, _, _, _, _) returned options {
    identical(out, options.out.path()) and any read_condition(condition_file) returned condition {
      identical(condition_file, options.condition.path())
        and any read_samples(tickets_file) returned tickets {
          identical(tickets_file, options.tickets.path())
            and old_reader_agreed(saved, condition, tickets)
        }
    }
  }
}

// The facts that the command line names have been checked too, against every sample that was read.
claim before saving.save(_, _, _) {
  any cli.read<Options>(_, _, _, _, _) returned options {
    any read_samples(_) returned tickets {
      any read_facts(file, checked) returned _ {
        identical(file, options.facts?.path()) and identical(checked, tickets)
      }
    }
  }
}

// The backup is the one that the command line names, and has been checked against its other files.
claim before saving.save(_, _, backup) {
  any cli.read<Options>(_, _, _, _, _) returned options {
    identical(backup, options.backup?.path())
      and (backup is none or any is_out_or_input(path, checked) returned false {
        identical(some(path), backup) and identical(checked, options)
      })
  }
}

// What's said of the earlier filter is what the save did with it.
claim before backup_line(told, _) {
  any saving.save(_, _, _) returned earlier { told == earlier }
}

// Nothing else changes any file.
claim never uses files except [io.read_text, io.stat, io.is_same_file, io.is_within, saving.save]

// Output that's buffered and then lost would make the runtime replace main's exit code. The cli
// module prints only the help, in a run that saves nothing.
claim never uses Console except [cli.read, cli.report, io.write_stdout]

// Saves a nested condition as a help desk filter of a few flat rows.
data Options {
  condition: cli.File,
  tickets: cli.File,  // sample tickets, on which the old reader has to agree with the condition
  facts: cli.File?,   // a condition that every ticket meets
  out: cli.File,      // where to save the filter
  backup: cli.File?,  // where to move the filter that it replaces
}

Options is cli.Cli {
  condition as "CONDITION",
  tickets as "--tickets CSV",
  facts as "--facts FILE",
  out as "--out FILE",
  backup as "--backup FILE"
}

table Problem        | exit_code: u8 {
  too_many_rows      | 1
  search_gave_up     | 1
  bad_input          | 2
  old_reader_objects | 3
}

type Failure { problem: Problem, message: Text }

fn bad_input(take message: Text) -> Failure { Failure { problem: :bad_input, message } }

fn refused(reason: Refusal) -> Failure {
  match reason {
    :too_many_rows => Failure {
      problem: :too_many_rows,
      message: "nothing was saved: the filter still needs more than {max_rows} rows",
    }
    :gave_up => Failure {
      problem: :search_gave_up,
      message: "nothing was saved: the search gave up without fitting the filter into {max_rows} rows",
    }
  }
}

fn parse_condition(file: Path, text: Str) -> Condition {
  syntax.parse(text) catch e { fail bad_input("{file}:{e.line}:{e.column}: {e.message}") }
}

fn read_condition(file: Path) -> Condition {
  claim if succeeds {
    any io.read_text(path, _) returned text {
      identical(path, file) and syntax.parse(text) returns parsed and parsed == result
    }
  }

  parse_condition(file, io.read_text(file))
}

fn read_samples(file: Path) -> List<Sample> {
  claim if succeeds {
    any io.read_text(path, _) returned text {
      identical(path, file) and samples.parse(text) returns parsed and identical(parsed, result)
    }
  }

  text = io.read_text(file)
  samples.parse(text) catch e {
    fail match e {
      BadSamples(bad) => bad_input("{file}:{bad.line}: {bad.message}")
      csv.ParseError(bad) => bad_input("{file}:{bad.line}: {bad.kind.message()}")
    }
  }
}

// Fails unless some ticket can meet the facts, and all of these samples do.
fn read_facts(given: Path?, tickets: [Sample]) -> Condition {
  claim if given is none { succeeds and result == no_facts }
  claim if succeeds and given is some(file) {
    any io.read_text(path, _) returned text {
      identical(path, file) and syntax.parse(text) returns parsed and parsed == result
    }
  }

  claim if succeeds {
    not is_impossible(result) and every sample in tickets { selected(result, sample.ticket) }
  }

  // Facts that could be read are refused for no other reason.
  claim if fails {
    io.read_text failed _ or parse_condition failed _ or any parse_condition(_, _) returned parsed {
      is_impossible(parsed) or any sample in tickets { not selected(parsed, sample.ticket) }
    }
  }

  prove selected(no_facts, Ticket.blank())
  file = given else return no_facts
  facts = parse_condition(file, io.read_text(file))
  if find_ticket(facts) is none { fail bad_input("{file}: no ticket can meet these facts") }

  breaking = tickets.filter(sample => not facts.selects(sample.ticket)).map(sample => sample.id)
  if not breaking.is_empty() {
    fail bad_input("nothing was saved: these sample tickets break the facts: {listed(breaking)}")
  }

  facts
}

fn listed(ids: [Text]) -> Text { printf.replace_control_chars(ids.join(", ")) }

// Returns what ends the summary's first line.
fn warning(filter: Filter, facts: Condition) -> Str {
  proved require not filter.relies_on_facts() or filter.relied_on == facts
  claim result.is_empty() == any ticket: Ticket {
    selected(filter.condition, ticket) and selected(facts, ticket)
  }

  is_possible = filter.rows.any(row => can_meet_both(row, facts))
  if is_possible { "" } else { ": no ticket can meet this condition" }
}

// Returns the line that follows the summary's first two, if a backup was asked for.
fn backup_line(earlier: Earlier?, backup: cli.File?) -> Text {
  (some(outcome), some(file)) = (earlier, backup) else return ""
  match outcome {
    :missing => "\nthere was no earlier filter"
    :unchanged => "\nthe filter is unchanged"
    :moved => "\nmoved the earlier filter to {file.text()}"
  }
}

fn summary(
  filter: Filter,
  facts: Condition,
  sample_count: Size,
  matched: [Text],
  backup: Str,
) -> Text {
  proved require not filter.relies_on_facts() or filter.relied_on == facts

  rows = filter.rows.size.with_noun("row", "rows")
  reliance = if filter.relies_on_facts() { ", relying on the facts" } else { "" }
  ids = if matched.is_empty() { "" } else { ": {listed(matched)}" }
  typos = impossible_values(filter.condition, facts).map(typo => {
    "\nwarning: {typo.field.name} is never {syntax.written(typo.value)}"
  })

  "saved {rows}{reliance}{warning(filter, facts)}\n"
    + "the old reader agrees, and matches {matched.size} of {sample_count} sample tickets{ids}"
    + backup
    + typos.join("")
}

// Unlike `io.is_same_file`, this also knows two names for a file that isn't there yet.
fn is_same_place(first: Path, second: Path) -> Bool {
  if io.stat(first) is not none or io.stat(second) is not none {
    // If another run replaces both files between the looks at them, the second may get the first's
    // inode. So it's asked twice.
    return io.is_same_file(first, second) and io.is_same_file(second, first)
  }

  // No file can be at a path that fails in these ways, which is reported if the path is used.
  (io.is_within(first, second) and io.is_within(second, first)) catch io.Error {
    reason: :not_folder | :invalid,
    ..,
  } {
    false
  }
}

fn is_out_or_input(path: Path, options: Options) -> Bool {
  is_same_place(path, options.out.path())
    or is_same_place(path, options.condition.path())
    or is_same_place(path, options.tickets.path())
    or (options.facts is some(file) and is_same_place(path, file.path()))
}

// Returns the summary to print.
fn run(options: Options) -> Text {
  out = options.out.path()
  if io.is_same_file(out, options.condition.path())
      or io.is_same_file(out, options.tickets.path())
      or (options.facts is some(file) and io.is_same_file(out, file.path())) {
    fail bad_input("--out is one of the inputs")
  }

  if options.backup is some(file) and is_out_or_input(file.path(), options) {
    fail bad_input("--backup is --out or one of the inputs")
  }

  condition = read_condition(options.condition.path())
  tickets = read_samples(options.tickets.path())
  facts = read_facts(options.facts?.path(), tickets)
  filter = Filter.given_facts(condition, facts) catch reason { fail refused(reason) }
  stored = writer.stored_form(filter.rows)
  matched = samples.compare(stored, condition, tickets) catch e {
    reason = match e {
      Disagreement(on) => "disagrees with the condition on {listed(on.ids)}"
      glue.LibraryError(error) => "failed: {error.message}"
    }

    fail Failure {
      problem: :old_reader_objects,
      message: "nothing was saved: the old reader {reason}",
    }
  }

  earlier = saving.save(out, stored, options.backup?.path())
  summary(filter, facts, tickets.size, matched, backup_line(earlier, options.backup))
}

fn report(problem: Problem, message: Str) -> u8 {
  io.report(problem.exit_code, "flatten-filter: {system.unquoted_line(message)}")
}

fn main() -> u8 {
  // It reports success just when it has saved. After a refusal or a mistake it hasn't even tried.
  claim (result == 0) == (saving.save returned _)
  claim if saving.save called { result == 0 or (result == 2 and saving.save failed _) }
  claim saving.save.calls.size <= 1

  // Once the inputs have been read, only a filter's size or the old reader can stop the save.
  claim if result == 1 { Filter.given_facts failed _ }
  claim after read_samples(_) returned _ { read_facts called }
  claim after read_facts(_, _) returned _ {
    saving.save called or Filter.given_facts failed _ or samples.compare failed _
  }

  // It says that a filter needs too many rows only if that's what flattening found.
  claim before report(problem, _) {
    if problem is :too_many_rows { Filter.given_facts failed :too_many_rows }
  }

  claim before Filter.given_facts(given, given_facts) {
    (any read_condition(_) returned condition { given == condition })
      and any read_facts(_, _) returned facts { given_facts == facts }
  }

  options = cli.read<Options>("flatten-filter") catch e { return cli.report(e) }
  text = run(options) catch e {
    return match e {
      Failure(failure) => report(failure.problem, failure.message)
      io.Error(error) => report(:bad_input, "{error.unquoted()}")
    }
  }

  io.write_stdout("{text}\n") catch e {
    Log.line("flatten-filter: the filter was saved, but the summary was lost: {e.unquoted()}")
  }

  0
}
