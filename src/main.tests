// These tests run the real main, and the real old module, on a simulated machine.
import random
import sim
import tasks
import server/scenarios {
  CommandResult, check_all_or_nothing, check_concurrent, power_loss, read_file, read_file_bytes,
  remove_file, run_command, write_file,
}
import ./old_module { OldModule }

const header = "id,subject,status,queue,assignee,customer,priority,age_days,replies\n"
const sample_tickets = header + """
  T1,"Refund, please",open,billing,ann,Acme,1,10,2
  T2,Outage,open,network,,Zoë & Co,4,0,0
  T3,Hello,new,,,,,,
  """
const earlier_filter = "FILTER/1 1\n*\n"
const command = "condition --tickets tickets --out out"
const gave_up = "nothing was saved: the search gave up without fitting the filter into 8 rows"

fn with_tool(condition: Str, scene: fn()) {
  scenarios.run(
    main,
    autostart: false,
    files: [("condition", condition), ("tickets", sample_tickets), ("out", earlier_filter)],
    scene,
  )
}

fn expect_saved(stored: Str, printed: Str) {
  expect run_command(command) == CommandResult { stdout: printed }
  expect read_file("out") == stored
}

fn expect_refused(exit_code: u8, message: Str, arguments: Str = command) {
  expect run_command(arguments)
    == CommandResult { exit_code, stderr: "flatten-filter: {message}\n" }
  expect read_file("out") == earlier_filter
}

// Returns a flat condition of `count` rows, no two of which can be merged.
fn separate_rows(count: Size) -> Text {
  List.filled_by(count, at => "priority = {at} and replies = {at}").join(" or ")
}

test "a flat filter is saved as it was written, even with needless terms and rows" with scenarios {
  with_tool(`priority > 3 and priority > 1 or priority = 4 or replies < 0 and replies > 0`, () => {
    expect_saved(
      "FILTER/1 3\npriority:gt:3;priority:gt:1\npriority:eq:4\nreplies:lt:0;replies:gt:0\n",
      "saved 3 rows\nthe old reader agrees, and matches 1 of 3 sample tickets: T2\n",
    )
  })
}

test "a nested filter is flattened, and keeps its tickets with blank fields" with scenarios {
  with_tool(`status in ("new", "open") and not (priority < 3 or queue = "billing")`, () => {
    expect run_command(command).stdout
      == "saved 4 rows\nthe old reader agrees, and matches 2 of 3 sample tickets: T2, T3\n"
  })
}

test "a filter that selects nothing is saved with a warning" with scenarios {
  with_tool(
    "false",
    () => expect_saved(
      "FILTER/1 0\n",
      "saved 0 rows: no ticket can meet this condition\n"
        + "the old reader agrees, and matches 0 of 3 sample tickets\n",
    ),
  )
}

test "a flat filter that no ticket can meet is saved as written, with a warning" with scenarios {
  no_matches = "the old reader agrees, and matches 0 of 3 sample tickets\n"
  with_tool("priority > 3 and priority < 2", () => {
    expect_saved(
      "FILTER/1 1\npriority:gt:3;priority:lt:2\n",
      "saved 1 row: no ticket can meet this condition\n{no_matches}",
    )

    write_file(
      "condition",
      `assignee is blank and assignee != "bot" or replies > 4 and replies < 5`,
    )
    expect_saved(
      "FILTER/1 2\nassignee:blank;assignee:ne:bot\nreplies:gt:4;replies:lt:5\n",
      "saved 2 rows: no ticket can meet this condition\n{no_matches}",
    )
  })
}

test "there's no warning if one row can be met, though no sample meets it" with scenarios {
  with_tool(`status = "open" and status = "new" or queue = "sales"`, () => {
    expect_saved(
      "FILTER/1 2\nstatus:eq:open;status:eq:new\nqueue:eq:sales\n",
      "saved 2 rows\nthe old reader agrees, and matches 0 of 3 sample tickets\n",
    )
  })
}

test "eight rows fit, and nine are refused whole" with scenarios {
  with_tool(separate_rows(9), () => {
    expect_refused(1, "nothing was saved: the filter still needs more than 8 rows")
    write_file("condition", separate_rows(8))
    expect run_command(command).stdout.starts_with("saved 8 rows\n")
  })
}

// Each `not` takes a second row for blanks, so these leave just one row's worth for the rest.
fn with_three_nots(rest: Str) -> Text {
  "({rest}) and not queue = \"spam\" and not assignee = \"bot\" and not customer = \"Test\""
}

const numbered_tickets = """
  id,status,queue,assignee,customer,priority,age_days,replies
  T1,open,billing,ann,Acme,1,2,1
  T2,new,tech,,Acme,2,3,3
  T3,open,,,,4,34,100
  T4,open,spam,ann,Acme,5,40,2
  T5,new,tech,bob,Bolt,,,
  T6,open,billing,bob,Bolt,3,33,4
  """

test "a short range is spelled out to save a filter, however it's written" with scenarios {
  (ranges, matches) = each(
    ("priority < 2 or priority > 3", "2 of 6 sample tickets: T1, T3"),
    ("priority <= 1 or priority >= 4", "2 of 6 sample tickets: T1, T3"),
    ("age_days <= 2 or age_days >= 34", "2 of 6 sample tickets: T1, T3"),
    (
      "replies >= 1 and replies <= 3 or replies >= 100 and replies <= 110",
      "3 of 6 sample tickets: T1, T2, T3",
    ),
  )

  with_tool(with_three_nots(ranges), () => {
    write_file("tickets", numbered_tickets)
    expect run_command(command)
      == CommandResult { stdout: "saved 8 rows\nthe old reader agrees, and matches {matches}\n" }
  })
}

test "a stretch of 32 numbers isn't spelled out" with scenarios {
  with_tool(with_three_nots("age_days < 3 or age_days > 34"), () => {
    expect_refused(1, "nothing was saved: the filter still needs more than 8 rows")
  })
}

test "no range is spelled out in a filter that fits without" with scenarios {
  with_tool(`status = "open" and (replies < 3 or replies > 6)`, () => {
    write_file("tickets", numbered_tickets)
    expect_saved(
      "FILTER/1 2\nstatus:eq:open;replies:le:2\nstatus:eq:open;replies:ge:7\n",
      "saved 2 rows\nthe old reader agrees, and matches 3 of 6 sample tickets: T1, T3, T4\n",
    )
  })
}

// Each letter is a name: first of a team's queues, and then of its people.
fn row_for_each_pair(teams: [(Text, Text)]) -> Text {
  rows = teams.flat_map(((queues, people)) => queues.char_list().flat_map(queue => {
    people.char_list().map(person => "queue = \"{queue}\" and assignee = \"{person}\"")
  }))

  Set.of(rows).keys().sorted().join(" or ")
}

fn expect_saved_or_given_up() {
  ran = run_command(command)
  if ran.exit_code == 0 { return }
  expect ran == CommandResult { exit_code: 1, stderr: "flatten-filter: {gave_up}\n" }
  expect read_file("out") == earlier_filter
}

test "eight teams, written as 32 pairs, aren't said to need more than eight rows" with scenarios {
  teams: List<(Text, Text)> = [
    ("EF", "f"),
    ("I", "a"),
    ("CDG", "ce"),
    ("AD", "fkt"),
    ("IK", "jm"),
    ("FG", "ck"),
    ("AL", "js"),
    ("CFJ", "ai"),
  ]

  with_tool(row_for_each_pair(teams), expect_saved_or_given_up)
}

fn some_letters(edit rng: random.Rng, count: Size) -> Text {
  List.filled_by(count, _ => "{Char(u8('a' + rng.below(13)))}").join("")
}

test "no eight teams are said to need more than eight rows" with scenarios {
  set_time_limit(120s)

  // Teams of these sizes fall on both sides of the search's limit.
  var rng = random.new(u64(each(0..6)))
  size = each(2, 3, 5)
  teams = List.filled_by(8, _ => (some_letters(edit rng, size), some_letters(edit rng, size)))
  with_tool(row_for_each_pair(teams), expect_saved_or_given_up)
}

test "nothing is saved if the old reader disagrees" with scenarios {
  with_tool("assignee is blank", () => {
    OldModule.matches.answer_next([true, true, false])
    expect_refused(3, "nothing was saved: the old reader disagrees with the condition on T1, T3")
  })
}

test "nothing is saved if the old reader fails" with scenarios {
  with_tool("true", () => {
    OldModule.matches.answer_next(glue.LibraryError { message: "no" })
    expect_refused(3, "nothing was saved: the old reader failed: no")
  })
}

test "a mistake in the input is reported with its place" with scenarios {
  with_tool("queue is empty", () => {
    expect_refused(2, "condition:1:10: expected 'blank'")
    write_file("condition", "true")
    expect_refused(2, "x: no such file or folder", "x --tickets tickets --out out")
    write_file("tickets", header + "T1,,,,,,1,,\nT2,,,,,,high,,\n")
    expect_refused(2, "tickets:3: priority isn't a whole number that fits in 64 bits")
    write_file("tickets", header.replace("queue", "qeue"))
    expect_refused(2, "tickets:1: there's no column named queue")
    write_file("tickets", header + "T1,open\n")
    expect_refused(2, "tickets:2: a row has a different number of cells than the header")
  })
}

test "an input is never overwritten" with scenarios {
  with_tool("true", () => {
    input = each("condition", "./tickets")
    expect_refused(2, "--out is one of the inputs", "condition --tickets tickets --out {input}")
  })
}

test "whatever fails, the saved filter is the earlier one or the new one" with scenarios {
  with_tool("assignee is blank", () => check_all_or_nothing(command))
}

test "two runs that save to one file act as if one ran after the other" with scenarios {
  with_tool("assignee is blank", () => {
    write_file("other", "priority > 2")
    check_concurrent(command, "other --tickets tickets --out out")
  })
}

test "a comment ends with its line, in a file whose lines end with a carriage return"
    with scenarios {
  with_tool("status = \"open\"  # live ones\rand queue = \"billing\"\r", () => {
    expect run_command(command).exit_code == 0
    expect read_file("out") == "FILTER/1 1\nstatus:eq:open;queue:eq:billing\n"
  })
}

test "columns that aren't needed are ignored, even if they share a name" with scenarios {
  with_tool("true", () => {
    write_file("tickets", "label,label," + header + "vip,late,T1,,,,,,,,\n")
    expect run_command(command).stdout.ends_with("matches 1 of 1 sample tickets: T1\n")
  })
}

const facts_command = "condition --tickets tickets --facts facts --out out"
const desk_facts = """
  status in ("new", "open", "closed") and queue is not blank
  and customer is not blank and (status != "new" or assignee is blank)
  """
const desk_tickets = """
  id,status,queue,assignee,customer,priority,age_days,replies
  T1,open,billing,ann,Acme,1,2,1
  T2,new,tech,,Acme,4,0,0
  T3,closed,tech,bob,Bolt,3,65,4
  T4,open,spam,,Acme,,40,2
  T5,open,tech,bot,Bolt,5,70,9
  T6,open,tech,bob,Test,2,60,3
  T7,open,billing,bob,Bolt,,61,3
  """

fn with_facts(condition: Str, facts: Str, scene: fn()) {
  with_tool(condition, () => {
    write_file("tickets", desk_tickets)
    write_file("facts", facts)
    scene()
  })
}

// One that's flat, one that fits, one that fits only with facts, and one that never does.
fn conditions_of_each_size() -> List<Text> {
  [
    `status = "open"`,
    with_three_nots("true"),
    with_three_nots(`not status = "closed"`),
    separate_rows(9),
  ]
}

test "a facts file is reported as a condition's is, and never overwritten" with scenarios {
  with_facts(conditions_of_each_size()[each(0..4)], "queue is empty", () => {
    expect_refused(2, "facts:1:10: expected 'blank'", facts_command)
    expect_refused(2, "x: no such file or folder", "{command} --facts x")
    expect_refused(2, "--out is one of the inputs", "{command} --facts ./out")
  })
}

test "facts that no ticket can meet are refused, before the samples are blamed" with scenarios {
  with_facts(conditions_of_each_size()[each(0..4)], "priority > 3 and priority < 4", () => {
    expect_refused(2, "facts: no ticket can meet these facts", facts_command)
  })
}

test "every sample that breaks the facts is listed" with scenarios {
  with_facts(conditions_of_each_size()[each(0..4)], desk_facts, () => {
    write_file(
      "tickets",
      """
        id,status,queue,assignee,customer,priority,age_days,replies
        T1,open,billing,ann,Acme,1,2,1
        T2,,tech,,Acme,4,0,0
        T3,new,tech,,Bolt,3,65,4
        T4,new,tech,ann,Acme,,40,2
        """,
    )
    message = "nothing was saved: these sample tickets break the facts: T2, T4"
    expect_refused(2, message, facts_command)
  })
}

test "a filter that only the facts rule out is saved as ever, with a warning" with scenarios {
  (condition, stored) = each(
    (`status = "new" and assignee = "ann"`, "status:eq:new;assignee:eq:ann"),
    ("not queue is not blank", "queue:blank"),
  )

  with_facts(condition, desk_facts, () => {
    expect run_command(facts_command) == CommandResult {
      stdout: "saved 1 row: no ticket can meet this condition\n"
        + "the old reader agrees, and matches 0 of 7 sample tickets\n",
    }

    expect read_file("out") == "FILTER/1 1\n{stored}\n"
  })
}

test "there's no warning if one row goes with the facts, though no sample meets it" with scenarios {
  with_facts(`queue is blank or status = "new" and queue = "sales"`, desk_facts, () => {
    expect run_command(facts_command).stdout
      == "saved 2 rows\nthe old reader agrees, and matches 0 of 7 sample tickets\n"
  })
}

fn expect_printed(lines: [Text]) {
  expect run_command(facts_command) == CommandResult { stdout: lines.join("\n") + "\n" }
}

test "a misspelled value gets a warning, and the filter is still saved" with scenarios {
  condition = `not status = "colsed" and not queue = "spam" and age_days < 900`
  with_facts(condition, desk_facts, () => expect_printed([
    "saved 4 rows",
    "the old reader agrees, and matches 6 of 7 sample tickets: T1, T2, T3, T5, T6, T7",
    `warning: status is never "colsed"`,
  ]))
}

test "each impossible value gets one warning, after any for the whole filter" with scenarios {
  condition = `status = "op\"en" and priority in (9, 3, 0, 9)`
    + ` or status = "new" and assignee = "ann" and priority < 8`
    + ` or status = "op\"en" and priority != 0`
  facts = "({desk_facts}) and (priority is blank or priority >= 1 and priority <= 5)"
  with_facts(condition, facts, () => expect_printed([
    "saved 3 rows: no ticket can meet this condition",
    "the old reader agrees, and matches 0 of 7 sample tickets",
    `warning: status is never "op\"en"`,
    "warning: priority is never 9",
    "warning: priority is never 0",
  ]))
}

test "a refusal prints no warnings" with scenarios {
  with_facts(`status = "colsed" or ` + separate_rows(9), desk_facts, () => {
    expect_refused(1, "nothing was saved: the filter still needs more than 8 rows", facts_command)
  })
}

test "a view that's refused for tickets that can't exist is saved with facts" with scenarios {
  with_facts(with_three_nots(`not status = "closed"`), desk_facts, () => {
    expect_refused(1, "nothing was saved: the filter still needs more than 8 rows")
    expect_printed([
      "saved 2 rows, relying on the facts",
      "the old reader agrees, and matches 3 of 7 sample tickets: T1, T2, T7",
    ])

    expect read_file("out")
      == "FILTER/1 2\n"
        + "status:ne:closed;queue:ne:spam;assignee:blank;customer:ne:Test\n"
        + "status:ne:closed;queue:ne:spam;assignee:ne:bot;customer:ne:Test\n"
  })
}

test "a filter that fits without the facts keeps its bytes and its summary" with scenarios {
  condition = each(
    `queue is blank or status = "open"`,
    with_three_nots("true"),
    with_three_nots("priority <= 1 or priority >= 4"),
  )

  with_facts(condition, desk_facts, () => {
    without = run_command("condition --tickets tickets --out without")
    expect without.exit_code == 0 and run_command(facts_command) == without
    expect read_file("out") == read_file("without")
  })
}

test "a fact that relates two fields can save a filter" with scenarios {
  condition = with_three_nots(`status = "new" and not priority = 1`)
  with_facts(condition, `status != "new" or assignee is blank`, () => expect_printed([
    "saved 8 rows, relying on the facts",
    "the old reader agrees, and matches 1 of 7 sample tickets: T2",
  ]))
}

test "facts can make a stretch short enough to take in" with scenarios {
  condition = with_three_nots("age_days < 3 or age_days >= 60 and age_days <= 70")
  with_facts(condition, "age_days >= -29", () => {
    expect_refused(1, "nothing was saved: the filter still needs more than 8 rows", facts_command)
    write_file("facts", each("age_days >= 0", "age_days > -29"))
    expect_printed([
      "saved 8 rows, relying on the facts",
      "the old reader agrees, and matches 4 of 7 sample tickets: T1, T2, T3, T7",
    ])
  })
}

test "a filter is refused if it would fit only by trusting the facts to leave tickets out"
    with scenarios {
  facts = "priority is blank or priority >= 1 and priority <= 5"
  with_facts(with_three_nots("not priority < 1"), facts, () => {
    expect_refused(1, "nothing was saved: the filter still needs more than 8 rows", facts_command)
  })
}

test "a filter that relies on the facts gets its warnings too" with scenarios {
  condition = with_three_nots(`status = "colsed" and not priority = 1`)
  with_facts(condition, desk_facts, () => expect_printed([
    "saved 0 rows, relying on the facts: no ticket can meet this condition",
    "the old reader agrees, and matches 0 of 7 sample tickets",
    `warning: status is never "colsed"`,
  ]))
}

test "a filter that the search gave up on is tried again with the facts" with scenarios {
  owners = List.filled_by(20, at => "customer = \"c{at}\" and assignee != \"a{at}\"")
  with_facts(owners.join(" or "), `not assignee not in ("ann", "bob", "bot")`, () => {
    expect_refused(1, gave_up)
    expect run_command(facts_command).stdout.starts_with("saved 1 row, relying on the facts\n")
  })
}

test "a filter that relies on the facts isn't saved if the old reader disagrees" with scenarios {
  with_facts(with_three_nots(`not status = "closed"`), desk_facts, () => {
    OldModule.matches.answer_next([false, true, false, false, false, false, true])
    message = "nothing was saved: the old reader disagrees with the condition on T1"
    expect_refused(3, message, facts_command)
  })
}

const backup_command = "{command} --backup old"
const older_filter = "FILTER/1 0\n"
const open_filter = "FILTER/1 1\nstatus:eq:open\n"
const open_summary = "saved 1 row\nthe old reader agrees, and matches 1 of 3 sample tickets: T1\n"
const three_tickets = """
  id,status,queue,assignee,customer,priority,age_days,replies
  T1,open,billing,ann,Acme,3,2,1
  T2,new,billing,,Bolt,,0,0
  T3,closed,spam,bot,Test,1,40,2
  """

// The condition is saved as `open_filter`, and the file old holds an earlier backup.
fn with_backup(scene: fn()) {
  with_tool(`status = "open"`, () => {
    write_file("tickets", three_tickets)
    write_file("old", older_filter)
    scene()
  })
}

fn expect_told(line: Str, arguments: Str = backup_command) {
  expect run_command(arguments) == CommandResult { stdout: "{open_summary}{line}\n" }
  expect read_file("out") == open_filter
}

test "a backup is made only when a save changes the filter" with scenarios {
  with_backup(() => {
    remove_file("out")
    remove_file("old")
    expect_told("there was no earlier filter")
    expect read_file("old") is none

    write_file("condition", `status = "open" or status = "new"`)
    printed = "saved 2 rows\nthe old reader agrees, and matches 2 of 3 sample tickets: T1, T2\n"
    for line in ["moved the earlier filter to old", "the filter is unchanged"] {
      expect run_command(backup_command) == CommandResult { stdout: "{printed}{line}\n" }
      expect read_file("out") == "FILTER/1 2\nstatus:eq:open\nstatus:eq:new\n"
      expect read_file("old") == open_filter
    }

    write_file("condition", `status = "open"`)
    expect run_command("condition --tickets tickets --out old --backup older")
      == CommandResult { stdout: "{open_summary}the filter is unchanged\n" }
    expect read_file("older") is none
  })
}

test "a backup is kept if there's no earlier filter" with scenarios {
  with_backup(() => {
    remove_file("out")
    expect_told("there was no earlier filter")
    expect read_file("old") == older_filter
  })
}

test "the backup has the earlier file's exact bytes, whatever they are" with scenarios {
  earlier = each(
    concat([""]),
    concat(["not a filter"]),
    concat(["FILTER/1 1\nstatus:in:open\n"]),
    concat([open_filter, "\n"]),
    concat([open_filter.trim()]),
    concat([[0xef, 0xbb, 0xbf], open_filter]),
    concat([[0xff, 0, 0xc3], "\r\n"]),
  )

  with_backup(() => {
    write_file("out", earlier)
    expect_told("moved the earlier filter to old")
    expect read_file_bytes("old") == earlier
  })
}

test "the backup is named as it was given, before any warnings" with scenarios {
  with_backup(() => {
    write_file("condition", `status in ("open", "colsed")`)
    write_file("facts", `status in ("new", "open", "closed")`)
    write_file("out", "not a filter")
    expect run_command("{facts_command} --backup ./old") == CommandResult {
      stdout: "{open_summary}moved the earlier filter to ./old\n"
        + "warning: status is never \"colsed\"\n",
    }

    expect read_file("old") == "not a filter"
  })
}

test "a backup changes neither the new filter nor a refusal" with scenarios {
  with_facts(conditions_of_each_size()[each(0..4)], desk_facts, () => {
    without = run_command("condition --tickets tickets --facts facts --out without")
    ran = run_command("{facts_command} --backup old")
    if without.exit_code == 0 {
      expect ran == CommandResult { stdout: "{without.stdout}moved the earlier filter to old\n" }
      expect read_file("out") == read_file("without") and read_file("old") == earlier_filter
    } else {
      expect ran == without and read_file("out") == earlier_filter and read_file("old") is none
    }
  })
}

test "a backup is kept if the old reader disagrees" with scenarios {
  with_backup(() => {
    OldModule.matches.answer_next([true, true, false])
    message = "nothing was saved: the old reader disagrees with the condition on T2"
    expect_refused(3, message, backup_command)
    expect read_file("old") == older_filter
  })
}

test "nothing is saved if the earlier filter can't be read, or the backup written" with scenarios {
  with_backup(() => {
    write_file("folder/file", "")
    expect_refused(2, "nowhere/old: no such file or folder", "{command} --backup nowhere/old")
    expect_refused(2, "folder: it's a folder", "{command} --backup folder")
    expect_refused(
      2,
      "folder: it's a folder",
      "condition --tickets tickets --out folder --backup old",
    )
    expect read_file("old") == older_filter
  })
}

const backup_clash = "--backup is --out or one of the inputs"

test "the backup may not be --out or an input, even one that isn't there yet" with scenarios {
  with_backup(() => {
    write_file("facts", "true")
    name = each("out", "condition", "tickets", "facts")
    if each(false, true) { remove_file(name) }

    before = read_file(name)
    expect run_command("{facts_command} --backup {each("", "./")}{name}")
      == CommandResult { exit_code: 2, stderr: "flatten-filter: {backup_clash}\n" }
    expect read_file(name) == before
  })
}

test "the backup's name is checked after --out's, and before the inputs are read" with scenarios {
  with_tool("queue is empty", () => {
    arguments = "condition --tickets tickets --out tickets --backup condition"
    expect_refused(2, "--out is one of the inputs", arguments)
    expect_refused(2, backup_clash, "{command} --backup out")
  })
}

test "a backup that couldn't be written is no mistake if it isn't needed" with scenarios {
  with_backup(() => {
    remove_file("out")
    arguments = "{command} --backup {each("nowhere/old", "tickets/old", "out/old")}"
    expect_told("there was no earlier filter", arguments)
    expect_told("the filter is unchanged", arguments)
  })
}

test "whatever fails, the earlier filter is in its place or in the backup" with scenarios {
  with_backup(() => {
    ran = simulate(() => run_command(backup_command))
    power_loss()
    files = (read_file("out"), read_file("old"))
    done = (some(open_filter), some(earlier_filter))
    if ran.exit_code == 0 { expect files == done }
    expect files == done
      or (files.0 == earlier_filter and (files.1 == older_filter or files.1 == earlier_filter))

    // Trying again doesn't push the earlier filter out.
    expect run_command(backup_command).exit_code == 0
    expect (read_file("out"), read_file("old")) == done
  })
}

test "two runs that make backups act as if one ran after the other" with scenarios {
  with_backup(() => {
    write_file("other", "priority > 2")
    second =
      "{each("condition", "other")} --tickets tickets --out out --backup {each("old", "own")}"
    check_concurrent(backup_command, second)
  })
}

// Each run has a backup of its own, so no version of the filter may be lost.
test "three runs at once each put aside the filter that they replace" with scenarios {
  with_backup(() => {
    for run in 0..3 { write_file("condition{run}", "replies = {run}") }
    results = simulate(only: [], () => tasks.map_index(3, run => {
      run_command("condition{run} --tickets tickets --out out --backup old{run}")
    }))

    expect results.all(ran => ran.exit_code == 0)
    kept = ["out", "old0", "old1", "old2"].filter_map(name => read_file(name))
    saved = List.filled_by(3, run => "FILTER/1 1\nreplies:eq:{run}\n")
    expect kept.sorted() == [earlier_filter] + saved
  })
}

test "of two runs that find no earlier filter, one gives way" with scenarios {
  with_backup(() => {
    remove_file("out")
    write_file("other", "priority > 2")
    second = "other --tickets tickets --out out --backup own"
    check_concurrent(backup_command, second, busy: ["changed"])
  })
}

test "a filter that's saved meanwhile with no backup is put aside or left in place" with scenarios {
  with_backup(() => {
    write_file("other", "priority > 2")
    other_filter = "FILTER/1 1\npriority:gt:2\n"
    operation = each(1..=70)
    (ran, other_ran) = sim.pause_at_file_operation(
      operation,
      1m,
      () => run_command(backup_command),
      _ => run_command("other --tickets tickets --out out"),
    )

    if operation == 70 { expect other_ran is none }  // So no operation was left out.

    files = (read_file("out") else "", read_file("old") else "")
    if ran.exit_code != 0 {
      message = "flatten-filter: out: it has changed since it was read\n"
      expect ran == CommandResult { exit_code: 2, stderr: message }
      expect files == (other_filter, earlier_filter) or files == (other_filter, other_filter)
    } else if other_ran?.exit_code == 0 {
      expect files == (open_filter, other_filter) or files == (other_filter, earlier_filter)
    } else {
      expect files == (open_filter, earlier_filter)
    }
  })
}
