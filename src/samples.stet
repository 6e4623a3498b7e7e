// Sample tickets: reading them, and trying a stored filter on them through the old reader.
import csv
import ./conditions { Condition, selected }
import ./old_module { OldModule, old_ticket, stands_for }
import ./tickets { Field, Ticket, Value }

pub data Sample { id: Text, ticket: Ticket }
pub data BadSamples { line: Int, message: Text }

// Reads CSV that has a column for the id and for each field, where an empty cell is a blank. Other
// columns are ignored, but none may be missing, or a misspelled one would pass for all blanks.
pub fn parse(text: Str) -> List<Sample> {
  // A `named_reader` would refuse a repeated name even among the columns that are ignored.
  var reader = csv.reader(text, ',')
  if not reader.next() { fail BadSamples { line: 1, message: "there's no header" } }
  width = reader.row.size
  id_column = column(reader, "id")
  columns = Field.all.map(field => (field, column(reader, field.name)))

  var samples = List<Sample>()
  while reader.next() {
    if reader.row.size != width {
      fail csv.ParseError { line: reader.line, kind: :wrong_cell_count }
    }

    var ticket = Ticket.blank()
    for (field, at) in columns {
      ticket = ticket.changed(field, parse_cell(field, reader.row[at], reader.line))
    }

    samples.push(Sample { id: reader.row[id_column], ticket })
  }

  samples
}

// Finds a column, while the reader is at the header.
fn column(header: csv.Reader, name: Str) -> Size {
  if header.row.count(each => each == name) > 1 {
    fail BadSamples { line: header.line, message: "two columns are named {name}" }
  }

  header.row.find_where(each => each == name)
    else fail BadSamples { line: header.line, message: "there's no column named {name}" }
}

fn parse_cell(field: Field, cell: Str, line: Int) -> Value? {
  if cell.is_empty() { return none }
  match field.kind {
    :text => :text(cell)
    :number => :number(cell.to_int() else fail BadSamples {
      line,
      message: "{field.name} isn't a whole number that fits in 64 bits",
    })
  }
}

pub data Disagreement { ids: List<Text> }

// The old reader has been given these bytes and all of these samples, with each field as it is, and
// its answer for every one was the condition's.
pub spec fn old_reader_agreed(stored: [u8], condition: Condition, samples: [Sample]) -> Bool {
  any OldModule.matches(loaded, given) returned answers {
    loaded == stored
      and given.size == samples.size
      and answers.size == samples.size
      and every at, sample in samples {
        stands_for(given[at], sample.ticket) and answers[at] == selected(condition, sample.ticket)
      }
  }
}

// Returns the ids of the samples that the stored filter matches. Fails unless the old reader loads
// it, and matches just the samples that the condition selects.
pub fn compare(stored: [u8], condition: Condition, samples: [Sample]) -> List<Text> {
  claim succeeds == old_reader_agreed(stored, condition, samples)
  claim if succeeds {
    result == samples.filter(sample => selected(condition, sample.ticket)).map(sample => sample.id)
  }

  matches = OldModule.matches(stored, samples.map(sample => old_ticket(sample.ticket)))
  if matches.size != samples.size { panic("the glue gives one answer for each ticket") }

  var matched = List<Text>(), disputed = List<Text>()
  for at, sample in samples {
    invariant disputed.is_empty()
      == every done in 0..at { matches[done] == selected(condition, samples[done].ticket) }

    if matches[at] { matched.push(sample.id) }
    if matches[at] != condition.selects(sample.ticket) { disputed.push(sample.id) }
  }

  if not disputed.is_empty() { fail Disagreement { ids: disputed } }
  matched
}
