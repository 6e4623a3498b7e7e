import glue
import random
import ./conditions { Term }

const header = "id,status,queue,assignee,customer,priority,age_days,replies\n"

// What a field holds, by its kind. An empty text or no number is a blank.
data Cell { text: Text, number: Int? }

fn Cell.value(self, field: Field) -> Value? {
  match field.kind {
    :text => if @text.is_empty() { none } else { :text(@text) }
    :number => :number(try @number)
  }
}

fn quoted(value: Value?) -> Text {
  match value {
    none => ""
    some(:text(text)) => "\"{text.replace("\"", "\"\"")}\""
    some(:number(number)) => "{number}"
  }
}

test "every sample is read as it was written, whatever the other columns and their order" (
  records: List<(Text, [Cell; 7])>,
  other_names: List<Text>,
  seed: u64,
) {
  others = other_names.map(name => quoted(:text("other {name}")))
  var lines: List<List<Text>> = [others + ["id"] + Field.all.map(field => "{field.name}")]
  for (id, cells) in records {
    values = Field.all.map(field => quoted(cells[Int(field)].value(field)))
    lines.push(others + [quoted(:text(id))] + values)
  }

  var rng = random.new(seed), order = List.filled_by(lines[0].size, at => at)
  rng.shuffle(edit order)
  samples = parse(lines.map(line => order.map(at => line[at]).join(",")).join("\n"))

  expect samples.size == records.size
  for at, (id, cells) in records {
    expect samples[at].id == id
    for field in Field.all {
      expect samples[at].ticket.value(field) == cells[Int(field)].value(field)
    }
  }
}

test "a column that's needed can't appear twice, since either could be the one that's meant" {
  name = each(header.trim().split(',').list())
  expect parse("{name},{header}") fails BadSamples { line: 1, .. }
}

test "samples need a header, and just as many cells in each row" {
  expect parse("") fails BadSamples { line: 1, .. }
  expect parse(header + "T1" + ",".repeat(each(6, 8))) fails csv.ParseError {
    line: 2,
    kind: :wrong_cell_count,
  }
}

test "samples from a Windows spreadsheet are read" {
  expect parse("\u{feff}{header.trim()}\r\nT1,,,,,,,3\r\n").map(sample => sample.id) == ["T1"]
}

test "spaces and a zero aren't blanks, and repeated or wholly blank samples are kept" {
  samples = parse(header + "T1, , A ,,,0,,\nT1, , A ,,,0,,\n,,,,,,,\n")
  expect samples.map(sample => sample.id) == ["T1", "T1", ""]
  expect samples[1].ticket.value(:status) == some(:text(" "))
  expect samples[1].ticket.value(:queue) == some(:text(" A "))
  expect samples[1].ticket.value(:priority) == some(:number(0))
}

test "the real reader's disagreement on one sample is found, wherever that sample is" {
  odd_one = each(0, 250, 499)
  lines = List.filled_by(500, at => "T{at},,,,,{if at == odd_one { 3 } else { at % 2 * 4 }},,\n")
  samples = parse(header + lines.join(""))
  condition = Condition.term(Term { field: :priority, check: :at_least(3) })
  expect compare("FILTER/1 1\npriority:ge:3\n", condition, samples).has("T{odd_one}")

  _ = compare("FILTER/1 1\npriority:gt:3\n", condition, samples) catch Disagreement(on) {
    expect on.ids == ["T{odd_one}"]
    return
  }

  panic("the wrong filter was accepted")
}

test "the old reader has to load the filter even if there are no samples" {
  expect compare("FILTER/1 1\n*\n", :all([]), parse(header)) == []
  expect compare("FILTER/1 2\n*\n", :all([]), parse(header)) fails glue.LibraryError { .. }
}
