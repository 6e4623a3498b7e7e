// Writes rows in the old format, byte for byte as the old writer does.
import ./conditions { Check, Term }
import ./format {
  check_accepts, line_selects, lists, row_lines, spells, stored_selects, term_selects,
}
import ./rows { Row, meets, meets_any }
import ./tickets { Ticket, Value }

part proofs/writer

pub fn stored_form(rows: [Row]) -> Text {
  // Read as the old reader reads them, the bytes select just the tickets that the rows do.
  claim every ticket: Ticket { stored_selects(result, ticket) == meets_any(rows, ticket) }
  claim row_lines(result).size == rows.size

  header = "FILTER/1 {rows.size}"
  lines = rows.map(row_text)
  spec written = lines
  pieces: List<Text> = [header] + lines + [""]
  proof joined_splits(pieces, '\n')
  stored = pieces.join("\n")
  prove row_lines(stored) == written
  stored
}

fn row_text(row: Row) -> Text {
  claim every ticket: Ticket { line_selects(result, ticket) == meets(row, ticket) }
  claim not result.has('\n')

  if row.is_empty() { return "*" }
  terms = row.map(term_text)
  proof joined_splits(terms, ';')
  proof joined_lacks(terms, ';', '\n')
  proof parts_one("*", ';')
  terms.join(";")
}

fn term_text(term: Term) -> Text {
  claim every ticket: Ticket { term_selects(result, ticket) == term.selects(ticket) }
  claim stays_in_term(result) and result != "*"

  check = check_text(term)
  "{term.field.name}:{check}"
}

fn check_text(term: Term) -> Text {
  claim check_accepts(result, none) == term.check.accepts(none)
  claim every value: Value {
    if term.field.can_hold(value) { check_accepts(result, value) == term.check.accepts(value) }
  }

  claim stays_in_term(result)

  match term.check {
    :blank => "blank"
    :not_blank => "set"
    :equal(value) => coded("eq", list_text([value]))
    :not_equal(value) => coded("ne", list_text([value]))
    :one_of(values) => coded("in", list_text(values))
    :none_of(values) => coded("nin", list_text(values))
    :less(bound) => coded("lt", number_text(bound))
    :at_most(bound) => coded("le", number_text(bound))
    :greater(bound) => coded("gt", number_text(bound))
    :at_least(bound) => coded("ge", number_text(bound))
  }
}

fn coded(code: Str, words: Str) -> Text {
  claim if not code.has(':') { result.bytes.cut(':') == (code.bytes, some(words.bytes)) }
  claim if stays_in_term(code) and stays_in_term(words) { stays_in_term(result) }

  "{code}:{words}"
}

fn list_text(values: [Value]) -> Text {
  claim every given: Value {
    if not values.is_empty() and (every value in values { are_same_kind(value, given) }) {
      lists(result, given) == values.has(given)
    }
  }

  claim stays_in_term(result)

  words = values.map(value_text)
  proof joined_splits(words, ',')
  proof joined_lacks(words, ',', ';')
  proof joined_lacks(words, ',', '\n')
  words.join(",")
}

fn value_text(value: Value) -> Text {
  claim every given: Value {
    if are_same_kind(value, given) { spells(result, given) == (given == value) }
  }

  claim stays_in_word(result)

  match value {
    :text(text) => text.percent_encode()
    :number(number) => number_text(number)
  }
}

fn number_text(number: Int) -> Text {
  claim parsed_int(result) == some(number) and stays_in_word(result)

  "{number}"
}
