// What stored bytes mean to the old reader, for use in claims. This follows `loads` and `matches`
// in legacy/saved_filters.py, and on purpose shares no code with the writer or with a Check.
//
// It doesn't say whether the bytes load, since the real reader is asked that before every save. Nor
// does it know the odd spellings of a number that Python takes and no writer uses, such as 1_0.
import ./tickets { Field, Ticket, Value }

pub spec fn stored_selects(stored: [u8], ticket: Ticket) -> Bool {
  any line in row_lines(stored) { line_selects(line, ticket) }
}

// The lines after the header, each of which ends with a newline.
pub spec fn row_lines(stored: [u8]) -> [[u8]] {
  pieces = stored.parts('\n')
  if pieces.size < 2 { [] } else { pieces[1..pieces.size - 1] }
}

pub spec fn line_selects(line: [u8], ticket: Ticket) -> Bool {
  line == "*" or every term in line.parts(';') { term_selects(term, ticket) }
}

pub spec fn term_selects(term: [u8], ticket: Ticket) -> Bool {
  (name, rest) = term.cut(':')
  rest is some(check) and any field: Field {
    name == field.name and check_accepts(check, ticket.value(field))
  }
}

// A check is what follows the field's name, such as "in:new,open".
pub spec fn check_accepts(check: [u8], value: Value?) -> Bool {
  (code, rest) = check.cut(':')
  given = value else return code == "blank"
  words = rest else return code == "set"
  if code == "eq" or code == "in" { return lists(words, given) }
  if code == "ne" or code == "nin" { return not lists(words, given) }

  :number(number) = given else return false
  bound = parsed_int(words) else return false
  (code == "lt" and number < bound)
    or (code == "le" and number <= bound)
    or (code == "gt" and number > bound)
    or (code == "ge" and number >= bound)
}

pub spec fn lists(words: [u8], value: Value) -> Bool {
  any word in words.parts(',') { spells(word, value) }
}

pub spec fn spells(word: [u8], value: Value) -> Bool {
  match value {
    :text(text) => word.percent_decoded(false) == some(text.bytes)
    :number(number) => parsed_int(word) == some(number)
  }
}
