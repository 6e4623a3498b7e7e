// Reads a condition, such as `status = "open" and not (priority < 3 or assignee is blank)`.
// `not` binds tightest, then `and`, then `or`.
import scan { Scanner }
import ./conditions { Check, Condition, Term }
import ./tickets { Field, Value }

const word_letters = ascii_set_where(c => c is 'a'..='z' | 'A'..='Z' | '0'..='9' | '_')
const number_letters = ascii_set_where(c => word_letters.has(c) or c is '-' | '.')
const text_stops = ascii_set("\"\\\n")
const line_ends = ascii_set("\n\r")

// Some editors show these as the end of a line, and others don't.
const doubtful_breaks: List<Text> = ["\u{b}", "\u{c}", "\u{85}", "\u{2028}", "\u{2029}"]

pub fn parse(text: Str) -> Condition {
  // Some Windows editors begin a file with a byte-order mark.
  var input = scan.new(text.trim_prefix("\u{feff}"))
  condition = parse_any(edit input) catch TooDeep(_) {
    fail input.error("the condition is nested too deeply")
  }

  skip_comments(edit input)
  if input.skip_to_token() is not none { fail input.error("expected 'and', 'or' or the end") }
  condition
}

// The scanner's own comments won't do, since they end only at LF.
fn skip_comments(edit input: Scanner) {
  while input.eat_token("#") {
    start = input.offset()
    comment = input.eat_until_one_of(line_ends)
    if doubtful_breaks.any(mark => comment.contains(mark)) {
      fail input.error_at(start, "the comment has an unusual line break, so use an ordinary one")
    }
  }
}

fn eat_sign(edit input: Scanner, sign: Str) -> Bool {
  skip_comments(edit input)
  input.eat_token(sign)
}

fn expect_sign(edit input: Scanner, sign: Str) {
  skip_comments(edit input)
  input.expect_token(sign)
}

fn eat_keyword(edit input: Scanner, keyword: Str) -> Bool {
  skip_comments(edit input)
  input.eat_keyword(keyword, word_letters)
}

fn expect_keyword(edit input: Scanner, keyword: Str) {
  if not eat_keyword(edit input, keyword) { fail input.error("expected '{keyword}'") }
}

fn parse_any(edit input: Scanner) -> Condition {
  first = parse_all(edit input)
  var parts: List<Condition> = [first]
  while eat_keyword(edit input, "or") { parts.push(parse_all(edit input)) }
  if parts.size == 1 { parts.remove(0) } else { :any(parts) }
}

fn parse_all(edit input: Scanner) -> Condition {
  first = parse_operand(edit input)
  var parts: List<Condition> = [first]
  while eat_keyword(edit input, "and") { parts.push(parse_operand(edit input)) }
  if parts.size == 1 { parts.remove(0) } else { :all(parts) }
}

fn parse_operand(edit input: Scanner) -> Condition {
  max_depth 1000  // This keeps every later walk of the condition within the stack.

  if eat_keyword(edit input, "not") { return :negated(parse_operand(edit input)) }
  if eat_keyword(edit input, "true") { return :all([]) }
  if eat_keyword(edit input, "false") { return :any([]) }
  if eat_sign(edit input, "(") {
    inner = parse_any(edit input)
    expect_sign(edit input, ")")
    return inner
  }

  field = parse_field(edit input)

  // allow(slow-guard): It looks once at each value that was just read.
  :term(Term { field, check: parse_check(edit input, field) })
}

fn token_start(edit input: Scanner) -> Size {
  skip_comments(edit input)
  _ = input.skip_to_token()
  input.offset()
}

fn parse_field(edit input: Scanner) -> Field {
  start = token_start(edit input)
  Field.from_name(input.eat_word(word_letters)) else {
    names = Field.all.map(field => field.name).join(", ")
    fail input.error_at(start, "expected a field: {names}")
  }
}

fn parse_check(edit input: Scanner, field: Field) -> Check {
  if eat_keyword(edit input, "is") {
    is_negated = eat_keyword(edit input, "not")
    expect_keyword(edit input, "blank")
    return if is_negated { :not_blank } else { :blank }
  }

  if eat_keyword(edit input, "not") {
    expect_keyword(edit input, "in")
    return :none_of(parse_list(edit input, field))
  }

  if eat_keyword(edit input, "in") { return :one_of(parse_list(edit input, field)) }
  if eat_sign(edit input, "=") { return :equal(parse_value(edit input, field)) }
  if eat_sign(edit input, "!=") { return :not_equal(parse_value(edit input, field)) }
  if field.kind == :text { fail input.error("expected =, !=, 'in', 'not in' or 'is'") }

  if eat_sign(edit input, "<=") { return :at_most(parse_number(edit input)) }
  if eat_sign(edit input, "<") { return :less(parse_number(edit input)) }
  if eat_sign(edit input, ">=") { return :at_least(parse_number(edit input)) }
  if eat_sign(edit input, ">") { return :greater(parse_number(edit input)) }
  fail input.error("expected =, !=, <, <=, >, >=, 'in', 'not in' or 'is'")
}

fn parse_list(edit input: Scanner, field: Field) -> List<Value> {
  expect_sign(edit input, "(")
  var values: List<Value> = [parse_value(edit input, field)]
  while eat_sign(edit input, ",") { values.push(parse_value(edit input, field)) }
  expect_sign(edit input, ")")
  values
}

fn parse_value(edit input: Scanner, field: Field) -> Value {
  match field.kind {
    :text => :text(parse_text(edit input))
    :number => :number(parse_number(edit input))
  }
}

fn parse_number(edit input: Scanner) -> Int {
  start = token_start(edit input)
  input.eat_word(number_letters).to_int()
    else fail input.error_at(start, "expected a whole number that fits in 64 bits")
}

fn parse_text(edit input: Scanner) -> Text {
  start = token_start(edit input)
  if not input.eat("\"") { fail input.error("expected text in double quotes") }

  var text = ""
  loop {
    text.add(input.eat_until_one_of(text_stops))
    if input.eat("\"") { break }
    if not input.eat("\\") { fail input.error_at(start, "the text has no closing quote") }
    text.add(parse_escape(edit input))
  }

  if text.is_empty() {
    fail input.error_at(start, "an empty text is a blank, so use 'is blank'")
  }

  text
}

fn parse_escape(edit input: Scanner) -> Str {
  if input.eat("\"") { return "\"" }
  if input.eat("\\") { return "\\" }
  fail input.error("expected a quote or a backslash after a backslash")
}

// Returns a value as it's written in a condition.
pub fn written(value: Value) -> Text {
  match value {
    :text(text) => "\"" + text.replace("\\", "\\\\").replace("\"", "\\\"") + "\""
    :number(number) => "{number}"
  }
}
