import random { Rng }
import ./small_world { random_condition }

fn term(field: Field, check: Check) -> Condition { :term(Term { field, check }) }

fn problem(text: Str) -> Text {
  _ = parse(text) catch e { return "{e.line}:{e.column}: {e.message}" }
  "none"
}

test "every check is read" {
  expect parse("queue is blank") == term(:queue, :blank)
  expect parse("queue is not blank") == term(:queue, :not_blank)
  expect parse(`queue = "a"`) == term(:queue, :equal(:text("a")))
  expect parse(`queue != "a"`) == term(:queue, :not_equal(:text("a")))
  expect parse(`queue in ("b", "a")`) == term(:queue, :one_of([:text("b"), :text("a")]))
  expect parse("replies not in (1)") == term(:replies, :none_of([:number(1)]))
  expect parse("replies<-1") == term(:replies, :less(-1))
  expect parse("replies <= 2") == term(:replies, :at_most(2))
  expect parse("replies > 3") == term(:replies, :greater(3))
  expect parse("replies >= 4") == term(:replies, :at_least(4))
}

test "not binds tightest, then and, then or" {
  a = term(:status, :blank)
  b = term(:queue, :blank)
  c = term(:replies, :blank)
  expect parse("status is blank or not queue is blank and replies is blank")
    == :any([a, :all([:negated(b), c])])
  expect parse("not (status is blank or queue is blank) and ((replies is blank))")
    == :all([:negated(:any([a, b])), c])
  expect parse("true # a comment\n or false") == :any([:all([]), :any([])])
}

test "text keeps its spaces, signs and escaped quotes" {
  expect parse(`customer = " Zoë #1 \"\\"`) == term(:customer, :equal(:text(` Zoë #1 "\`)))
}

test "a value is written so that it reads back" (text: Text, number: Int) {
  name = Value.text(`\"\` + text.replace("\n", ""))
  expect parse("queue = {written(name)}") == term(:queue, :equal(name))
  expect parse("replies = {written(:number(number))}") == term(:replies, :equal(:number(number)))
}

test "a mistake is reported with its place" {
  expect problem("true and\n  color = 1")
    == "2:3: expected a field: status, queue, assignee, customer, priority, age_days, replies"
  expect problem("").starts_with("1:1: expected a field")
  expect problem("true true") == "1:6: expected 'and', 'or' or the end"
  expect problem("(true").starts_with("1:6: expected")
  expect problem("queue is empty") == "1:10: expected 'blank'"
  expect problem(`queue < "a"`) == "1:7: expected =, !=, 'in', 'not in' or 'is'"
  expect problem("queue = 1") == "1:9: expected text in double quotes"
  expect problem("queue in ()") == "1:11: expected text in double quotes"
  expect problem(`queue = ""`) == "1:9: an empty text is a blank, so use 'is blank'"
  expect problem("queue = \"a\n\"") == "1:9: the text has no closing quote"
  expect problem(`queue = "\n"`) == "1:11: expected a quote or a backslash after a backslash"
  expect problem("replies = {each("1.5", "3or", `"3"`, "9223372036854775808")}")
    == "1:11: expected a whole number that fits in 64 bits"
}

test "nesting that could overflow the stack is refused" {
  expect problem("(".repeat(999) + "true" + ")".repeat(999)) == "none"
  expect problem(each("(", "not ").repeat(100_000)).ends_with("the condition is nested too deeply")
}

test "damaged input is read or refused, and never panics" (position: u8, new_byte: u8?) {
  var input = copy `not (queue in ("a\"", "é") or replies >= -3) and status is not blank # x`.bytes
  index = Int(position) % input.size
  if new_byte is some(byte) { input[index] = byte } else { input.truncate(index) }
  _ = problem(input.utf8_lossy())
}

test "a file from a Windows editor is read" {
  expect parse("\u{feff}queue\r\nis blank\r\n") == term(:queue, :blank)
}

test "an unusual line break is refused in a comment, but text may hold one" {
  expect problem("true\nor true # a\u{2028}and false")
    == "2:10: the comment has an unusual line break, so use an ordinary one"
  expect parse("queue = \"#\u{2028}\r\" # b") == term(:queue, :equal(:text("#\u{2028}\r")))
}

fn value_token(value: Value) -> Text {
  match value {
    :text(text) => "\"{text}\""
    :number(number) => "{number}"
  }
}

fn check_tokens(check: Check) -> List<Text> {
  match check {
    :blank => ["is", "blank"]
    :not_blank => ["is", "not", "blank"]
    :equal(value) => ["=", value_token(value)]
    :not_equal(value) => ["!=", value_token(value)]
    :one_of(values) => ["in", "(", values.map(value_token).join(","), ")"]
    :none_of(values) => ["not", "in", "(", values.map(value_token).join(","), ")"]
    :less(bound) => ["<", "{bound}"]
    :at_most(bound) => ["<=", "{bound}"]
    :greater(bound) => [">", "{bound}"]
    :at_least(bound) => [">=", "{bound}"]
  }
}

fn binding(condition: Condition) -> Int {
  match condition {
    :any(_) => 1
    :all(_) => 2
    :negated(_) | :term(_) => 3
  }
}

// Writes a condition out, with parentheses only where it binds less tightly than `least`.
fn tokens(condition: Condition, least: Int) -> List<Text> {
  var words = List<Text>()
  match condition {
    :term(term) => words = ["{term.field.name}"] + check_tokens(term.check)
    :negated(inner) => words = ["not"] + tokens(inner, 3)
    :all(parts) | :any(parts) => for at, part in parts {
      if at > 0 {
        words.push(if condition is :all(_) { "and" } else { "or" })
      }

      words += tokens(part, binding(condition) + 1)
    }
  }

  if binding(condition) < least { ["("] + words + [")"] } else { words }
}

// Spreads a condition over lines, some of which end with a comment.
fn laid_out(edit rng: Rng, condition: Condition, line_end: Str) -> Text {
  comments = ["", "#", " # or true", " # a \"quote # (é"]
  var text = ""
  for token in tokens(condition, 0) {
    text.add(token)
    text.add(if rng.below(4) > 0 { " " } else { "{comments[rng.below(comments.size)]}{line_end}" })
  }

  text
}

test "a condition is read whole, whatever its comments and line ends" (seed: u64) {
  var rng = random.new(seed)
  condition = random_condition(edit rng, 3)
  for line_end in ["\n", "\r\n", "\r"] {
    expect parse(laid_out(edit rng, condition, line_end)) == condition
  }
}

test "where only some editors would end a line, a condition is read whole or refused" (seed: u64) {
  var rng = random.new(seed)
  condition = random_condition(edit rng, 1)
  for line_end in ["\u{b}", "\u{c}", "\u{85}", "\u{2028}", "\u{2029}"] {
    parsed = parse(laid_out(edit rng, condition, line_end)) catch _ { continue }
    expect parsed == condition
  }
}
