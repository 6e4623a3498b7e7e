import random
import ./conditions { Check, Term }
import ./fewest_rows { are_lists_allowed, can_fit }
import ./old_module { OldModule, old_ticket }
import ./small_world { all_tickets, random_condition, random_term }
import ./syntax { parse }
import ./tickets { Value }
import ./writer { stored_form }

// Returns the stored rows in alphabetical order.
fn stored_rows(text: Str) -> List<Text> {
  stored = stored_form(Filter.of(parse(text)).rows)
  stored.lines()[1..].map(line => "{line}").sorted()
}

fn refusal(condition: Condition) -> Refusal? {
  _ = Filter.of(condition) catch reason { return reason }
  none
}

test "a nested condition is multiplied out" {
  expect stored_rows(`status = "open" and (priority > 3 or assignee is blank)`)
    == ["status:eq:open;assignee:blank", "status:eq:open;priority:ge:4"]
}

test "a negated comparison gets a row for blanks, unless they're ruled out" {
  expect stored_rows("not priority < 3") == ["priority:blank", "priority:ge:3"]
  expect stored_rows(`not queue in ("a", "b")`) == ["queue:blank", "queue:nin:a,b"]
  expect stored_rows("not priority < 3 and priority < 7") == ["priority:ge:3;priority:le:6"]
  expect stored_rows("not not priority < 3") == ["priority:le:2"]
}

test "impossible rows are dropped" {
  expect stored_rows("(replies < 2 or replies > 8) and (replies > 5 or replies is blank)")
    == ["replies:ge:9"]
  expect stored_rows(`not (queue != "a" or queue is blank) and queue = "b"`) == []
}

test "a row is dropped if two others cover it between them" {
  expect stored_rows("""
    not not (status = "a" and queue = "b"
      or status = "a" and assignee is blank
      or queue = "b" and assignee is not blank)
    """)
    == ["queue:eq:b;assignee:set", "status:eq:a;assignee:blank"]
}

fn joined(count: Size, word: Str, part: fn(Size) -> Text) -> Text {
  List.filled_by(count, at => "({part(at)})").join(" {word} ")
}

test "rows that differ in one field are merged" {
  expect stored_rows(
    `status = "a" and (replies >= 1 and replies < 5 or replies > 4 and replies < 9)`
  ) == ["status:eq:a;replies:ge:1;replies:le:8"]
  expect stored_rows(`(queue = "a" or queue = "b") and (status = "c" or status = "d")`)
    == ["status:in:c,d;queue:in:a,b"]
  expect stored_rows(`queue = "a" and (replies < 3 or not replies < 3)`) == ["queue:eq:a"]
}

test "a term that another row makes needless is dropped" {
  expect stored_rows(`queue is blank or not queue is blank and status = "a"`)
    == ["queue:blank", "status:eq:a"]
}

test "a flat filter with too many rows is merged until it fits" {
  ranges = joined(20, "or", at => "age_days >= {at * 7} and age_days < {at * 7 + 7}")
  expect stored_rows(ranges) == ["age_days:ge:0;age_days:le:139"]
}

test "a filter that would multiply out to a trillion rows can still fit" {
  expect stored_rows(joined(40, "and", at => "priority > {at} or replies > {at}"))
    == ["priority:ge:40", "replies:ge:40"]
}

// Each number field has to be in one of thirty ranges of `size` numbers, with as many between them.
fn grid(size: Int) -> Text {
  fields = ["priority", "age_days", "replies"]
  joined(3, "and", field => joined(30, "or", at => {
    "{fields[field]} >= {at * 2 * size} and {fields[field]} < {at * 2 * size + size}"
  }))
}

test "a filter that needs thousands of rows is refused without working them out" {
  expect stored_rows(grid(32)) fails Refusal.too_many_rows
}

test "thousands of rows become one if their ranges are short" {
  expect stored_rows(grid(4)).size == 1
}

test "eight rows still fit among redundant ones, in any order" (seed: u64) {
  var rng = random.new(seed)
  var rows = List.filled_by(max_rows, _ => List.filled_by(3, _ => random_term(edit rng)))
  for at in 0..max_rows { rows.push(rows[at] + [random_term(edit rng)]) }
  rng.shuffle(edit rows)
  expect Filter.of(any_row(rows)) succeeds
}

test "the old reader selects just the condition's tickets, by rows that are all needed" (
  seed: u64,
) {
  var rng = random.new(seed)
  condition = Condition.negated(random_condition(edit rng, 4))
  filter = Filter.of(condition) catch _ {
    expect not can_fit(condition, max_rows)
    return
  }

  tickets = all_tickets()
  expect OldModule.matches(stored_form(filter.rows), tickets.map(old_ticket))
    == tickets.map(ticket => condition.selects(ticket))

  for row in filter.rows {
    expect tickets.any(ticket => {
      filter.rows.filter(other => other.all(term => term.selects(ticket))) == [row]
    })
  }
}

// Few random conditions come near the limit, but these two shapes fall on both sides of it. The
// rows needn't be the fewest, so this asks a little more than is promised, and the seeds are fixed.
test "near the limit, a filter is refused just when no eight rows would do" {
  set_time_limit(120s)
  var rng = random.new(u64(each(0..60)))
  condition = if each(true, false) {
    Condition.negated(random_rows(edit rng, 12, 3))
  } else {
    random_rows(edit rng, 24, 4)
  }

  expect refusal(condition) == if can_fit(condition, max_rows) { none } else { :too_many_rows }
}

test "two filters that the model found to be needlessly refused now fit" {
  var rng = random.new(u64(each(112, 826)))
  expect Filter.of(random_rows(edit rng, 24, 4)) succeeds
}

// This takes eight rows, so whatever is joined to it has to fit in one.
const three_nots = `not queue = "spam" and not assignee = "bot" and not customer = "Test"`

// Writes each bound the other way, as `<= 1` for `< 2`.
fn reworded(condition: Condition) -> Condition {
  match condition {
    :term(term) => :term(Term {
      field: term.field,
      check: match term.check {
        :less(bound) => :at_most(bound - 1)
        :at_most(bound) => :less(bound + 1)
        :greater(bound) => :at_least(bound + 1)
        :at_least(bound) => :greater(bound - 1)
        else => term.check
      },
    })
    :all(parts) => :all(parts.map(reworded))
    :any(parts) => :any(parts.map(reworded))
    :negated(inner) => :negated(reworded(inner))
  }
}

test "near the limit, writing the bounds the other way changes no filter's fate" {
  var rng = random.new(u64(each(0..200)))
  terms = List.filled_by(12, _ => random_term(edit rng)).filter(term => term.field == :replies)
  either = any_row(terms.first_items(3).map(term => [term]))
  condition = Condition.all([either, parse(three_nots)])
  fates = [refusal(condition), refusal(reworded(condition))]
  expect fates[0] == fates[1] or fates.has(:gave_up)
}

fn written_range(edit rng: random.Rng, low: Int, high: Int) -> Text {
  from = if rng.below(2) == 0 { "replies >= {low}" } else { "replies > {low - 1}" }
  to = if rng.below(2) == 0 { "replies <= {high}" } else { "replies < {high + 1}" }
  "{from} and {to}"
}

test "ranges fit in one row just when they, or the gaps between them, are all short" (seed: u64) {
  var rng = random.new(seed), pieces = List<Text>(), low = rng.below(200) - 100
  choices = [1, 2, 5, 30, 31, 31, 32, 33, 62]
  sizes = List.filled_by(2 + rng.below(2), _ => choices[rng.below(choices.size)])
  gaps = List.filled_by(sizes.size - 1, _ => choices[rng.below(choices.size)])
  for at, size in sizes {
    cut = low + rng.below(size)
    pieces.push(written_range(edit rng, low, cut))
    pieces.push(written_range(edit rng, cut + rng.below(2), low + size - 1))
    low += size + (gaps.get(at) else 0)
  }

  fits = sizes.all(size => size <= 31) or gaps.all(gap => gap <= 31)
  expect refusal(parse("({pieces.join(" or ")}) and {three_nots}"))
    == if fits { none } else { :too_many_rows }
}

test "a long stretch isn't spelled out a piece at a time" {
  halves = joined(9, "or", at => {
    low = at * 100
    "replies >= {low} and replies < {low + 16} or replies >= {low + 16} and replies < {low + 32}"
  })

  expect stored_rows(halves) fails Refusal.too_many_rows
}

test "a gap is counted in full, though another row cuts it into short pieces" {
  cut = `replies < 0 or replies > 39 or replies < 20 and status = "a"`
  two_nots = `not queue = "spam" and not assignee = "bot"`
  expect stored_rows("({cut}) and {two_nots}") fails Refusal.too_many_rows

  // Each status takes in one of the pieces, so its row has to leave out only the other.
  both = "status in (\"a\", \"b\") and ({cut} or replies >= 20 and status = \"b\")"
  expect stored_rows("{both} and {two_nots}").size == 8
}

fn random_range(edit rng: random.Rng) -> Text {
  field = if rng.below(3) == 0 { "priority" } else { "replies" }
  low = rng.below(if field == "priority" { 6 } else { 30 })
  high = low + rng.below(8)
  from = if rng.below(2) == 0 { "{field} >= {low}" } else { "{field} > {low - 1}" }
  to = if rng.below(2) == 0 { "{field} <= {high}" } else { "{field} < {high + 1}" }
  "{from} and {to}"
}

fn random_ranges(edit rng: random.Rng) -> Text {
  parts = List.filled_by(3 + rng.below(6), _ => match rng.below(3) {
    0 => random_range(edit rng)
    1 => "{random_range(edit rng)} and status = \"new\""
    else => "{random_range(edit rng)} and {random_range(edit rng)}"
  })

  either = parts.join(" or ")
  ranges = if rng.below(2) == 0 { "({either})" } else { "not ({either})" }
  "{ranges} and status is not blank and priority is not blank and replies is not blank"
}

// The model tries every number, so stretches of 5 are spelled out here, and not of 31. As above,
// this asks a little more than is promised, and the seeds are fixed.
test "overlapping ranges are saved just when they fit with short stretches spelled out" {
  var rng = random.new(u64(each(0..24)))
  text = random_ranges(edit rng)
  (rest, rows_left) = if rng.below(2) == 0 {
    (`not queue = "a"`, 4)
  } else {
    (`not queue = "a" and not assignee = "b"`, 2)
  }

  (ranges, condition) = (parse(text), parse("{text} and {rest}"))
  rows = flatten(condition, max_spelled: 5) catch _ {
    expect not can_fit(ranges, rows_left, 5)
    return
  }

  expect is_within(any_row(rows), condition) and is_within(condition, any_row(rows))
  expect rows.all(row => are_lists_allowed(ranges, row, 5))
}

// These may bound a field, leave holes in it, or do either for only some tickets.
fn random_facts(edit rng: random.Rng) -> Text {
  joined(1 + rng.below(3), "and", _ => match rng.below(5) {
    0 => "replies >= {rng.below(8)} and replies <= {20 + rng.below(18)}"
    1 => "not ({random_range(edit rng)})"
    2 => "status != \"new\" or not ({random_range(edit rng)})"
    3 => "status = \"new\" or {random_range(edit rng)} or {random_range(edit rng)}"
    else => "priority >= 1 and priority <= 5"
  })
}

// Each `not` that's added to the ranges halves the rows that are left for them.
fn expect_saved_if_it_fits(text: Str, facts: Condition, not_count: Size) {
  nots = joined(not_count, "and", at => "not {["queue", "assignee", "customer"][at]} = \"a\"")
  (ranges, condition) = (parse(text), parse("({text}) and {nots}"))
  rows = flatten(condition, facts, 5) catch _ {
    expect not can_fit(ranges, max_rows >> not_count, 5, facts)
    return
  }

  expect is_within(any_row(rows), condition) and is_within(:all([condition, facts]), any_row(rows))
  expect rows.all(row => are_lists_allowed(ranges, row, 5, facts))
}

test "with facts too, overlapping ranges are saved just when they fit" {
  var rng = random.new(u64(each(0..12)))
  (text, facts) = (random_ranges(edit rng), parse(random_facts(edit rng)))
  expect_saved_if_it_fits(text, facts, 2 + rng.below(2))
}

test "long ranges that the facts cut into are saved just when they fit" {
  var rng = random.new(u64(each(0..60))), ranges = List<Text>(), facts = List<Text>()
  for at in 0..2 + rng.below(2) {
    (low, high) = (at * 16, at * 16 + 5 + rng.below(4))
    ranges.push(written_range(edit rng, low, high))
    for _ in 0..1 + rng.below(2) {
      from = low + rng.below(7)
      whose = ["true", `status = "new"`, `not status = "new"`][rng.below(3)]
      facts.push("not ({whose} and {written_range(edit rng, from, from + rng.below(6))})")
    }
  }

  expect_saved_if_it_fits(ranges.join(" or "), parse(facts.join(" and ")), 2 + rng.below(2))
}

test "near the limit, a filter is refused with facts just when no eight rows would do" {
  var rng = random.new(u64(each(0..30)))
  condition = if each(true, false) {
    Condition.negated(random_rows(edit rng, 12, 3))
  } else {
    random_rows(edit rng, 24, 4)
  }

  facts = Condition.negated(random_rows(edit rng, 2, 2))
  _ = flatten(condition, facts) catch reason {
    expect reason == :too_many_rows and not can_fit(condition, max_rows, facts: facts)
  }
}

fn rows_given(condition: Str, facts: Str) -> List<Row> {
  Filter.given_facts(parse(condition), parse(facts)).rows
}

test "with facts too, no range is spelled out in a filter that fits without" {
  rows = rows_given(
    "(replies < 3 or replies > 6) and not priority = 1 and {three_nots}",
    """
      queue is not blank and customer is not blank
      """,
  )
  expect rows.size == 8
}

test "three long ranges that the facts make short share their rows" {
  ranges = "replies < 3 or replies >= 100 and replies <= 200 or replies > 1000"
  facts = "replies >= 0 and replies <= 110 or replies > 190 and replies <= 1010"
  expect rows_given("({ranges}) and {three_nots}", facts).size == 8
}

test "facts that only cut long stretches in two don't get them listed a piece at a time" {
  ranges = joined(9, "or", at => "replies >= {at * 100} and replies < {at * 100 + 40}")
  halves = joined(9, "or", at => "replies >= {at * 100} and replies < {at * 100 + 20}")
  expect rows_given(ranges, "status != \"new\" or {halves}") fails Refusal.too_many_rows
  expect rows_given(ranges, halves).size == 1
}

test "thousands of rows aren't worked out where the facts leave a hole in each range" {
  holes = List.filled_by(30, at => "{at * 64 + 1}").join(", ")
  facts = joined(3, "and", at => "{["priority", "age_days", "replies"][at]} not in ({holes})")
  expect rows_given(grid(32), facts).size == 1
}

// Puts `count` names in the place of each one in a term.
fn multiplied(term: Term, count: Size) -> Term {
  if term.field.kind == :number { return term }
  check: Check = match term.check {
    :equal(value) => :one_of(namesakes([value], count))
    :not_equal(value) => :none_of(namesakes([value], count))
    :one_of(values) => :one_of(namesakes(values, count))
    :none_of(values) => :none_of(namesakes(values, count))
    else => term.check
  }

  Term { field: term.field, check }
}

fn namesakes(values: [Value], count: Size) -> List<Value> {
  values.flat_map(value => List.filled_by(count, at => Value.text("{value} {at}")))
}

test "long lists neither change whether a near miss fits, nor put it out of time" {
  // Each row pairs a customer with a random mix of assignees and queues.
  var rng = random.new(u64(each(0..6))), rows = List<Row>()
  for at in 0..10 {
    (assignee, queue) = (rng.below(20), rng.below(20))
    rows += as_written(
      parse("customer = \"{at}\" and assignee != \"{assignee}\" and queue != \"{queue}\"")
    ) else panic("the condition is flat")
  }

  long_rows = rows.map(row => row.map(term => multiplied(term, 40)))
  expect refusal(any_row(long_rows)) == refusal(any_row(rows))
}

fn random_rows(edit rng: random.Rng, rows: Size, terms: Size) -> Condition {
  any_row(List.filled_by(rows, _ => List.filled_by(terms, _ => random_term(edit rng))))
}

test "eight rows that are all needed still fit when cut up and mixed with impossible ones" (
  seed: u64,
) {
  var rng = random.new(seed), pieces = List<Text>(), whole = List<Text>()
  for at in 0..max_rows {
    low = at * 100
    cut = low + 1 + rng.below(40)
    overlap = rng.below(3)
    queue = "queue = \"q{at}\""
    pieces.push("{queue} and age_days >= {low} and age_days < {cut + overlap}")
    pieces.push("{queue} and not age_days < {cut} and age_days <= {low + 50}")
    pieces.push("{queue} and replies > {cut} and replies < {cut + 1}")
    whole.push("queue:eq:q{at};age_days:ge:{low};age_days:le:{low + 50}")
  }

  rng.shuffle(edit pieces)
  expect stored_rows(pieces.join(" or ")) == whole
}

fn quoted(letters: Str) -> List<Text> { letters.char_list().map(letter => "\"{letter}\"") }

test "eight teams fit, though each of their queues is written as a row of its own" {
  // Each letter is a name: first of the team's queues, and then of its people.
  teams = [
    ("adehmor", "agm"),
    ("beglmpr", "abknor"),
    ("el", "empq"),
    ("acdghkop", "abegkn"),
    ("bfkl", "bcdeghk"),
    ("bcdfp", "cefn"),
    ("ael", "bdkl"),
    ("dr", "eglp"),
  ]

  rows = teams.flat_map(((queues, people)) => {
    quoted(queues).map(queue => "queue = {queue} and assignee in ({quoted(people).join(", ")})")
  })

  expect stored_rows(rows.join(" or ")) succeeds
}

fn some_names(edit rng: random.Rng) -> List<Text> {
  var names = quoted("abcdefghijklmnopqr")
  rng.shuffle(edit names)
  copy names[..6]
}

test "eight rows that overlap still fit, however they're split up and nested" {
  var rng = random.new(u64(each(0..12))), parts = List<Text>()
  shape = each(0..3)
  for _ in 0..max_rows {
    queues = some_names(edit rng).map(name => "queue = {name}")
    people = "assignee in ({some_names(edit rng).join(", ")})"
    if shape == 0 {
      parts.push("({queues.join(" or ")}) and {people}")
    } else {
      parts += queues.map(queue => "{queue} and {people}")
    }
  }

  rng.shuffle(edit parts)
  text = if shape == 2 {
    "priority > 2 and not ({parts.map(part => "not ({part})").join(" and ")})"
  } else {
    parts.join(" or ")
  }

  expect stored_rows(text) succeeds
}
