// A slow, exact answer to whether a condition on the small world's fields can fit, which tries
// every way to share its tickets out among the rows. It's written from README.md and NOTES.md, and
// on purpose uses none of the code that flattens or searches.
import ./conditions { Condition, no_facts }
import ./rows { Row }
import ./small_world { fields, values_of }
import ./syntax { parse }
import ./tickets { Field, Ticket, Value }

// For each field, the values that a row allows, as a bit for each of `model_values`.
type Block = [Int; 3]

const blank_bit = 1

type Model {
  selected: List<Block>,  // one for each ticket that the condition selects
  needed: List<Block>,    // those of them that meet the facts
  rejected: List<Block>,  // between them, all the tickets that aren't selected
  everything: Block,
  named: Block,              // the values that may be listed, however many of them are consecutive
  listable: Block = [0; 3],  // those, and the numbers of short stretches
  max_spelled: Int,
}

// A bound names the numbers on both of its sides.
fn named_numbers(condition: Condition, field: Field) -> List<Int> {
  match condition {
    :negated(inner) => named_numbers(inner, field)
    :all(parts) | :any(parts) => parts.flat_map(part => named_numbers(part, field))
    :term(term) if term.field != field => []
    :term(term) => match term.check {
      :blank | :not_blank => []
      :equal(value) | :not_equal(value) => numbers_among([value])
      :one_of(values) | :none_of(values) => numbers_among(values)
      :less(bound) | :at_least(bound) => [bound - 1, bound]
      :at_most(bound) | :greater(bound) => [bound, bound + 1]
    }
  }
}

fn numbers_among(values: [Value]) -> List<Int> {
  values.filter_map(value => if value is :number(number) { number } else { none })
}

// Returns a blank, and then the values. The first and last numbers stand for all beyond them too.
fn model_values(condition: Condition, field: Field) -> List<Value?> {
  if field.kind == :text { return values_of(field) }
  named = named_numbers(condition, field)
  var values: List<Value?> = [none]
  for number in (named.min() else 0) - 1..=(named.max() else 0) + 1 { values.push(:number(number)) }
  values
}

// A number that's alone between two named ones counts as named.
fn named_bits(condition: Condition, field: Field, values: [Value?]) -> Int {
  named = named_numbers(condition, field)
  var bits = 0
  for at, value in values {
    is_in_range = value is some(:number(number))
      and not named.has(number)
      and not (named.has(number - 1) and named.has(number + 1))
    if not is_in_range { bits |= 1 << at }
  }

  bits
}

fn Model.new(condition: Condition, max_spelled: Int, facts: Condition) -> Model {
  values = fields.map(field => model_values(:all([condition, facts]), field))
  var selected = List<Block>(), needed = List<Block>(), rejected = List<Block>()
  for first, first_value in values[0] {
    for second, second_value in values[1] {
      ticket = Ticket.blank().changed(fields[0], first_value).changed(fields[1], second_value)
      var others = 0
      for third, third_value in values[2] {
        whole = ticket.changed(fields[2], third_value)
        if condition.selects(whole) {
          selected.push([1 << first, 1 << second, 1 << third])
          if facts.selects(whole) { needed.push([1 << first, 1 << second, 1 << third]) }
        } else {
          others |= 1 << third
        }
      }

      if others != 0 { rejected.push([1 << first, 1 << second, others]) }
    }
  }

  var model = Model {
    selected,
    needed,
    rejected,
    everything: block(at => (1 << values[at].size) - 1),
    named: block(at => named_bits(condition, fields[at], values[at])),
    max_spelled,
  }

  model.listable = block(at => model.named[at] | model.short_bits(at, values[at].size))
  model
}

// Returns the numbers in short stretches. A stretch is all the neighbors that are treated alike.
fn Model.short_bits(self, at: Int, value_count: Int) -> Int {
  var bits = 0, start = 1
  for end in 2..=value_count {
    if end < value_count and @selected_with(at, 1 << end) == @selected_with(at, 1 << start) {
      continue
    }

    stretch = (1 << end) - (1 << start)
    bits |= @short_runs(stretch, value_count)

    // The facts may leave only a little of it, for tickets that are the same in their other fields.
    for _, alike in @needed.group_by(ticket => without(ticket, at)) {
      bits |= @short_runs(stretch & alike.sum(ticket => ticket[at]), value_count)
    }

    start = end
  }

  bits
}

// Returns the short runs among these numbers. One that reaches the first or the last has no end.
fn Model.short_runs(self, numbers: Int, value_count: Int) -> Int {
  var bits = 0, start = 1
  for end in 1..value_count {
    if (numbers & (1 << end)) != 0 { continue }
    if start > 1 and end - start <= @max_spelled { bits |= (1 << end) - (1 << start) }
    start = end + 1
  }

  bits
}

fn without(ticket: Block, at: Int) -> Block {
  block(other => if other == at { 0 } else { ticket[other] })
}

// Returns the other fields of the selected tickets that have this value.
fn Model.selected_with(self, at: Int, bit: Int) -> List<Block> {
  @selected.filter(ticket => ticket[at] == bit).map(ticket => without(ticket, at))
}

fn block(bits: fn(Int) -> Int) -> Block { [bits(0), bits(1), bits(2)] }

fn overlap(a: Block, b: Block) -> Bool {
  (a[0] & b[0]) != 0 and (a[1] & b[1]) != 0 and (a[2] & b[2]) != 0
}

// Returns some consecutive values among these that can't all be in one list, or else 0.
fn Model.unlistable(self, at: Int, bits: Int) -> Int {
  var run = 0, size = 0, bit = 1
  while bit <= bits {
    run = if (bits & bit) == 0 { 0 } else { run | bit }
    size = if run == 0 { 0 } else { size + 1 }
    if (run & ~@listable[at]) != 0 or (size > @max_spelled and (run & ~@named[at]) != 0) {
      return run
    }

    bit *= 2
  }

  0
}

// Returns the values that are missing between the lowest of these and the highest.
fn gaps(bits: Int) -> Int {
  var between = 0, bit = bits & -bits
  while bit < bits {
    between |= bit
    bit *= 2
  }

  between & ~bits
}

// Returns the least that a row has to allow of a field, if it allows these values.
fn Model.least(self, at: Int, bits: Int) -> Int {
  if bits == blank_bit { return bits }
  if (bits & blank_bit) != 0 { return @everything[at] }
  if @unlistable(at, bits) == 0 { return bits }

  // It's a range, from which only listable values can be left out.
  bits | (gaps(bits) & ~@listable[at])
}

// Says whether some row allows at least this much, and selects no wrong ticket.
fn Model.can_hold(self, row: Block) -> Bool {
  if @rejected.any(wrong => overlap(row, wrong)) { return false }
  for at in 0..3 {
    if @unlistable(at, row[at]) == 0 { continue }
    gap = @unlistable(at, gaps(row[at]))
    if gap == 0 { continue }

    // The range can't leave all of these out, so it has to take one in.
    for position in 0..62 {
      bit = gap & (1 << position)
      if bit != 0
          and @can_hold(block(other => if other == at { row[at] | bit } else { row[other] })) {
        return true
      }
    }

    return false
  }

  true
}

// Returns the row stretched to take in a ticket, unless it would then select a wrong one.
fn Model.stretched(self, row: Block, ticket: Block) -> Block? {
  wider = block(at => @least(at, row[at] | ticket[at]))
  if @can_hold(wider) { wider } else { none }
}

fn Model.can_finish(self, rows: [Block], limit: Int) -> Bool {
  missed = @needed.filter(ticket => not rows.any(row => overlap(row, ticket)))

  // Any missed ticket would do, but the one with the fewest choices is the quickest.
  ticket =
    missed.min_by(each => rows.count(row => @stretched(row, each) is not none)) else return true
  for at, row in rows {
    wider = @stretched(row, ticket) else continue
    if @can_finish(rows[..at] + [wider] + rows[at + 1..], limit) { return true }
  }

  rows.size < limit and @can_finish(rows + [ticket], limit)
}

// Says whether the row lists only what may be listed for this condition.
pub fn are_lists_allowed(
  condition: Condition,
  row: Row,
  max_spelled: Int,
  facts: Condition = no_facts,
) -> Bool {
  model = Model(condition, max_spelled, facts)
  row.all(term => {
    at = fields.find(term.field) else return true
    :one_of(listed) | :none_of(listed) = term.check else return true
    var bits = 0
    for position, value in model_values(:all([condition, facts]), term.field) {
      if value is some(given) and listed.has(given) { bits |= 1 << position }
    }

    model.unlistable(at, bits) == 0
  })
}

pub fn can_fit(
  condition: Condition,
  limit: Int,
  max_spelled: Int = 31,
  facts: Condition = no_facts,
) -> Bool {
  var model = Model(condition, max_spelled, facts)

  // Starting from the tickets that can share a row with few others shortens the search.
  ranked = model.needed.map(ticket => {
    (model.needed.count(other => model.stretched(ticket, other) is not none), ticket)
  })

  model.needed = ranked.sorted_by(pair => pair.0).map(pair => pair.1)
  model.can_finish([], limit)
}

fn fewest(text: Str, max_spelled: Int = 31, facts: Str = "true") -> Int {
  condition = parse(text)
  var count = 0
  while not can_fit(condition, count, max_spelled, parse(facts)) { count += 1 }
  count
}

test "the model counts the rows of conditions that can be worked out by hand" {
  expect fewest("replies > 3 and replies < 1") == 0
  expect fewest(`status = "new" or status = "open"`) == 1
  expect fewest("replies = 0 or replies = 6") == 1
  expect fewest("replies <= 1 or replies >= 3") == 1
  expect fewest("replies <= 2 or replies >= 34") == 1
  expect fewest("replies < 3 or replies > 34") == 2
  expect fewest("replies > 0 and replies < 5 or replies > 10 and replies < 15", 4) == 1
  expect fewest("replies > 0 and replies < 6 or replies > 10 and replies < 15", 4) == 2
  expect fewest("not priority < 3") == 2
  expect fewest(`not (status = "new" or priority = 0 or replies = 0)`) == 8
  expect fewest("""
    not (status is blank and priority is blank and replies is blank)
      and (status is blank or priority is blank or replies is blank)
    """)
    == 3
}

test "the model counts rows that rely on facts" {
  expect fewest("not priority < 3", facts: "priority is not blank") == 1
  expect fewest("not priority < 1", facts: "priority is blank or priority >= 1") == 2

  two_ranges = "replies < 4 or replies >= 10 and replies <= 12"
  expect fewest(two_ranges, 4, "replies >= 0") == 1
  expect fewest(two_ranges, 4, "replies >= -1") == 2
  expect fewest(two_ranges, 4, "replies in (-1, 0, 1, 2, 3, 10)") == 2
  expect fewest(two_ranges, 4, "replies >= -1 and replies != 1") == 1
}
