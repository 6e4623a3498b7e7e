// A slow, exact answer to whether a condition of the small world can fit, which tries every way to
// share its tickets out among the rows. It's written from NOTES.md, and on purpose uses none of the
// code that flattens or searches.
import ./conditions { Condition }
import ./small_world { fields, values_of }
import ./syntax { parse }
import ./tickets { Field, Ticket, Value }

// For each field, the values that a row allows, as a bit for each of `values_of`.
type Block = [Int; 3]

const blank_bit = 1

type Model {
  selected: List<Block>,  // one for each ticket that the condition selects
  rejected: List<Block>,  // between them, all the other tickets
  everything: Block,
  listable: Block,  // the values that may be named in a list
}

fn named_numbers(condition: Condition, field: Field) -> List<Value> {
  match condition {
    :negated(inner) => named_numbers(inner, field)
    :all(parts) | :any(parts) => parts.flat_map(part => named_numbers(part, field))
    :term(term) if term.field != field => []
    :term(term) => match term.check {
      :blank | :not_blank => []
      :equal(value) | :not_equal(value) => [value]
      :one_of(values) | :none_of(values) => values
      :less(bound) | :at_most(bound) | :greater(bound) | :at_least(bound) => [:number(bound)]
    }
  }
}

// A range is never spelled out, so a number has to be named, or be alone between two that are.
fn listable_bits(condition: Condition, field: Field) -> Int {
  named = named_numbers(condition, field)
  var bits = 0
  for at, value in values_of(field) {
    is_in_range = value is some(:number(number))
      and not named.has(:number(number))
      and not (named.has(:number(number - 1)) and named.has(:number(number + 1)))
    if not is_in_range { bits |= 1 << at }
  }

  bits
}

fn Model.new(condition: Condition) -> Model {
  var selected = List<Block>(), rejected = List<Block>()
  for first, first_value in values_of(fields[0]) {
    for second, second_value in values_of(fields[1]) {
      ticket = Ticket.blank().changed(fields[0], first_value).changed(fields[1], second_value)
      var others = 0
      for third, third_value in values_of(fields[2]) {
        if condition.selects(ticket.changed(fields[2], third_value)) {
          selected.push([1 << first, 1 << second, 1 << third])
        } else {
          others |= 1 << third
        }
      }

      if others != 0 { rejected.push([1 << first, 1 << second, others]) }
    }
  }

  Model {
    selected,
    rejected,
    everything: block(at => (1 << values_of(fields[at]).size) - 1),
    listable: block(at => listable_bits(condition, fields[at])),
  }
}

fn block(bits: fn(Int) -> Int) -> Block { [bits(0), bits(1), bits(2)] }

fn overlap(a: Block, b: Block) -> Bool {
  (a[0] & b[0]) != 0 and (a[1] & b[1]) != 0 and (a[2] & b[2]) != 0
}

// Returns the least that a row has to allow of a field, if it allows these values.
fn Model.least(self, at: Int, bits: Int) -> Int {
  if bits == blank_bit { return bits }
  if (bits & blank_bit) != 0 { return @everything[at] }
  if (bits & ~@listable[at]) == 0 { return bits }

  // It's a range, from which only listable values can be left out.
  var range = bits, bit = bits & -bits
  while bit < bits {
    range |= bit & ~@listable[at]
    bit *= 2
  }

  range
}

// Returns the row stretched to take in a ticket, unless it would then select a wrong one.
fn Model.stretched(self, row: Block, ticket: Block) -> Block? {
  wider = block(at => @least(at, row[at] | ticket[at]))
  if @rejected.any(wrong => overlap(wider, wrong)) { none } else { wider }
}

fn Model.can_finish(self, rows: [Block], limit: Int) -> Bool {
  missed = @selected.filter(ticket => not rows.any(row => overlap(row, ticket)))

  // Any missed ticket would do, but the one with the fewest choices is the quickest.
  ticket =
    missed.min_by(each => rows.count(row => @stretched(row, each) is not none)) else return true
  for at, row in rows {
    wider = @stretched(row, ticket) else continue
    if @can_finish(rows[..at] + [wider] + rows[at + 1..], limit) { return true }
  }

  rows.size < limit and @can_finish(rows + [ticket], limit)
}

pub fn can_fit(condition: Condition, limit: Int) -> Bool {
  var model = Model(condition)

  // Starting from the tickets that can share a row with few others shortens the search.
  ranked = model.selected.map(ticket => {
    (model.selected.count(other => model.stretched(ticket, other) is not none), ticket)
  })

  model.selected = ranked.sorted_by(pair => pair.0).map(pair => pair.1)
  model.can_finish([], limit)
}

fn fewest(text: Str) -> Int {
  condition = parse(text)
  var count = 0
  while not can_fit(condition, count) { count += 1 }
  count
}

test "the model counts the rows of conditions that can be worked out by hand" {
  expect fewest("replies > 3 and replies < 1") == 0
  expect fewest(`status = "new" or status = "open"`) == 1
  expect fewest("replies = 0 or replies = 6") == 1
  expect fewest("replies <= 1 or replies >= 3") == 1
  expect fewest("replies <= 3 or replies >= 6") == 2
  expect fewest("not priority < 3") == 2
  expect fewest(`not (status = "new" or priority = 0 or replies = 0)`) == 8
  expect fewest("""
    not (status is blank and priority is blank and replies is blank)
      and (status is blank or priority is blank or replies is blank)
    """)
    == 3
}
