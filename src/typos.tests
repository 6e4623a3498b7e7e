import random
import ./small_world { all_tickets, random_condition }
import ./syntax { parse }

test "each value is given once for its field, in order, and a bound isn't one" {
  facts = parse(`priority <= 5 and replies <= 5 and status = "new"`)
  condition = parse("""
    priority < 8 or not (status != "old" or replies in (9, 5, 7, 9))
      or priority not in (9, 8) or replies = 7 or queue = "old"
    """)
  expect impossible_values(condition, facts).map(typo => (typo.field, typo.value)) == [
    (:status, :text("old")),
    (:replies, :number(9)),
    (:replies, :number(7)),
    (:priority, :number(9)),
    (:priority, :number(8)),
  ]
}

test "a value is impossible just when no ticket that meets the facts has it" (seed: u64) {
  var rng = random.new(seed)
  (condition, facts) = (random_condition(edit rng, 2), random_condition(edit rng, 2))
  impossible = impossible_values(condition, facts)
  tickets = all_tickets().filter(ticket => facts.selects(ticket))
  for mention in all_mentions(condition) {
    expect impossible.has(mention)
      != tickets.any(ticket => ticket.value(mention.field) == mention.value)
  }
}
