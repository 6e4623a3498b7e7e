import random
import ./small_world { all_tickets, random_condition, random_term }
import ./syntax { parse }

fn is_possible(text: Str) -> Bool { find_ticket(parse(text)) is not none }

test "a ticket is found just when there is one" (seed: u64) {
  var rng = random.new(seed)
  condition = Condition.all([random_condition(edit rng, 3), random_condition(edit rng, 3)])
  match find_ticket(condition) {
    some(ticket) => expect condition.selects(ticket)
    none => expect not all_tickets().any(ticket => condition.selects(ticket))
  }
}

test "a row and the facts can both be met just when some ticket meets them" (seed: u64) {
  var rng = random.new(seed)
  row = List.filled_by(rng.below(4), _ => random_term(edit rng))
  facts = random_condition(edit rng, 3)
  expect can_meet_both(row, facts)
    == all_tickets().any(ticket => facts.selects(ticket) and row.all(term => term.selects(ticket)))
}

test "numbers are whole, and end where 64 bits do" {
  expect not is_possible("replies > 3 and replies < 4")
  expect is_possible("replies > 3 and replies < 5")
  expect not is_possible("replies > 3 and replies < 5 and replies != 4")
  expect not is_possible("replies > 9223372036854775807 or replies < -9223372036854775808")
  expect is_possible("replies > 9223372036854775806 and priority < -9223372036854775807")
}

test "there's always a text that the condition doesn't name" {
  expect is_possible(`queue not in ("?", "??", "???")`)
}

test "a comparison and its opposite leave out a blank" {
  expect not is_within(parse("true"), parse("replies < 3 or replies >= 3"))
  expect is_within(parse("true"), parse("replies < 3 or replies >= 3 or replies is blank"))
}
