import random
import ./small_world { all_tickets, random_condition }
import ./syntax { parse }
import ./tickets { Ticket }
import ./writer { stored_form }

fn new_axis(condition: Condition, field: Field, max_spelled: Size) -> Axis {
  if max_spelled == 0 {
    Axis(condition, field)
  } else {
    Axis.spelled_out(condition, field, max_spelled)
  }
}

// Returns the stored row for the least that one row can allow of a condition on a single field.
fn tightest(field: Field, text: Str, max_spelled: Size = 0) -> Text {
  condition = parse(text)
  axis = new_axis(condition, field, max_spelled)
  choice = axis.choose(value => condition.selects(Ticket.blank().changed(field, value)))
  stored_form([axis.terms(axis.rounded_up(choice))]).lines()[1]
}

test "ranges that overlap or touch become one" {
  expect tightest(:replies, "replies > 1 and replies > 4 and replies < 9")
    == "replies:ge:5;replies:le:8"
  expect tightest(:replies, "replies >= 1 and replies <= 4 or replies >= 5") == "replies:ge:1"
  expect tightest(:replies, "replies in (3, 1, 2)") == "replies:ge:1;replies:le:3"
  expect tightest(:replies, "replies >= 3 and replies <= 3") == "replies:eq:3"
  expect tightest(:replies, "replies < 3 or replies >= 3") == "replies:set"
}

test "single values are listed, or left out of a range" {
  expect tightest(:replies, "replies = 9 or replies = 1") == "replies:in:1,9"
  expect tightest(:replies, "replies > 0 and (replies < 3 or replies > 3)")
    == "replies:ge:1;replies:ne:3"
  expect tightest(:queue, `queue = "b" or queue = "a"`) == "queue:in:a,b"
  expect tightest(:queue, `queue not in ("a", "b", "c") or queue = "b"`) == "queue:nin:a,c"
}

test "what one row can't express is rounded up" {
  expect tightest(:replies, "replies = 0 or replies >= 9") == "replies:ge:0"
  expect tightest(:replies, "replies is blank") == "replies:blank"
  expect tightest(:replies, "replies is blank or replies = 1") == "*"
}

test "a short stretch is spelled out, to leave it out or to take it in" {
  expect tightest(:replies, "replies <= 1 or replies >= 6", 4) == "replies:nin:2,3,4,5"
  expect tightest(:replies, "replies = 0 or replies > 10 and replies < 15", 4)
    == "replies:in:0,11,12,13,14"
  expect tightest(:replies, "replies >= 0 and replies < 4 or replies >= 8 and replies < 12", 4)
    == "replies:ge:0;replies:le:11;replies:nin:4,5,6,7"
  expect tightest(:replies, "replies = 0 or replies > 9223372036854775805", 4)
    == "replies:in:0,9223372036854775806,9223372036854775807"
}

test "a longer stretch isn't, even if it's written in pieces" {
  expect tightest(:replies, "replies <= 1 or replies >= 7", 4) == "replies:set"
  expect tightest(:replies, "replies < 2 or replies > 6", 4) == "replies:set"

  condition = parse("replies >= 0 and replies < 4 or replies >= 4 and replies < 8")
  expect Axis.spelled_out(condition, :replies, 4).spans[2]
    is :numbers(Stretch { low: 0, high: 7, .. })
}

test "a long stretch of single values is listed, whichever way its bound is written" {
  bound = each("replies < 2", "replies <= 1")
  expect tightest(:replies, "({bound} or replies > 8) and replies not in (4, 5, 6)", 4)
    == "replies:nin:2,3,4,5,6,7,8"
}

// Returns the ends of each span that may be listed, with stretches of up to 4 spelled out.
fn listable(condition: Str, facts: Str) -> List<(Int, Int)> {
  axis = Axis.spelled_out(parse(condition), :replies, 4, parse(facts))
  axis.stretches().filter(stretch => stretch.is_short).map(stretch => (stretch.low, stretch.high))
}

test "facts make a stretch short where they leave few numbers of it in a row" {
  expect listable("replies < 4", "replies >= 0") == [(0, 3)]
  expect listable("replies < 4", "replies >= -1") == []
  expect listable("replies < 99", "replies in (5, 50, 51)") == [(5, 5), (50, 51)]
  expect listable("replies < 9", "replies >= 0 and replies != 4") == [(0, 3), (5, 8)]
}

test "facts don't make a stretch short by naming its numbers, or by cutting it in two" {
  expect listable("replies < 9", "replies in (1, 2, 3, 4, 5)") == []
  expect listable("replies < 8", "replies >= 0 and replies < 4 or replies >= 4") == []
  expect listable("replies < 8", `replies >= 0 and (status != "new" or replies < 4)`) == [(0, 3)]
  expect listable("replies < 8", `replies >= 0 and (status != "new" or replies < 5)`) == []
}

test "a gap that adds up to too many numbers is bridged where that's allowed" {
  // The spans are a blank, the negative numbers, 0 to 3, 4 to 7, and the rest.
  condition = parse("replies < 0 or replies > 7 or replies < 4 and queue is blank")
  axis = Axis.spelled_out(condition, :replies, 4)
  outer: Choice = [false, true, false, false, true]
  expect axis.rounded_up(outer) == outer
  expect axis.bridged(outer, _ => false) is none
  expect axis.bridged(outer, at => at == 2) == [false, true, true, false, true]
}

test "the terms allow just the chosen spans" (seed: u64) {
  var rng = random.new(seed)
  field = if rng.below(2) == 0 { Field.status } else { Field.replies }
  condition = random_condition(edit rng, 3)
  axis = new_axis(condition, field, rng.below(5))
  var picked = List.filled_by(axis.spans.size, at => at != blank_at and rng.below(2) == 0)
  picked[rng.below(picked.size)] = true

  choice = axis.rounded_up(picked)
  terms = axis.terms(choice)
  expect axis.choose(value => terms.all(term => term.check.accepts(value))) == choice
  expect axis.rounded_up(choice) == choice
  for at, is_picked in picked { expect choice[at] or not is_picked }
}

test "a value is in one span" {
  replies = Axis(parse("replies = 3"), :replies)
  expect replies.span_of(none) == [true, false, false, false]
  expect replies.span_of(:number(2)) == [false, true, false, false]
  expect replies.span_of(:number(3)) == [false, false, true, false]
  expect replies.span_of(:number(Int.max_value())) == [false, false, false, true]

  queue = Axis(parse(`queue = "a"`), :queue)
  expect queue.span_of(:text("a")) == [false, true, false]
  expect queue.span_of(:text("b")) == [false, false, true]
}
