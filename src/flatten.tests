import random
import ./rows { as_written }
import ./small_world { all_tickets, random_condition }
import ./syntax { parse }
import ./tickets { Value }
import ./writer { stored_form }

test "two rows become one where the others cover the rest of them" {
  // This selects tickets in which some of three fields are blank, but not all. None of these four
  // rows is redundant, and no two can be merged, yet three rows are enough.
  condition = parse("""
    status is blank and queue is not blank or status is not blank and queue is blank
      or queue is blank and assignee is not blank or queue is not blank and assignee is blank
    """)
  four = as_written(condition) else panic("the condition is flat")
  expect without_redundant(four, no_facts) == four

  space = Space(condition)
  three = space.with_a_row_less(four) else panic("three rows are enough")
  expect three.size == 3
  expect is_within(any_row(three), condition) and is_within(condition, any_row(three))
  expect space.with_a_row_less(three) is none
}

test "three redundant rows that mislead the first pass don't cost a filter of eight" {
  rows = as_written(parse("""
    status is not blank and queue is not blank and age_days is blank  # redundant
      or priority is not blank and queue is not blank and customer is not blank
      or status is blank and assignee is blank and priority is blank
        and age_days is not blank  # redundant
      or assignee is blank and status is not blank and queue is blank
      or queue is not blank and customer is blank and age_days is not blank  # redundant
      or queue is not blank and status is not blank and customer is blank
      or priority is blank and assignee is not blank and customer is not blank
      or age_days is blank and status is not blank and priority is blank
      or assignee is blank and priority is blank and queue is blank
      or customer is blank and queue is blank and priority is not blank
      or age_days is not blank and queue is not blank and status is blank
    """))
    else panic("the condition is flat")
  condition = any_row(rows)
  expect is_within(condition, any_row([rows[1], rows[3]] + rows[5..]))

  fitted = any_row(flatten(condition))
  expect is_within(fitted, condition) and is_within(condition, fitted)
}

test "the search for rows that fit gives up, where finishing could take for ever" {
  names = List.filled_by(12, at => "assignee = \"{at}\" and customer != \"{at}\"")
  space = Space(parse(names.join(" or ")))
  var regrouping = Regrouping { method: :stretch, spots: [] }
  _ = regrouping.finished(space, [])
  expect max_tries <= regrouping.tries <= max_tries + max_rows
  expect not regrouping.has_tried_everything()
}

test "a near miss is rescued" {
  // Some of these fields are blank, but not all. Comparing each with the next takes two rows for
  // each pair, while going round them in a ring takes one for each field.
  count = each(6, 7)
  pairs = List.filled_by(count - 1, at => {
    (left, right) = (Field.all[at].name, Field.all[at + 1].name)
    "{left} is blank and {right} is not blank or {left} is not blank and {right} is blank"
  })

  condition = parse(pairs.join(" or "))
  expect Space(condition).first_pass()?.size == 2 * (count - 1)
  expect flatten(condition) succeeds
}

test "eight of the written rows are found, though the first pass keeps the redundant ones" {
  // The assignee is one of some names, and the customer isn't that one. That takes a row for each
  // name. But each name has four of eight bits set, so it has one that any other name lacks, and a
  // row for each bit is enough.
  names = List
    .filled_by(256, at => u8(at))
    .filter(name => name.count_ones() == 4)
    .first_items(each(9, 16, 17, 30))
  var rows = names.map(name => "assignee = \"{name}\" and customer != \"{name}\"")
  for bit in 0..8 {
    listed = names.filter(name => ((name >> bit) & 1) == 1).map(name => "\"{name}\"").join(", ")
    if not listed.is_empty() {
      rows.push("assignee in ({listed}) and customer not in ({listed})")
    }
  }

  flat = rows.join(" or ")
  condition = parse(each(flat, "status = \"open\" and ({flat})"))
  expect Space(condition).first_pass()?.size == names.size
  expect flatten(condition) succeeds
}

fn stored_rows(condition: Str, facts: Str) -> List<Text> {
  stored_form(flatten(parse(condition), parse(facts))).lines()[1..].map(line => "{line}").sorted()
}

test "a row that the facts rule out is dropped, and the others stay as wide as the condition" {
  expect stored_rows(
    `not status = "closed" and not assignee = "bot"`,
    `status in ("new", "open", "closed") and priority > 0`,
  ) == ["status:ne:closed;assignee:blank", "status:ne:closed;assignee:ne:bot"]
}

test "a row never leans on the facts to leave a ticket out" {
  expect stored_rows(`status = "new" and assignee is blank`, `status != "new" or assignee is blank`)
    == ["status:eq:new;assignee:blank"]
}

test "rows that differ in two fields become one, where the facts rule out the rest of them" {
  owners = List.filled_by(20, at => "customer = \"c{at}\" and assignee != \"a{at}\"")
  expect stored_rows(owners.join(" or "), `assignee in ("ann", "bob")`).size == 1
}

fn texts_in(row: Row) -> List<Text> {
  row.flat_map(term => {
    values: List<Value> = match term.check {
      :equal(value) | :not_equal(value) => [value]
      :one_of(listed) | :none_of(listed) => listed
      else => []
    }

    values.filter_map(value => if value is :text(text) { "{text}" } else { none })
  })
}

fn terms_in(condition: Condition) -> Row {
  match condition {
    :term(term) => [term]
    :all(parts) | :any(parts) => parts.flat_map(terms_in)
    :negated(inner) => terms_in(inner)
  }
}

test "rows miss only tickets that break the facts, are all needed, and name no new text" (
  seed: u64,
) {
  var rng = random.new(seed)
  (condition, facts) = (random_condition(edit rng, 3), random_condition(edit rng, 2))
  rows = flatten(condition, facts) catch _ { return }
  var needed = Set<Row>()
  for ticket in all_tickets() {
    met = rows.filter(row => row.all(term => term.selects(ticket)))
    expect met.is_empty() or condition.selects(ticket)
    if not facts.selects(ticket) { continue }
    expect met.is_empty() != condition.selects(ticket)
    if met is [only] { needed.add(only) }
  }

  expect needed.size == rows.size
  expect Set.of(texts_in(terms_in(condition))).has_all(Set.of(rows.flat_map(texts_in)))
}
