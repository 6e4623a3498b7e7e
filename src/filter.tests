import random
import ./old_module { OldModule, old_ticket }
import ./small_world { all_tickets, random_condition }
import ./syntax { parse }
import ./writer { stored_form }

// Returns the stored rows in alphabetical order, or none if the filter is refused.
fn stored_rows(text: Str) -> List<Text>? {
  stored = stored_form((try Filter.of(parse(text))).rows)
  stored.lines()[1..].map(line => "{line}").sorted()
}

test "a nested condition is multiplied out" {
  expect stored_rows(`status = "open" and (priority > 3 or assignee is blank)`)
    == ["status:eq:open;assignee:blank", "status:eq:open;priority:ge:4"]
}

test "a negated comparison gets a row for blanks, unless they're ruled out" {
  expect stored_rows("not priority < 3") == ["priority:blank", "priority:ge:3"]
  expect stored_rows(`not queue in ("a", "b")`) == ["queue:blank", "queue:nin:a,b"]
  expect stored_rows("not priority < 3 and priority < 7") == ["priority:ge:3;priority:le:6"]
  expect stored_rows("not not priority < 3") == ["priority:le:2"]
}

test "impossible rows are dropped" {
  expect stored_rows("(replies < 2 or replies > 8) and (replies > 5 or replies is blank)")
    == ["replies:ge:9"]
  expect stored_rows(`not (queue != "a" or queue is blank) and queue = "b"`) == []
}

test "a row is dropped if two others cover it between them" {
  expect stored_rows("""
    not not (status = "a" and queue = "b"
      or status = "a" and assignee is blank
      or queue = "b" and assignee is not blank)
    """)
    == ["queue:eq:b;assignee:set", "status:eq:a;assignee:blank"]
}

test "the old reader selects just the condition's tickets, by rows that are all needed" (
  seed: u64,
) {
  var rng = random.new(seed)
  condition = Condition.negated(random_condition(edit rng, 4))
  filter = Filter.of(condition) else return
  tickets = all_tickets()
  expect OldModule.matches(stored_form(filter.rows), tickets.map(old_ticket))
    == tickets.map(ticket => condition.selects(ticket))

  for row in filter.rows {
    expect tickets.any(ticket => {
      filter.rows.filter(other => other.all(term => term.selects(ticket))) == [row]
    })
  }
}
