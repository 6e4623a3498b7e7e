import random
import ./rows { as_written }
import ./small_world { random_condition }
import ./syntax { parse }

fn shortened(text: Str) -> Condition {
  condition = parse(text)
  Groups(condition).shortened(condition)
}

test "one name stays in for all that are treated alike" {
  expect shortened(`queue in ("c", "a", "b", "d") and not queue = "d"`)
    == parse(`queue in ("a", "d") and not queue = "d"`)
  expect shortened(`queue = "a" or queue = "b" or queue = "c"`) == parse(`queue = "a" or false`)
  expect shortened(`queue != "a" and queue != "b" and queue != "c"`)
    == parse(`queue != "a" and queue is not blank`)
}

test "names are restored in order, and only in their own field" {
  groups = Groups(parse(`queue in ("a", "c") or queue = "b" and status = "a"`))
  expect [
    groups.restored(
      as_written(parse(`queue not in ("a", "b") and status = "a"`))?.first()
        else panic("the row is flat")
    ),
  ] == as_written(parse(`queue not in ("a", "b", "c") and status = "a"`))
}

test "names that the facts tell apart stay in, and the facts' own aren't restored" {
  condition = parse(`queue in ("a", "b", "c") or queue not in ("a", "b", "c")`)
  groups = Groups(condition, parse(`queue in ("a", "c", "x", "y")`))
  expect groups.leaders.entry_list().map(entry => (entry.key.1, entry.value))
    == [(:text("c"), :text("a")), (:text("y"), :text("x"))]
}

test "the condition treats each name that's left out just as it does its leader" (seed: u64) {
  var rng = random.new(seed)
  condition = random_condition(edit rng, 2)
  for (field, name), leader in Groups(condition).leaders {
    for ticket in small_world.all_tickets() {
      expect condition.selects(ticket.changed(field, name))
        == condition.selects(ticket.changed(field, leader))
    }
  }
}
