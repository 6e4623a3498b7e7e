fn with_priority(priority: Int) -> Ticket { Ticket.blank().changed(:priority, :number(priority)) }
fn priority_is(check: Check) -> Condition { :term(Term { field: :priority, check }) }

fn selected_priorities(condition: Condition) -> List<Int> {
  [1, 2, 3].filter(priority => condition.selects(with_priority(priority)))
}

test "each check selects the values that it names" {
  expect selected_priorities(priority_is(:blank)) == []
  expect selected_priorities(priority_is(:not_blank)) == [1, 2, 3]
  expect selected_priorities(priority_is(:equal(:number(2)))) == [2]
  expect selected_priorities(priority_is(:not_equal(:number(2)))) == [1, 3]
  expect selected_priorities(priority_is(:one_of([:number(3), :number(1)]))) == [1, 3]
  expect selected_priorities(priority_is(:none_of([:number(3), :number(1)]))) == [2]
  expect selected_priorities(priority_is(:less(2))) == [1]
  expect selected_priorities(priority_is(:at_most(2))) == [1, 2]
  expect selected_priorities(priority_is(:greater(2))) == [3]
  expect selected_priorities(priority_is(:at_least(2))) == [2, 3]
}

test "groups combine their parts" {
  parts = [priority_is(:at_least(2)), priority_is(:at_most(2))]
  expect selected_priorities(:all(parts)) == [2]
  expect selected_priorities(:any(parts)) == [1, 2, 3]
  expect selected_priorities(:all([])) == [1, 2, 3]
  expect selected_priorities(:any([])) == []
}

test "a negated comparison selects a blank field, and the opposite comparison doesn't" {
  expect Condition.negated(priority_is(:less(3))).selects(Ticket.blank())
  expect not priority_is(:at_least(3)).selects(Ticket.blank())
  expect not priority_is(:not_equal(:number(3))).selects(Ticket.blank())
}
