import ./rows { as_written }
import ./syntax { parse }

test "two rows become one where the others cover the rest of them" {
  // This selects tickets in which some of three fields are blank, but not all. None of these four
  // rows is redundant, and no two can be merged, yet three rows are enough.
  condition = parse("""
    status is blank and queue is not blank or status is not blank and queue is blank
      or queue is blank and assignee is not blank or queue is not blank and assignee is blank
    """)
  four = as_written(condition) else panic("the condition is flat")
  expect without_redundant(four) == four

  space = Space(condition)
  three = space.with_a_row_less(four) else panic("three rows are enough")
  expect three.size == 3
  expect is_within(any_row(three), condition) and is_within(condition, any_row(three))
  expect space.with_a_row_less(three) is none
}
