import ./rows { as_written }
import ./syntax { parse }

test "two rows become one where the others cover the rest of them" {
  // This selects tickets in which some of three fields are blank, but not all. None of these four
  // rows is redundant, and no two can be merged, yet three rows are enough.
  condition = parse("""
    status is blank and queue is not blank or status is not blank and queue is blank
      or queue is blank and assignee is not blank or queue is not blank and assignee is blank
    """)
  four = as_written(condition) else panic("the condition is flat")
  expect without_redundant(four) == four

  space = Space(condition)
  three = space.with_a_row_less(four) else panic("three rows are enough")
  expect three.size == 3
  expect is_within(any_row(three), condition) and is_within(condition, any_row(three))
  expect space.with_a_row_less(three) is none
}

test "three redundant rows that mislead the first pass don't cost a filter of eight" {
  rows = as_written(parse("""
    status is not blank and queue is not blank and age_days is blank  # redundant
      or priority is not blank and queue is not blank and customer is not blank
      or status is blank and assignee is blank and priority is blank
        and age_days is not blank  # redundant
      or assignee is blank and status is not blank and queue is blank
      or queue is not blank and customer is blank and age_days is not blank  # redundant
      or queue is not blank and status is not blank and customer is blank
      or priority is blank and assignee is not blank and customer is not blank
      or age_days is blank and status is not blank and priority is blank
      or assignee is blank and priority is blank and queue is blank
      or customer is blank and queue is blank and priority is not blank
      or age_days is not blank and queue is not blank and status is blank
    """))
    else panic("the condition is flat")
  condition = any_row(rows)
  expect is_within(condition, any_row([rows[1], rows[3]] + rows[5..]))

  fitted = any_row(flatten(condition) else panic("eight of the rows are enough"))
  expect is_within(fitted, condition) and is_within(condition, fitted)
}

test "the search for rows that fit gives up, where finishing could take for ever" {
  names = List.filled_by(12, at => "assignee = \"{at}\" and customer != \"{at}\"")
  space = Space(parse(names.join(" or ")))
  var regrouping = Regrouping { spots: [] }
  _ = regrouping.finished(space, [])
  expect max_tries <= regrouping.tries <= max_tries + max_rows
}
