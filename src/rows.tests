import ./syntax { parse }

fn row_sizes(text: Str) -> List<Int>? { (try as_written(parse(text))).map(row => row.size) }

test "parentheses that only group leave a condition flat" {
  expect row_sizes("replies = 1") == [1]
  expect row_sizes("replies = 1 and replies = 2 or replies = 3") == [2, 1]
  expect row_sizes("((replies = 1 and (replies = 2 and replies = 3)) or true) or (replies = 4)")
    == [3, 0, 1]
  expect row_sizes("false") == []
}

test "a not, or an or inside an and, isn't flat" {
  expect row_sizes("not replies = 1") is none
  expect row_sizes("replies = 1 and (replies = 2 or replies = 3)") is none
}
