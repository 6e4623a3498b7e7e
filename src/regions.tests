import random
import ./rows { Row, any_row }
import ./search { is_within }
import ./small_world { random_condition }
import ./syntax { parse }
import ./tickets { Field }
import ./writer { stored_form }

fn candidate_rows(condition: Condition) -> List<Row>? {
  axes = Field.all.map(field => Axis(condition, field))
  (try candidates(condition, axes)).map(region => {
    axes.flat_map(axis => axis.terms(region[Int(axis.field)]))
  })
}

fn stored_candidates(text: Str) -> List<Text>? {
  stored_form(try candidate_rows(parse(text))).lines()[1..].map(line => "{line}").sorted()
}

test "rows are merged in each field, and those inside others are dropped" {
  expect stored_candidates(`queue = "a" and (replies < 3 or replies > 5 or replies in (3, 4, 5))`)
    == ["queue:eq:a;replies:set"]
  expect stored_candidates(`(queue = "a" or queue = "b") and (status = "c" or status = "d")`)
    == ["status:in:c,d;queue:in:a,b"]
  expect stored_candidates(
    `queue = "a" and (replies = 1 or replies = 2) or queue = "b" and replies = 1`
  ) == ["queue:eq:a;replies:ge:1;replies:le:2", "queue:in:a,b;replies:eq:1"]
}

test "the candidates select just the condition's tickets" (seed: u64) {
  var rng = random.new(seed)
  condition = random_condition(edit rng, 3)
  flat = any_row(candidate_rows(condition) else panic("the condition is small"))
  expect is_within(flat, condition) and is_within(condition, flat)
}

test "multiplying out gives up, where it would give billions of rows" {
  clauses = List.filled_by(32, at => "(queue != \"{at}\" or status != \"{at}\")")
  expect candidate_rows(parse(clauses.join(" and "))) is none
}
