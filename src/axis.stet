// Cuts a field's values into the spans that a condition can tell apart, and turns a choice of spans
// into terms. This is where ranges get merged, and where the old format's limits on a row apply.
import ./conditions { Check, Condition, Term }
import ./search { stand_ins }
import ./tickets { Field, Value }

type Span =
  | blank
  | single(Value)
  | numbers(low: Int, high: Int)  // more than one, with both ends included
  | other_texts(example: Text)    // all that the condition doesn't name

fn Span.example(self) -> Value? {
  match self {
    :blank => none
    :single(value) => value
    :numbers(low, _) => :number(low)
    :other_texts(example) => :text(example)
  }
}

// A wide span can't be written as a list of values, nor be left out by one.
fn Span.is_wide(self) -> Bool { self is :numbers(_, _) | :other_texts(_) }

fn Span.bounds(self) -> (Int, Int)? {
  match self {
    :single(:number(number)) => (number, number)
    :numbers(low, high) => (low, high)
    else => none
  }
}

// The blank comes first, and numbers are in order.
pub type Axis { pub readonly field: Field, spans: List<Span> }

const blank_at = 0

// Says of each span on an axis whether it's chosen.
pub type Choice = List<Bool>

pub fn Axis.new(condition: Condition, field: Field) -> Axis {
  starts = stand_ins(condition, field)
  spans = List.filled_by(starts.size, at => match starts[at] {
    none => Span.blank
    some(:text(text)) => if at == starts.size - 1 {
      :other_texts(text)
    } else {
      :single(:text(text))
    }
    some(:number(low)) => {
      high = if starts.get(at + 1) is some(some(:number(next))) {
        next - 1
      } else {
        Int.max_value()
      }

      if low == high { :single(:number(low)) } else { :numbers(low, high) }
    }
  })

  Axis { field, spans }
}

// Chooses the spans whose values pass a test, which has to treat all of a span's values alike.
pub fn Axis.choose(self, passes: fn(Value?) -> Bool) -> Choice {
  @spans.map(span => passes(span.example()))
}

// Chooses the one span that has this value.
pub fn Axis.span_of(self, value: Value?) -> Choice {
  // A text that no span names is in the last one.
  found = @spans.find_where(
    span => span.example() == value or {
      span is :numbers(low, high) and value is some(:number(number)) and low <= number <= high
    }
  ) else @spans.size - 1

  List.filled_by(@spans.size, at => at == found)
}

// Returns the smallest choice that includes this one and that a single row can express.
pub fn Axis.rounded_up(self, choice: Choice) -> Choice {
  if choice[blank_at] {
    // Every comparison fails on a blank, so the only way to allow it and more is to have no term.
    return if choice[blank_at + 1..].has(true) { List.filled(choice.size, true) } else { choice }
  }

  if not @has_wide_span(choice) { return choice }
  (first, last) = ends(choice)
  List.filled_by(choice.size, at => choice[at] or (first < at < last and @spans[at].is_wide()))
}

// Returns a choice that one row can express, with this one and as much of `allowed` as it can add.
pub fn Axis.widened(self, choice: Choice, allowed: Choice) -> Choice {
  var widest = choice

  // Wide spans go first, since a distant single value would keep a range from growing.
  for is_wide in [true, false] {
    for at, span in @spans {
      if widest[at] or not allowed[at] or span.is_wide() != is_wide { continue }

      var wider = copy widest
      wider[at] = true
      wider = @rounded_up(wider)
      if is_part_of(wider, allowed) { widest = wider }
    }
  }

  widest
}

pub fn is_part_of(choice: Choice, whole: Choice) -> Bool {
  for at, is_chosen in choice {
    if is_chosen and not whole[at] { return false }
  }

  true
}

fn Axis.has_wide_span(self, choice: Choice) -> Bool {
  for at, span in @spans {
    if choice[at] and span.is_wide() { return true }
  }

  false
}

fn ends(choice: Choice) -> (Size, Size) {
  first = choice.find(true) else panic("a choice has a span")
  last = choice.find_last_where(is_chosen => is_chosen) else panic("a choice has a span")
  (first, last)
}

// Returns terms that allow just the chosen spans. The choice has to be rounded up, and not empty.
pub fn Axis.terms(self, choice: Choice) -> List<Term> {
  @checks(choice).map(check => Term { field: @field, check })
}

fn Axis.checks(self, choice: Choice) -> List<Check> {
  if not choice.has(false) { return [] }
  if choice[blank_at] { return [:blank] }
  if not choice[blank_at + 1..].has(false) { return [:not_blank] }

  (first, last) = ends(choice)
  is_run = @field.kind == :number and first < last and not choice[first..last].has(false)
  if not is_run and not @has_wide_span(choice) {
    wanted = @single_values(at => choice[at])
    return [if wanted is [only] { :equal(only) } else { :one_of(wanted) }]
  }

  var checks = List<Check>()
  if @spans[first].bounds() is some((low, _)) and low > Int.min_value() {
    checks.push(:at_least(low))
  }

  if @spans[last].bounds() is some((_, high)) and high < Int.max_value() {
    checks.push(:at_most(high))
  }

  unwanted = @single_values(at => not choice[at] and (@field.kind == :text or first < at < last))
  if not unwanted.is_empty() {
    checks.push(if unwanted is [only] { :not_equal(only) } else { :none_of(unwanted) })
  }

  checks
}

fn Axis.single_values(self, is_listed: fn(Size) -> Bool) -> List<Value> {
  var values = List<Value>()
  for at, span in @spans {
    if span is :single(value) and is_listed(at) { values.push(value) }
  }

  values
}
