// Cuts a field's values into the spans that a condition can tell apart, and turns a choice of spans
// into terms. This is where ranges get merged, and where the old format's limits on a row apply.
import ./conditions { Check, Condition, Term }
import ./search { assuming, is_within, stand_ins }
import ./tickets { Field, Value }

type Span =
  | blank
  | single(Value)
  | numbers(low: Int, high: Int)  // more than one, with both ends included
  | short(low: Int, high: Int)    // the same, but they may be spelled out
  | other_texts(example: Text)    // all that the condition doesn't name

fn Span.example(self) -> Value? {
  match self {
    :blank => none
    :single(value) => value
    :numbers(low, _) | :short(low, _) => :number(low)
    :other_texts(example) => :text(example)
  }
}

// A wide span can't be written as a list of values, nor be left out by one.
fn Span.is_wide(self) -> Bool { self is :numbers(_, _) | :other_texts(_) }

fn Span.bounds(self) -> (Int, Int)? {
  match self {
    :single(:number(number)) => (number, number)
    :numbers(low, high) | :short(low, high) => (low, high)
    else => none
  }
}

fn Span.number_count(self) -> i128 {
  (low, high) = @bounds() else return 0
  i128(high) - low + 1
}

// The blank comes first, and numbers are in order.
pub type Axis { pub readonly field: Field, spans: List<Span>, max_spelled: Size = 0 }

const blank_at = 0

// Says of each span on an axis whether it's chosen.
pub type Choice = List<Bool>

// Returns an axis on which only single values can be listed.
pub fn Axis.new(condition: Condition, field: Field) -> Axis {
  starts = stand_ins(condition, field)
  spans = List.filled_by(starts.size, at => match starts[at] {
    none => Span.blank
    some(:text(text)) => if at == starts.size - 1 {
      :other_texts(text)
    } else {
      :single(:text(text))
    }
    some(:number(low)) => {
      high = if starts.get(at + 1) is some(some(:number(next))) {
        next - 1
      } else {
        Int.max_value()
      }

      if low == high { :single(:number(low)) } else { :numbers(low, high) }
    }
  })

  Axis { field, spans }
}

// Returns the condition's axis again, with stretches of up to `max_spelled` numbers made listable.
pub fn Axis.spelled_out(self, condition: Condition, max_spelled: Size) -> Axis {
  if not @spans.any(span => span is :numbers(_, _) and span.number_count() <= max_spelled) {
    return self
  }

  // A longer stretch can be listed if it's all single values, so a bound names the numbers on both
  // of its sides. Otherwise `< 2` could save a filter that `<= 1` doesn't.
  cut = Axis(:all([condition, with_bounds_reworded(condition)]), @field)
  spans = List.filled_by(cut.spans.size, at => match cut.spans[at] {
    :numbers(low, high) if cut.is_in_short_stretch(condition, at, max_spelled) =>
      Span.short(low, high)
    else => cut.spans[at]
  })

  Axis { field: @field, spans, max_spelled }
}

fn with_bounds_reworded(condition: Condition) -> Condition {
  match condition {
    :term(term) => :term(Term { field: term.field, check: reworded(term.check) })
    :all(parts) => :all(parts.map(with_bounds_reworded))
    :any(parts) => :any(parts.map(with_bounds_reworded))
    :negated(inner) => :negated(with_bounds_reworded(inner))
  }
}

// Returns the other way to write a bound, if there is one.
fn reworded(check: Check) -> Check {
  claim every value: Value? { result.accepts(value) == check.accepts(value) }

  match check {
    :less(bound) if bound > Int.min_value() => :at_most(bound - 1)
    :at_most(bound) if bound < Int.max_value() => :less(bound + 1)
    :greater(bound) if bound < Int.max_value() => :at_least(bound + 1)
    :at_least(bound) if bound > Int.min_value() => :greater(bound - 1)
    else => check
  }
}

// A span's stretch takes in the neighbors that the condition treats just as it does the span, so a
// long range doesn't become short by being written in pieces.
fn Axis.is_in_short_stretch(self, condition: Condition, at: Size, max_spelled: Size) -> Bool {
  remainder = assuming(condition, @field, @spans[at].example())
  var count = @spans[at].number_count()
  for step in [-1, 1] {
    var next = at + step
    while count <= max_spelled and blank_at < next < @spans.size {
      other = assuming(condition, @field, @spans[next].example())
      if other != remainder and not (is_within(other, remainder) and is_within(remainder, other)) {
        break
      }

      count += @spans[next].number_count()
      next += step
    }
  }

  count <= max_spelled
}

// Chooses the spans whose values pass a test, which has to treat all of a span's values alike.
pub fn Axis.choose(self, passes: fn(Value?) -> Bool) -> Choice {
  @spans.map(span => passes(span.example()))
}

// Chooses the one span that has this value.
pub fn Axis.span_of(self, value: Value?) -> Choice {
  // A text that no span names is in the last one.
  found = @spans.find_where(
    span => span.example() == value or {
      span.bounds() is some((low, high))
        and value is some(:number(number))
        and low <= number <= high
    }
  ) else @spans.size - 1

  List.filled_by(@spans.size, at => at == found)
}

// Returns all that a row has to allow if it allows this choice. One row can express that, unless
// short spans add up to a gap that's too long to leave out. `bridged` deals with those.
pub fn Axis.rounded_up(self, choice: Choice) -> Choice {
  if choice[blank_at] {
    // Every comparison fails on a blank, so the only way to allow it and more is to have no term.
    return if choice[blank_at + 1..].has(true) { List.filled(choice.size, true) } else { choice }
  }

  if @can_list(choice) { return choice }
  (first, last) = ends(choice)
  List.filled_by(choice.size, at => choice[at] or (first < at < last and @spans[at].is_wide()))
}

// Makes a rounded-up choice into one that a row can express, by filling in the allowed spans of its
// gaps if it has to. Returns none if no such choice includes this one.
pub fn Axis.bridged(self, choice: Choice, is_allowed: fn(Size) -> Bool) -> Choice? {
  if @max_spelled == 0 or @can_list(choice) { return choice }
  left_out = gaps(choice)
  if @can_list(left_out) { return choice }

  wider = List.filled_by(choice.size, at => choice[at] or (left_out[at] and is_allowed(at)))
  if @can_list(gaps(wider)) { wider } else { none }
}

// Adds as much of `allowed` as it can to a choice that one row can express, and keeps it so.
pub fn Axis.widened(self, choice: Choice, allowed: Choice) -> Choice {
  var widest = choice

  // Wide spans go first, since a distant single value would keep a range from growing.
  for is_wide in [true, false] {
    for at, span in @spans {
      if widest[at] or not allowed[at] or span.is_wide() != is_wide { continue }

      var wider = copy widest
      wider[at] = true
      wider = @bridged(@rounded_up(wider), other => allowed[other]) else continue
      if is_part_of(wider, allowed) { widest = wider }
    }
  }

  widest
}

pub fn is_part_of(choice: Choice, whole: Choice) -> Bool {
  for at, is_chosen in choice {
    if is_chosen and not whole[at] { return false }
  }

  true
}

// Says whether one list may hold all of the chosen spans' values.
fn Axis.can_list(self, choice: Choice) -> Bool {
  var run_size: i128 = 0, is_spelled = false
  for at, span in @spans {
    if not choice[at] {
      run_size = 0
      is_spelled = false
      continue
    }

    run_size += span.number_count()
    is_spelled = is_spelled or span is :short(_, _)
    if span.is_wide() or (is_spelled and run_size > @max_spelled) { return false }
  }

  true
}

fn ends(choice: Choice) -> (Size, Size) {
  first = choice.find(true) else panic("a choice has a span")
  last = choice.find_last_where(is_chosen => is_chosen) else panic("a choice has a span")
  (first, last)
}

// Chooses the spans that a choice leaves out between its ends.
fn gaps(choice: Choice) -> Choice {
  (first, last) = ends(choice)
  List.filled_by(choice.size, at => first < at < last and not choice[at])
}

// Returns terms that allow just the chosen spans. The choice has to be rounded up, and not empty.
pub fn Axis.terms(self, choice: Choice) -> List<Term> {
  @checks(choice).map(check => Term { field: @field, check })
}

fn Axis.checks(self, choice: Choice) -> List<Check> {
  if not choice.has(false) { return [] }
  if choice[blank_at] { return [:blank] }
  if not choice[blank_at + 1..].has(false) { return [:not_blank] }

  (first, last) = ends(choice)
  if @is_written_as_list(choice) {
    wanted = @values(at => choice[at])
    return [if wanted is [only] { :equal(only) } else { :one_of(wanted) }]
  }

  var checks = List<Check>()
  if @spans[first].bounds() is some((low, _)) and low > Int.min_value() {
    checks.push(:at_least(low))
  }

  if @spans[last].bounds() is some((_, high)) and high < Int.max_value() {
    checks.push(:at_most(high))
  }

  unwanted = @values(at => not choice[at] and (@field.kind == :text or first < at < last))
  if not unwanted.is_empty() {
    checks.push(if unwanted is [only] { :not_equal(only) } else { :none_of(unwanted) })
  }

  checks
}

// Single values are listed unless they're consecutive, and short spans only if no range would do.
fn Axis.is_written_as_list(self, choice: Choice) -> Bool {
  if not @can_list(choice) { return false }
  for at, span in @spans {
    if choice[at] and span is :short(_, _) { return not @can_list(gaps(choice)) }
  }

  (first, last) = ends(choice)
  @field.kind == :text or first == last or choice[first..last].has(false)
}

fn Axis.values(self, is_listed: fn(Size) -> Bool) -> List<Value> {
  var values = List<Value>()
  for at, span in @spans {
    if not is_listed(at) { continue }
    match span {
      :single(value) => values.push(value)
      :short(low, high) => for number in low..=high { values.push(:number(number)) }
      :blank | :numbers(_, _) | :other_texts(_) => {}
    }
  }

  values
}
