// Cuts a field's values into the spans that a condition can tell apart, and turns a choice of spans
// into terms. This is where ranges get merged, and where the old format's limits on a row apply.
import ./conditions { Check, Condition, Term, no_facts }
import ./search { assuming, find_ticket, is_within, stand_ins }
import ./tickets { Field, Value }

// Consecutive numbers, with both ends included. If the condition leaves some of them unnamed,
// `unnamed` is one of those, and they may be spelled out only if `is_short`.
data Stretch { low: Int, high: Int, unnamed: Int?, is_short: Bool = false }

fn Stretch.size(self) -> i128 { i128(@high) - @low + 1 }

type Span =
  | blank
  | text(Text)
  | numbers(Stretch)
  | other_texts(example: Text)  // all that the condition doesn't name

// An unnamed number is preferred, so that no term singles out a stretch that a row can't list.
fn Span.example(self) -> Value? {
  match self {
    :blank => none
    :text(text) | :other_texts(text) => :text(text)
    :numbers(stretch) => :number(stretch.unnamed else stretch.low)
  }
}

fn Span.is_named(self) -> Bool {
  self is :blank | :text(_) | :numbers(Stretch { unnamed: none, .. })
}

// The blank comes first, and numbers are in order. A list may hold a run of up to `max_spelled`
// consecutive numbers, and a longer one only if all of them are named.
pub type Axis { pub readonly field: Field, spans: List<Span>, max_spelled: Size = 0 }

const blank_at = 0

// Says of each span on an axis whether it's chosen.
pub type Choice = List<Bool>

// Returns an axis with a span for each value that the condition names, and no range spelled out.
pub fn Axis.new(condition: Condition, field: Field) -> Axis {
  starts = stand_ins(condition, field)
  spans = List.filled_by(starts.size, at => match starts[at] {
    none => Span.blank
    some(:text(text)) => if at == starts.size - 1 { :other_texts(text) } else { :text(text) }
    some(:number(low)) => {
      high = if starts.get(at + 1) is some(some(:number(next))) {
        next - 1
      } else {
        Int.max_value()
      }

      // A number that's alone between two named ones counts as named.
      :numbers(Stretch { low, high, unnamed: if low == high { none } else { low } })
    }
  })

  Axis { field, spans }
}

// Returns an axis that's the same however the condition's bounds are written. Its spans take in all
// the neighboring numbers that are treated alike, so a long range isn't short for being in pieces.
// They're cut again only where the facts change which tickets need a row.
pub fn Axis.spelled_out(
  condition: Condition,
  field: Field,
  max_spelled: Size,
  facts: Condition = no_facts,
) -> Axis {
  // Here a bound names the numbers on both of its sides, as `< 2` and `<= 1` do between them.
  both_ways = Condition.all([condition, with_bounds_reworded(condition)])
  own = Axis(both_ways, field)
  is_uncut = own.spans.size == 2
  if field.kind == :text or is_uncut { return own }

  // The facts cut these pieces finer, but name none of their numbers.
  named = Set.of(own.stretches().filter(piece => piece.unnamed is none).map(piece => piece.low))
  pieces = Axis(:all([both_ways, facts]), field).stretches().map(piece => {
    Stretch { ..piece, unnamed: if named.has(piece.low) { none } else { piece.low } }
  })

  var spans: List<Span> = [:blank]
  for alike in grouped(pieces, condition, field) {
    whole = joined(alike)
    needed = Condition.all([assuming(condition, field, :number(whole.low)), copy facts])
    parts = grouped(alike, needed, field).map(joined)
    needs = parts.map(part => assuming(needed, field, :number(part.low)))
    for at, part in parts {
      is_short = whole.size() <= max_spelled or is_in_short_run(parts, needs, at, max_spelled)
      spans.push(:numbers(Stretch { ..part, is_short }))
    }
  }

  Axis { field, spans, max_spelled }
}

fn Axis.stretches(self) -> List<Stretch> {
  @spans.filter_map(span => if span is :numbers(stretch) { stretch } else { none })
}

// Groups the neighboring pieces that the condition treats alike.
fn grouped(pieces: [Stretch], condition: Condition, field: Field) -> List<List<Stretch>> {
  var groups = List<List<Stretch>>(), earlier = Condition.any([])
  for piece in pieces {
    remainder = assuming(condition, field, :number(piece.low))
    if groups.is_empty() or not are_same(earlier, remainder) { groups.push([]) }
    groups[groups.size - 1].push(piece)
    earlier = remainder
  }

  groups
}

fn joined(pieces: [Stretch]) -> Stretch {
  unnamed = pieces.filter_map(piece => piece.unnamed).first()
  Stretch { low: pieces[0].low, high: pieces[pieces.size - 1].high, unnamed }
}

// Says whether some ticket needs this part of a stretch, and only a short run of numbers around it.
// Facts that merely cut a long stretch in two mustn't let it be listed a piece at a time. `needs`
// has what the other fields have to meet, for a ticket in each part to need a row.
fn is_in_short_run(parts: [Stretch], needs: [Condition], at: Size, max_spelled: Size) -> Bool {
  for first in reverse 0..=at {
    too_far = parts.partition_point(part => i128(part.high) - parts[first].low < max_spelled)
    if too_far <= at { break }

    var run: List<Condition> = [needs[at]]
    if first > 0 { run.push(:negated(needs[first - 1])) }
    if too_far < parts.size { run.push(:negated(:all(needs[at..=too_far]))) }
    if find_ticket(:all(run)) is not none { return true }
  }

  false
}

fn are_same(left: Condition, right: Condition) -> Bool {
  left == right or (is_within(left, right) and is_within(right, left))
}

fn with_bounds_reworded(condition: Condition) -> Condition {
  match condition {
    :term(term) => :term(Term { field: term.field, check: reworded(term.check) })
    :all(parts) => :all(parts.map(with_bounds_reworded))
    :any(parts) => :any(parts.map(with_bounds_reworded))
    :negated(inner) => :negated(with_bounds_reworded(inner))
  }
}

// Returns the other way to write a bound, if there is one.
fn reworded(check: Check) -> Check {
  claim every value: Value? { result.accepts(value) == check.accepts(value) }

  match check {
    :less(bound) if bound > Int.min_value() => :at_most(bound - 1)
    :at_most(bound) if bound < Int.max_value() => :less(bound + 1)
    :greater(bound) if bound < Int.max_value() => :at_least(bound + 1)
    :at_least(bound) if bound > Int.min_value() => :greater(bound - 1)
    else => check
  }
}

// Chooses the spans whose examples pass a test.
pub fn Axis.choose(self, passes: fn(Value?) -> Bool) -> Choice {
  @spans.map(span => passes(span.example()))
}

fn Axis.position(self, value: Value?) -> Size {
  // A text that no span names is in the last one.
  @spans.find_where(
    span => span.example() == value or {
      span is :numbers(stretch)
        and value is some(:number(number))
        and stretch.low <= number <= stretch.high
    }
  ) else @spans.size - 1
}

// Chooses the one span that has this value.
pub fn Axis.span_of(self, value: Value?) -> Choice {
  found = @position(value)
  List.filled_by(@spans.size, at => at == found)
}

// Returns the value that stands for this one's span.
pub fn Axis.example_for(self, value: Value?) -> Value? { @spans[@position(value)].example() }

// If the value can be listed but the span after it can't, returns that span's example.
pub fn Axis.wide_neighbor(self, value: Value?) -> Value? {
  at = @position(value)
  if value is not some(:number(_)) or at + 1 == @spans.size { return none }
  if not @is_wide(at) and @is_wide(at + 1) { @spans[at + 1].example() } else { none }
}

pub fn Axis.wide_part(self, choice: Choice) -> Choice {
  List.filled_by(choice.size, at => choice[at] and @is_wide(at))
}

// A wide span can't be written as a list of values, nor be left out by one.
fn Axis.is_wide(self, at: Size) -> Bool {
  match @spans[at] {
    :blank | :text(_) => false
    :numbers(stretch) => stretch.unnamed is not none and not stretch.is_short
    :other_texts(_) => true
  }
}

// Returns all that a row has to allow if it allows this choice. One row can express that, unless
// short spans add up to a gap that's too long to leave out. `bridged` deals with those.
pub fn Axis.rounded_up(self, choice: Choice) -> Choice {
  if choice[blank_at] {
    // Every comparison fails on a blank, so the only way to allow it and more is to have no term.
    return if choice[blank_at + 1..].has(true) { List.filled(choice.size, true) } else { choice }
  }

  if @can_list(choice) { return choice }
  (first, last) = ends(choice)
  List.filled_by(choice.size, at => choice[at] or (first < at < last and @is_wide(at)))
}

// Makes a rounded-up choice into one that a row can express, by filling in the allowed spans of its
// gaps if it has to. Returns none if no such choice includes this one.
pub fn Axis.bridged(self, choice: Choice, is_allowed: fn(Size) -> Bool) -> Choice? {
  if @max_spelled == 0 or @can_list(choice) { return choice }
  left_out = gaps(choice)
  if @can_list(left_out) { return choice }

  wider = List.filled_by(choice.size, at => choice[at] or (left_out[at] and is_allowed(at)))
  if @can_list(gaps(wider)) { wider } else { none }
}

// Adds as much of `allowed` as it can to a choice that one row can express, and keeps it so.
pub fn Axis.widened(self, choice: Choice, allowed: Choice) -> Choice {
  var widest = choice

  // Wide spans go first, since a distant single value would keep a range from growing.
  for is_wide in [true, false] {
    for at in 0..@spans.size {
      if widest[at] or not allowed[at] or @is_wide(at) != is_wide { continue }

      var wider = copy widest
      wider[at] = true
      wider = @bridged(@rounded_up(wider), other => allowed[other]) else continue
      if is_part_of(wider, allowed) { widest = wider }
    }
  }

  widest
}

pub fn is_part_of(choice: Choice, whole: Choice) -> Bool {
  for at, is_chosen in choice {
    if is_chosen and not whole[at] { return false }
  }

  true
}

// Says whether one list may hold all of the chosen spans' values.
fn Axis.can_list(self, choice: Choice) -> Bool {
  var run_size: i128 = 0, is_spelled = false
  for at, span in @spans {
    if not choice[at] {
      run_size = 0
      is_spelled = false
      continue
    }

    if @is_wide(at) { return false }
    :numbers(stretch) = span else continue
    run_size += stretch.size()
    is_spelled = is_spelled or stretch.unnamed is not none
    if is_spelled and run_size > @max_spelled { return false }
  }

  true
}

fn ends(choice: Choice) -> (Size, Size) {
  first = choice.find(true) else panic("a choice has a span")
  last = choice.find_last_where(is_chosen => is_chosen) else panic("a choice has a span")
  (first, last)
}

// Chooses the spans that a choice leaves out between its ends.
fn gaps(choice: Choice) -> Choice {
  (first, last) = ends(choice)
  List.filled_by(choice.size, at => first < at < last and not choice[at])
}

// Returns terms that allow just the chosen spans. The choice has to be rounded up, and not empty.
pub fn Axis.terms(self, choice: Choice) -> List<Term> {
  @checks(choice).map(check => Term { field: @field, check })
}

fn Axis.checks(self, choice: Choice) -> List<Check> {
  if not choice.has(false) { return [] }
  if choice[blank_at] { return [:blank] }
  if not choice[blank_at + 1..].has(false) { return [:not_blank] }

  (first, last) = ends(choice)
  if @is_written_as_list(choice) {
    wanted = @values(at => choice[at])
    return [if wanted is [only] { :equal(only) } else { :one_of(wanted) }]
  }

  var checks = List<Check>()
  if @spans[first] is :numbers(lowest) and lowest.low > Int.min_value() {
    checks.push(:at_least(lowest.low))
  }

  if @spans[last] is :numbers(highest) and highest.high < Int.max_value() {
    checks.push(:at_most(highest.high))
  }

  unwanted = @values(at => not choice[at] and (@field.kind == :text or first < at < last))
  if not unwanted.is_empty() {
    checks.push(if unwanted is [only] { :not_equal(only) } else { :none_of(unwanted) })
  }

  checks
}

// Named values are listed unless they're consecutive, and others only if no range would do.
fn Axis.is_written_as_list(self, choice: Choice) -> Bool {
  if not @can_list(choice) { return false }
  for at, span in @spans {
    if choice[at] and not span.is_named() { return not @can_list(gaps(choice)) }
  }

  @field.kind == :text or gaps(choice).has(true) or @values(at => choice[at]).size == 1
}

fn Axis.values(self, is_listed: fn(Size) -> Bool) -> List<Value> {
  var values = List<Value>()
  for at, span in @spans {
    if not is_listed(at) { continue }
    match span {
      :text(text) => values.push(:text(text))
      :numbers(stretch) => for number in stretch.low..=stretch.high { values.push(:number(number)) }
      :blank | :other_texts(_) => {}
    }
  }

  values
}
