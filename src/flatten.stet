// Looks for a few rows that select only a condition's tickets, and all of those that meet the
// facts. That they do isn't proved here: filter.stet checks the answer.
//
// Multiplying a condition out can give millions of rows, even if few are left in the end. So this
// asks for a ticket that the rows so far miss, and adds only the row that covers it.
import ./alike { Groups }
import ./axis { Axis, Choice }
import ./conditions { Condition, no_facts, selected }
import ./regions { Region, candidates, includes }
import ./rows { Row, any_row, max_rows, meets, meets_any }
import ./search { can_meet_both, changed_if_alike, find_ticket, is_within }
import ./tickets { Field, Ticket }

part proofs/flatten

// A condition has too many rows only if it has been shown not to fit in any `max_rows` of them.
pub type Refusal = too_many_rows | gave_up

// The most consecutive numbers that are spelled out in a list, to save a filter from refusal.
const max_stretch = 31

// A condition, with an axis for each field in the order of `Field.all`. The facts decide which
// tickets need a row, and never what a row may select.
type Space { condition: Condition, facts: Condition, axes: List<Axis> }

fn Space.new(condition: Condition, facts: Condition = no_facts) -> Space {
  claim identical(result.condition, condition) and identical(result.facts, facts)

  Space { condition, facts, axes: Field.all.map(field => Axis(condition, field)) }
}

fn Space.spelled_out(self, max_spelled: Size) -> Space {
  claim identical(result.condition, @condition) and identical(result.facts, @facts)

  Space {
    condition: @condition,
    facts: @facts,
    axes: Field.all.map(field => Axis.spelled_out(@condition, field, max_spelled, @facts)),
  }
}

fn Space.row(self, region: Region) -> Row {
  var row = Row()
  for at, axis in @axes { row.append(axis.terms(region[at])) }
  row
}

// Returns a row of the multiplied-out condition that selects this ticket.
fn Space.alternative(self, ticket: Ticket) -> Region {
  // A term may tell a span's values apart even if the whole condition doesn't, so this goes by the
  // examples, as `choose` does.
  var example = copy ticket
  for axis in @axes {
    example = example.changed(axis.field, axis.example_for(ticket.value(axis.field)))
  }

  var region = @axes.map(axis => axis.choose(_ => true))
  @narrow(edit region, @condition, true, example)
  region
}

// Narrows the region to tickets on which `part` has this outcome for the reason that `ticket` does.
fn Space.narrow(self, edit region: Region, part: Condition, outcome: Bool, ticket: Ticket) {
  match part {
    :term(term) => {
      // A blank needs a row of its own, as it does in `not (priority < 3)`.
      is_blank = ticket.value(term.field) is none
      at = Int(term.field)
      alike = @axes[at].choose(value => {
        term.check.accepts(value) == outcome and (value is none) == is_blank
      })

      region[at] = List.filled_by(alike.size, span => alike[span] and region[at][span])
    }
    :negated(inner) => @narrow(edit region, inner, not outcome, ticket)
    :all(parts) | :any(parts) => if (part is :all(_)) == outcome {
      for inner in parts { @narrow(edit region, inner, outcome, ticket) }
    } else {
      reason = parts.first_where(inner => inner.selects(ticket) == outcome)
        else panic("a group's outcome comes from one of its parts")
      @narrow(edit region, reason, outcome, ticket)
    }
  }
}

// Returns the smallest region that has this ticket.
fn Space.around(self, ticket: Ticket) -> Region {
  @axes.map(axis => axis.span_of(ticket.value(axis.field)))
}

// Says whether the condition selects every ticket in the region.
fn Space.allows(self, region: Region) -> Bool {
  // The search takes fields in the order of the terms, and a narrow one leaves it the least to do.
  row = @row(region).sorted_by(term => region[Int(term.field)].count(is_chosen => is_chosen))
  is_within(any_row([row]), @condition)
}

// Returns the region with just this span on one of its axes.
fn slice(region: Region, at: Size, span: Size) -> Region {
  var sliced = copy region
  sliced[at] = List.filled_by(region[at].size, other => other == span)
  sliced
}

fn Space.allows_slice(self, region: Region, at: Size, span: Size) -> Bool {
  @allows(slice(region, at, span))
}

// Cuts a row down to what it needs for the tickets that meet the facts, so that it merges more
// easily. It has to have one such ticket.
fn Space.trimmed(self, region: Region) -> Region {
  if @facts == no_facts { return region }
  List.filled_by(@axes.size, at => {
    (axis, choice) = (@axes[at], region[at])
    needed = List.filled_by(choice.size, span => {
      choice[span] and can_meet_both(@row(slice(region, at, span)), @facts)
    })

    axis.bridged(axis.rounded_up(needed), span => choice[span])
      else panic("the row itself expresses a choice that includes this one")
  })
}

// Returns all that a row has to select if it includes both. Its gaps may still need bridging.
fn Space.spanning(self, left: Region, right: Region) -> Region {
  List.filled_by(@axes.size, at => {
    @axes[at].rounded_up(List.filled_by(left[at].size, span => left[at][span] or right[at][span]))
  })
}

fn Space.bridged_along(self, region: Region, at: Size) -> Choice? {
  @axes[at].bridged(region[at], span => @allows_slice(region, at, span))
}

// Returns false only if every row that includes the region would select a wrong ticket.
fn Space.may_hold(self, region: Region) -> Bool {
  @allows(region) and Field.all.all(field => @bridged_along(region, Int(field)) is not none)
}

// Fills in an allowed region's gaps until a row can express it. Bridging one field can get in the
// way of the next, so none doesn't show that there's no such row.
fn Space.bridged(self, region: Region) -> Region? {
  var wider = copy region
  for at in 0..@axes.size { wider[at] = try @bridged_along(wider, at) }
  wider
}

// Looks for a row that includes both, and that the condition allows.
fn Space.merged(self, left: Region, right: Region) -> Region? {
  region = @spanning(left, right)
  if @allows(region) { @bridged(region) } else { none }
}

// Stretches a region along each axis as far as the condition allows, so that it may make other rows
// redundant.
fn Space.widened(self, region: Region) -> Region {
  var widest = region
  for at, axis in @axes {
    choice = widest[at]
    allowed = List.filled_by(choice.size, span => choice[span] or @allows_slice(widest, at, span))
    widest[at] = axis.widened(choice, allowed)
  }

  widest
}

spec fn needs_a_row(space: Space, ticket: Ticket) -> Bool {
  selected(space.condition, ticket) and selected(space.facts, ticket)
}

spec fn covers(rows: [Row], space: Space) -> Bool {
  every ticket: Ticket {
    if needs_a_row(space, ticket) { meets_any(rows, ticket) }
  }
}

// Returns a ticket that needs a row, and that these rows don't select.
fn Space.missed_by(self, rows: [Row]) -> Ticket? {
  claim if result is some(ticket) { needs_a_row(self, ticket) } else { covers(rows, self) }

  find_ticket(:all([@condition, @facts, :negated(any_row(rows))]))
}

// Adds one row that covers all that these rows miss, if one can.
fn Space.completed(self, rows: [Row]) -> List<Row>? {
  var core = @around(@missed_by(rows) else return copy rows)
  while @missed_by(rows + [@row(core)]) is some(missed) {
    core = try @merged(core, @around(missed))
  }

  rows + [@row(@widened(core))]
}

// Looks for two rows that one could replace, given what the others already cover.
fn Space.with_a_row_less(self, rows: [Row]) -> List<Row>? {
  for second in 0..rows.size {
    for first in 0..second {
      others = rows[..first] + rows[first + 1..second] + rows[second + 1..]
      if @completed(others) is some(fewer) { return fewer }
    }
  }

  none
}

// The rows so far. Each was widened from its core, which holds just the alternatives that were
// merged into it. Merging uses the core, since widening one way can rule out another.
type Cover { cores: List<Region> = [], rows: List<Row> = [] }

fn Cover.add(edit self, space: Space, region: Region) {
  for at in 0..@cores.size {
    core = space.merged(@cores[at], region) else continue
    @rows[at] = space.row(space.widened(core))
    @cores[at] = core
    return
  }

  @rows.push(space.row(space.widened(region)))
  @cores.push(region)
}

pub spec fn is_only_row_for(rows: [Row], at: Int, ticket: Ticket) -> Bool {
  every other, row in rows { meets(row, ticket) == (other == at) }
}

// Some ticket meets the facts, this row and no other, so it's neither impossible nor redundant.
pub spec fn is_needed(rows: [Row], at: Int, facts: Condition) -> Bool {
  any ticket: Ticket {
    selected(facts, ticket) and is_only_row_for(rows, at, ticket)
  }
}

pub spec fn are_all_needed(rows: [Row], facts: Condition) -> Bool {
  every at in 0..rows.size { is_needed(rows, at, facts) }
}

// Drops each row whose tickets the other rows select between them, or the facts rule out.
fn without_redundant(take rows: List<Row>, facts: Condition) -> List<Row> {
  claim are_all_needed(result, facts) and result.size <= old rows.size
  claim every ticket: Ticket {
    if selected(facts, ticket) { meets_any(result, ticket) == meets_any(old rows, ticket) }
  }

  var kept = rows
  for at in reverse 0..kept.size {
    invariant at <= kept.size and every done in at..kept.size { is_needed(kept, done, facts) }

    proof dropping_a_row(kept, at, facts)
    row = kept.remove(at)
    if not is_within(:all([any_row([row]), copy facts]), any_row(kept)) { kept.insert(at, row) }
  }

  kept
}

// A search that shares the tickets out among `max_rows` rows afresh, and backs out of dead ends.
// Redundant rows can lead the first pass to rows of which no two can be replaced by one.
type Regrouping {
  method: Method,
  spots: List<Region>,                    // the tickets that are known to need a row
  is_allowed: Map<Region, Bool> = Map(),  // what `Space.may_hold` has said so far
  tries: Int = 0,
}

// A ticket gets its row by stretching one to reach it, or by picking one of some given rows.
type Method = stretch | pick(List<Region>)

// The search could take exponential time, so it gives up after this many tries to cover a spot.
const max_tries = 50_000

// Returns each way to cover a spot, as the position of a core, or of a new one, and what it
// becomes.
fn Regrouping.ways(edit self, space: Space, cores: [Region], spot: Region) -> List<(Int, Region)> {
  if @method is :pick(regions) {
    @tries += 1
    if cores.size == max_rows { return [] }
    return regions.filter(region => includes(region, spot)).map(region => (cores.size, region))
  }

  var ways = List<(Int, Region)>()
  for at, core in cores {
    @tries += 1
    wider = space.spanning(core, spot)
    if @is_allowed.get_or_insert_by(wider, () => space.may_hold(wider)) { ways.push((at, wider)) }
  }

  if cores.size < max_rows { ways.push((cores.size, spot)) }
  ways
}

// Stretches these cores, and adds to them, until they cover every ticket that needs a row.
fn Regrouping.finished(edit self, space: Space, cores: [Region]) -> List<Region>? {
  var open = @spots.filter(spot => not cores.any(core => includes(core, spot)))
  if open.is_empty() {
    missed = space.missed_by(cores.map(core => space.row(core))) else return copy cores
    open.push(space.around(missed))
    @spots.push(open[0])
  }

  // The spot with the fewest ways shows a dead end soonest.
  var fewest = List<(Int, Region)>()
  for at, spot in open {
    if @tries >= max_tries { return none }
    ways = @ways(space, cores, spot)
    if at == 0 or ways.size < fewest.size { fewest = ways }

    // A spot that ends one branch is likely to end the next, so it's looked at first from now on.
    if fewest.is_empty() and @spots.find(spot) is some(known) {
      @spots.insert(0, @spots.remove(known))
    }

    if fewest.size <= 1 { break }
  }

  for (at, core) in fewest {
    var next = copy cores
    if at < next.size { next[at] = core } else { next.push(core) }
    if @finished(space, next) is some(found) { return found }
  }

  none
}

// Stretching tries every way to share the tickets out, if it has the time. Picking never does.
fn Regrouping.has_tried_everything(self) -> Bool { @method is :stretch and @tries < max_tries }

// Looks for rows that fit, starting from a ticket of each of these rows that the others miss.
fn Space.regrouped(self, rows: [Row], take method: Method) -> List<Row> {
  claim if fails Refusal.too_many_rows { has_ruled_out_every_way(self) }

  spots = List.filled_by(rows.size, at => {
    @around(@missed_by(rows[..at] + rows[at + 1..]) else panic("no row is redundant"))
  })

  var regrouping = Regrouping { method, spots }
  cores = regrouping.finished(self, []) else {
    fail if regrouping.has_tried_everything() { Refusal.too_many_rows } else { Refusal.gave_up }
  }

  cores.map(core => @row(@widened(@bridged(core) else fail Refusal.gave_up)))
}

// Looks among the condition's own rows, multiplied out and merged, for a few that make all the
// others redundant.
fn Space.picked(self, rows: [Row]) -> List<Row>? {
  @regrouped(rows, :pick(try candidates(@condition, @axes))) catch Refusal(_) { none }
}

// Looks for fewer rows than these, of which none is redundant.
fn Space.fewer_than(self, rows: [Row]) -> List<Row> {
  claim if fails Refusal.too_many_rows { has_ruled_out_every_way(self) }

  // Trying every pair is slow, and seldom saves more than a few rows, so it's kept for near misses.
  if rows.size > 2 * max_rows { return @picked(rows) else fail Refusal.gave_up }
  @with_a_row_less(rows) else @picked(rows) else @regrouped(rows, :stretch)
}

// All of these tickets need a row, and no row may hold two of them.
spec fn are_loners(space: Space, tickets: [Ticket]) -> Bool {
  every at, ticket in tickets {
    needs_a_row(space, ticket) and every earlier in tickets[..at] {
      not space.may_hold(space.spanning(space.around(earlier), space.around(ticket)))
    }
  }
}

spec fn has_too_many_loners(space: Space) -> Bool {
  any tickets: List<Ticket> { tickets.size > max_rows and are_loners(space, tickets) }
}

// A search that stretches rows started from none, and came to its end with tries to spare.
spec fn has_ruled_out_every_way(space: Space) -> Bool {
  any Regrouping.finished(search, searched, cores) returned none {
    identical(searched, space)
      and cores.is_empty()
      and search.method is :stretch
      and search.tries < max_tries
  }
}

// Moves a ticket from the start of a range into the rest of it, where that's treated alike. The 0
// in `replies >= 0` could share a list with any other range's bound, so it makes a poor loner.
fn Space.moved_into_ranges(self, ticket: Ticket) -> Ticket {
  claim needs_a_row(self, result) == needs_a_row(self, ticket)

  both = Condition.all([@condition, @facts])
  var moved = copy ticket
  for axis in @axes {
    next = axis.wide_neighbor(moved.value(axis.field)) else continue
    moved = changed_if_alike(both, moved, axis.field, next)
  }

  moved
}

// Swaps a ticket for one of the same alternative whose numbers can't be listed, where these rows
// miss one. The facts may rule out the next number, or allow it only if other fields change too.
fn Space.deeper_in_ranges(self, ticket: Ticket, rows: [Row]) -> Ticket {
  claim if needs_a_row(self, ticket) { needs_a_row(self, result) }

  if @facts == no_facts { return ticket }
  var deepest = copy ticket, region = @alternative(ticket)
  for at, axis in @axes {
    var narrower = copy region
    narrower[at] = axis.wide_part(region[at])
    if ticket.value(axis.field) is not some(:number(_)) or not narrower[at].has(true) { continue }
    deepest = @missed_within(@row(narrower), rows) else continue
    region = narrower
  }

  deepest
}

fn Space.missed_within(self, row: Row, rows: [Row]) -> Ticket? {
  claim if result is some(ticket) { needs_a_row(self, ticket) }

  find_ticket(:all([any_row([row]), @condition, @facts, :negated(any_row(rows))]))
}

// Returns rows that miss no ticket, or none as soon as it's plain that too many are needed.
fn Space.first_pass(self) -> List<Row>? {
  claim if result is some(rows) { covers(rows, self) and are_all_needed(rows, @facts) }
  claim if result is none { has_too_many_loners(self) }

  var cover = Cover {}

  // No two of these tickets can share a row. Once there are too many, the filter can't fit, and
  // there's no need to work out what may be thousands of rows.
  var loners = List<Ticket>()

  while @missed_by(cover.rows) is some(missed) {
    invariant are_loners(self, loners)

    ticket = @moved_into_ranges(@deeper_in_ranges(missed, cover.rows))
    spot = @around(ticket)
    if loners.all(loner => not @may_hold(@spanning(@around(loner), spot))) { loners.push(ticket) }
    if loners.size > max_rows { return none }

    cover.add(self, @trimmed(@alternative(missed)))
  }

  without_redundant(cover.rows, @facts)
}

// Fails with a Refusal if it finds no way to fit the condition into `max_rows` rows.
pub fn flatten(
  condition: Condition,
  facts: Condition = no_facts,
  max_spelled: Size = max_stretch,
) -> List<Row> {
  claim if succeeds { result.size <= max_rows and are_all_needed(result, facts) }

  // Ranges are spelled out only if the filter would otherwise be refused.
  claim before Space.spelled_out(space, _) { Space.fitted(space) failed _ }

  // A refusal's reason is the one that was found with short ranges spelled out. Leaving names out
  // never makes a condition need more rows, so the same grounds hold for the whole condition.
  claim if fails Refusal(reason) {
    any Groups.shortened(_, given) returned short {
      given == condition
        and any Groups.shortened(_, given_facts) returned short_facts {
          given_facts == facts
            and any Space.spelled_out(_, limit) returned space {
              space.condition == short
                and space.facts == short_facts
                and limit == max_spelled
                and Space.fitted(space) failed reason
            }
        }
    }
  }

  groups = Groups(condition, facts)
  plain = Space(groups.shortened(condition), groups.shortened(facts))
  rows = plain.fitted() catch reason {
    spelled = plain.spelled_out(max_spelled)
    if spelled == plain { fail reason }
    spelled.fitted()
  }

  without_redundant(rows.map(row => groups.restored(row)), facts)
}

fn Space.fitted(self) -> List<Row> {
  claim if succeeds { result.size <= max_rows and are_all_needed(result, @facts) }

  // A refusal has one of two grounds: too many tickets that each need a row of their own, or too
  // many rows that are left once the impossible and redundant ones have gone.
  claim if fails {
    has_too_many_loners(self)
      or (Space.fewer_than failed _
        and any Space.first_pass(_) returned some(rows) {
          rows.size > max_rows and covers(rows, self) and are_all_needed(rows, @facts)
        })
  }

  // The second doesn't show that other rows wouldn't fit, unless all of them were ruled out.
  claim if fails Refusal.too_many_rows {
    has_too_many_loners(self) or has_ruled_out_every_way(self)
  }

  var rows = @first_pass() else fail Refusal.too_many_rows
  spec first_size = rows.size
  while rows.size > max_rows {
    invariant are_all_needed(rows, @facts) and (rows.size <= max_rows or first_size > max_rows)

    rows = without_redundant(@fewer_than(rows), @facts)
  }

  rows
}
