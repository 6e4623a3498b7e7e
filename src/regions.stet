// Multiplies a condition out and merges its rows, as someone would by hand. The first pass in
// flatten.stet is quicker, but it can stretch a row the wrong way, or keep the wrong one.
import ./axis { Axis, Choice, is_part_of }
import ./conditions { Condition }

// The tickets that one row selects, as a choice on each field's axis, in the order of `Field.all`.
pub type Region = List<Choice>

pub fn includes(region: Region, inner: Region) -> Bool {
  for at, choice in inner {
    if not is_part_of(choice, region[at]) { return false }
  }

  true
}

// Multiplying and merging can both give exponentially many rows, so neither goes on past this many.
const max_regions = 5000

// Returns rows that between them select the condition's tickets, or none if there are too many.
pub fn candidates(condition: Condition, axes: [Axis]) -> List<Region>? {
  regions = with_merged(try multiplied_out(condition, true, axes), axes)
  regions.filter(region => not regions.any(other => includes(other, region) and other != region))
}

// Returns the possible rows for the tickets on which the condition has this outcome.
fn multiplied_out(condition: Condition, outcome: Bool, axes: [Axis]) -> List<Region>? {
  everything = axes.map(axis => axis.choose(_ => true))
  var found = Set<Region>()
  match condition {
    :negated(inner) => return multiplied_out(inner, not outcome, axes)
    :term(term) => for is_blank in [true, false] {
      at = Int(term.field)
      var region = copy everything
      region[at] = axes[at].choose(value => {
        term.check.accepts(value) == outcome and (value is none) == is_blank
      })

      if region[at].has(true) { found.add(region) }
    }
    :all(parts) | :any(parts) => if (condition is :all(_)) == outcome {
      found.add(everything)
      for part in parts {
        found = try product(found, try multiplied_out(part, outcome, axes))
      }
    } else {
      for part in parts { found.extend(try multiplied_out(part, outcome, axes)) }
    }
  }

  found.keys()
}

fn product(lefts: Set<Region>, rights: [Region]) -> Set<Region>? {
  var found = Set<Region>()
  for left in lefts {
    for right in rights {
      if overlap(left, right) is some(region) { found.add(region) }
    }

    if found.size > max_regions { return none }
  }

  found
}

fn overlap(left: Region, right: Region) -> Region? {
  var region = Region()
  for at, choice in left {
    both = List.filled_by(choice.size, span => choice[span] and right[at][span])
    if not both.has(true) { return none }
    region.push(both)
  }

  region
}

// Adds what comes of merging rows that differ in one field, again and again. The rows that were
// merged stay in, since each may also merge with others in another field.
fn with_merged(regions: [Region], axes: [Axis]) -> List<Region> {
  var found = Set.of(regions), earlier_size = 0
  while earlier_size < found.size {
    earlier_size = found.size
    for at, axis in axes {
      if found.size <= max_regions { found.extend(merged_along(found.keys(), at, axis)) }
    }
  }

  found.keys()
}

fn merged_along(regions: [Region], at: Size, axis: Axis) -> List<Region> {
  var merged = List<Region>()
  for _, group in regions.group_by(region => region[..at] + region[at + 1..]) {
    allowed = List.filled_by(group[0][at].size, span => group.any(region => region[at][span]))
    var widest = List<Region>()
    for region in group {
      if widest.any(wider => includes(wider, region)) { continue }
      var wider = copy region
      wider[at] = axis.widened(region[at], allowed)
      widest.push(wider)
    }

    merged += widest
  }

  merged
}
