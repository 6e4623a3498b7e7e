// Shortens a condition that treats many names alike, such as the customers in a long list. One name
// of each group stays in, and leads the others: a row that suits it suits them all.
import ./conditions { Check, Condition, Term, no_facts, selected }
import ./rows { Row }
import ./search { assuming, stand_ins }
import ./tickets { Field, Ticket, Value }

pub type Groups { leaders: Map<(Field, Value), Value> }  // for each name that's left out

pub fn Groups.new(condition: Condition, facts: Condition = no_facts) -> Groups {
  var leaders = Map<(Field, Value), Value>()
  for field in Field.all.filter(field => field.kind == :text) {
    // A name that's only in the facts mustn't follow one of the condition's into a row.
    own = Set.of(names_in(condition, field))
    for names in [own.keys(), names_in(facts, field).filter(name => not own.has(name))] {
      // Two names are alike if they leave the same to be asked of the other fields.
      var by_remainder = Map<(Condition, Condition), Value>()
      for name in names {
        remainders = (assuming(condition, field, name), assuming(facts, field, name))
        leader = by_remainder.get_or_insert(remainders, name)
        if leader != name { leaders[(field, name)] = leader }
      }
    }
  }

  Groups { leaders }
}

fn names_in(condition: Condition, field: Field) -> List<Value> {
  values = stand_ins(condition, field)
  values[1..values.size - 1].map(value => value else panic("only the first stand-in is a blank"))
}

// Says whether the condition selects the ticket, if no list has the names that are left out.
spec fn selected_unlisted(groups: Groups, condition: Condition, ticket: Ticket) -> Bool {
  match condition {
    :term(term) => if ticket.value(term.field) is some(name)
        and name is :text(_)
        and groups.leaders.has((term.field, name)) {
      term.check is :not_blank | :not_equal(_) | :none_of(_)
    } else {
      term.selects(ticket)
    }
    :all(parts) => every inner in parts { selected_unlisted(groups, inner, ticket) }
    :any(parts) => any inner in parts { selected_unlisted(groups, inner, ticket) }
    :negated(inner) => not selected_unlisted(groups, inner, ticket)
  }
}

// Returns the condition without the names that follow a leader, and the parts that then repeat.
pub fn Groups.shortened(self, condition: Condition) -> Condition {
  claim every ticket: Ticket {
    selected(result, ticket) == selected_unlisted(self, condition, ticket)
  }

  match condition {
    :term(term) => @shortened_term(term)
    :all(parts) => :all(Set.of(parts.map(part => @shortened(part))).keys())
    :any(parts) => :any(Set.of(parts.map(part => @shortened(part))).keys())
    :negated(inner) => :negated(@shortened(inner))
  }
}

fn Groups.shortened_term(self, term: Term) -> Condition {
  (is_wanted, names) = listed_names(term) else return :term(term)
  kept = names.filter(name => not @leaders.has((term.field, name)))
  if not kept.is_empty() { return :term(listing(term.field, is_wanted, kept)) }
  if is_wanted { :any([]) } else { :term(Term { field: term.field, check: :not_blank }) }
}

// Puts the names that were left out back beside their leaders.
pub fn Groups.restored(self, row: Row) -> Row {
  row.map(term => {
    (is_wanted, names) = listed_names(term) else return term
    listed = Set.of(names)
    followers = @leaders.filter_map(((field, name), leader) => {
      if field == term.field and listed.has(leader) { name } else { none }
    })

    listing(term.field, is_wanted, (names + followers).sorted_by(spelling))
  })
}

fn spelling(name: Value) -> Str {
  :text(text) = name else panic("a name is a text")
  text
}

// Says whether a term wants or rules out the texts that it names, and returns those.
fn listed_names(term: Term) -> (Bool, List<Value>)? {
  if term.field.kind != :text { return none }
  match term.check {
    :equal(name) => (true, [name])
    :not_equal(name) => (false, [name])
    :one_of(names) => (true, names)
    :none_of(names) => (false, names)
    else => none
  }
}

fn listing(field: Field, is_wanted: Bool, names: [Value]) -> Term {
  check: Check = match (is_wanted, names) {
    (true, [only]) => :equal(only)
    (true, _) => :one_of(names)
    (false, [only]) => :not_equal(only)
    (false, _) => :none_of(names)
  }

  Term { field, check }
}
