// The things that can be said about a room, and which of them can stand in for which.
import json { Json }
import ./for_proofs/terms_spec

// An aspect's weight is how much it counts when looking for an offer's likeliest room.
pub table Aspect | label: Str     | weight: Int {
  grade          | "Grade"        | 3
  beds           | "Beds"         | 3
  outlook        | "View"         | 3
  outside        | "Balcony"      | 1
  meals          | "Meals"        | 2
  cancellation   | "Cancellation" | 2
  guests         | "Guests"       | 2
}

// Within an aspect, rank 0 is the least that a guest can get. A term for guests is a party, and no
// other has any adults or children.
pub table Term        | aspect: Aspect | rank: Int | adults: Int | children: Int | label: Str {
  standard            | :grade         | 0         | 0           | 0             | "Standard"
  superior            | :grade         | 1         | 0           | 0             | "Superior"
  deluxe              | :grade         | 2         | 0           | 0             | "Deluxe"
  junior_suite        | :grade         | 3         | 0           | 0             | "Junior suite"
  suite               | :grade         | 4         | 0           | 0             | "Suite"
  single              | :beds          | 0         | 0           | 0             | "Single bed"
  double_or_twin      | :beds          | 1         | 0           | 0             | "Double or twin"
  twin                | :beds          | 2         | 0           | 0             | "Twin beds"
  double              | :beds          | 2         | 0           | 0             | "Double bed"
  queen               | :beds          | 3         | 0           | 0             | "Queen bed"
  king                | :beds          | 4         | 0           | 0             | "King bed"
  triple              | :beds          | 3         | 0           | 0             | "Three beds"
  two_doubles         | :beds          | 3         | 0           | 0             | "Two double beds"
  no_view             | :outlook       | 0         | 0           | 0             | "No view"
  city_view           | :outlook       | 1         | 0           | 0             | "City view"
  garden_view         | :outlook       | 1         | 0           | 0             | "Garden view"
  pool_view           | :outlook       | 1         | 0           | 0             | "Pool view"
  mountain_view       | :outlook       | 1         | 0           | 0             | "Mountain view"
  side_sea_view       | :outlook       | 1         | 0           | 0             | "Side sea view"
  sea_view            | :outlook       | 2         | 0           | 0             | "Sea view"
  seafront            | :outlook       | 3         | 0           | 0             | "Seafront"
  no_balcony          | :outside       | 0         | 0           | 0             | "No balcony"
  balcony             | :outside       | 1         | 0           | 0             | "Balcony"
  terrace             | :outside       | 1         | 0           | 0             | "Terrace"
  room_only           | :meals         | 0         | 0           | 0             | "Room only"
  breakfast           | :meals         | 1         | 0           | 0             | "Breakfast"
  half_board          | :meals         | 2         | 0           | 0             | "Half board"
  full_board          | :meals         | 3         | 0           | 0             | "Full board"
  all_inclusive       | :meals         | 4         | 0           | 0             | "All inclusive"
  non_refundable      | :cancellation  | 0         | 0           | 0             | "Non-refundable"
  refundable          | :cancellation  | 1         | 0           | 0             | "Refundable (no deadline given)"
  free_14_days        | :cancellation  | 2         | 0           | 0             | "Free until 14 days before"
  free_7_days         | :cancellation  | 3         | 0           | 0             | "Free until 7 days before"
  free_72_hours       | :cancellation  | 4         | 0           | 0             | "Free until 72 hours before"
  free_48_hours       | :cancellation  | 5         | 0           | 0             | "Free until 48 hours before"
  free_24_hours       | :cancellation  | 6         | 0           | 0             | "Free until 24 hours before"
  free_to_arrival     | :cancellation  | 7         | 0           | 0             | "Free until arrival"
  adults_1            | :guests        | 0         | 1           | 0             | "1 adult"
  adults_1_children_1 | :guests        | 1         | 1           | 1             | "1 adult and 1 child"
  adults_1_children_2 | :guests        | 2         | 1           | 2             | "1 adult and 2 children"
  adults_1_children_3 | :guests        | 3         | 1           | 3             | "1 adult and 3 children"
  adults_1_children_4 | :guests        | 4         | 1           | 4             | "1 adult and 4 children"
  adults_2            | :guests        | 2         | 2           | 0             | "2 adults"
  adults_2_children_1 | :guests        | 3         | 2           | 1             | "2 adults and 1 child"
  adults_2_children_2 | :guests        | 4         | 2           | 2             | "2 adults and 2 children"
  adults_2_children_3 | :guests        | 5         | 2           | 3             | "2 adults and 3 children"
  adults_2_children_4 | :guests        | 6         | 2           | 4             | "2 adults and 4 children"
  adults_3            | :guests        | 4         | 3           | 0             | "3 adults"
  adults_3_children_1 | :guests        | 5         | 3           | 1             | "3 adults and 1 child"
  adults_3_children_2 | :guests        | 6         | 3           | 2             | "3 adults and 2 children"
  adults_3_children_3 | :guests        | 7         | 3           | 3             | "3 adults and 3 children"
  adults_3_children_4 | :guests        | 8         | 3           | 4             | "3 adults and 4 children"
  adults_4            | :guests        | 6         | 4           | 0             | "4 adults"
  adults_4_children_1 | :guests        | 7         | 4           | 1             | "4 adults and 1 child"
  adults_4_children_2 | :guests        | 8         | 4           | 2             | "4 adults and 2 children"
  adults_4_children_3 | :guests        | 9         | 4           | 3             | "4 adults and 3 children"
  adults_4_children_4 | :guests        | 10        | 4           | 4             | "4 adults and 4 children"
  adults_5            | :guests        | 8         | 5           | 0             | "5 adults"
  adults_5_children_1 | :guests        | 9         | 5           | 1             | "5 adults and 1 child"
  adults_5_children_2 | :guests        | 10        | 5           | 2             | "5 adults and 2 children"
  adults_5_children_3 | :guests        | 11        | 5           | 3             | "5 adults and 3 children"
  adults_5_children_4 | :guests        | 12        | 5           | 4             | "5 adults and 4 children"
  adults_6            | :guests        | 10        | 6           | 0             | "6 adults"
  adults_6_children_1 | :guests        | 11        | 6           | 1             | "6 adults and 1 child"
  adults_6_children_2 | :guests        | 12        | 6           | 2             | "6 adults and 2 children"
  adults_6_children_3 | :guests        | 13        | 6           | 3             | "6 adults and 3 children"
  adults_6_children_4 | :guests        | 14        | 6           | 4             | "6 adults and 4 children"
}

pub Term is Json

pub fn Aspect.terms(self) -> List<Term> { Term.all.filter(term => term.aspect == self) }

// Whether a guest who was promised `promise` has got it, or more, if they get this instead.
pub fn Term.keeps(self, promise: Term) -> Bool {
  if self == promise { return true }
  if @aspect != promise.aspect { return false }

  // A child may have an adult's place, but never the other way round.
  if @aspect == :guests {
    return @adults >= promise.adults and @adults + @children >= promise.adults + promise.children
  }

  match promise {
    // One wide bed is no use to two people who wanted a bed each, and the other way round.
    :twin => self is :triple | :two_doubles
    :double => self is :queen | :king | :two_doubles
    :queen => self == :king
    :triple | :two_doubles => false
    // A guest who chose one view hasn't asked for another, however fine it is.
    :side_sea_view => self is :sea_view | :seafront
    :city_view | :garden_view | :pool_view | :mountain_view => false
    else => @rank > promise.rank
  }
}

// Whether this term is too loose to keep the promise, though the supplier might yet confirm it.
pub fn Term.leaves_open(self, promise: Term) -> Bool {
  claim if result { not @keeps(promise) and promise.keeps(self) }

  match self {
    :double_or_twin => promise is :double | :twin
    :refundable => promise.aspect == :cancellation and promise.rank > @rank
    else => false
  }
}

pub proof fn upgrades_go_one_way(a: Term, b: Term, c: Term) {
  claim if a.keeps(b) and b.keeps(a) { a == b }
  claim if a.keeps(b) and b.keeps(c) { a.keeps(c) }
}

// At most one term for each aspect, such as what a catalog room promises.
pub type Terms = List<Term> where has_one_each(it), "says two things about one aspect"

pub fn has_one_each(terms: [Term]) -> Bool {
  terms.all(a => terms.all(b => a == b or a.aspect != b.aspect))
}

pub fn term_for(terms: [Term], aspect: Aspect) -> Term? {
  terms.first_where(term => term.aspect == aspect)
}

// The party that a room is taken to be for, if it names none.
pub fn party_by_beds(promises: Terms) -> Term {
  claim result.aspect == :guests and result.children == 0
  claim result.adults == terms_spec.adults_by_beds(promises)

  match term_for(promises, :beds) {
    none | some(:single) => :adults_1
    some(:triple) => :adults_3
    some(_) => :adults_2
  }
}

// Gives `terms` with `term` in place of whatever they said about its aspect.
pub fn with_term(terms: Terms, term: Term) -> Terms { without(terms, term.aspect) + [term] }

pub fn without(terms: Terms, aspect: Aspect) -> Terms {
  terms.filter(term => term.aspect != aspect)
}

pub fn labels(terms: [Term]) -> Text { terms.map(term => Text(term.label)).join(", ") }
