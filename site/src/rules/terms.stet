// The things that can be said about a room, and which of them can stand in for which.
import json { Json }

// An aspect's weight is how much it counts when looking for an offer's likeliest room.
pub table Aspect | label: Str     | weight: Int {
  grade          | "Grade"        | 3
  beds           | "Beds"         | 3
  outlook        | "View"         | 3
  outside        | "Balcony"      | 1
  meals          | "Meals"        | 2
  cancellation   | "Cancellation" | 2
}

// Within an aspect, rank 0 is the least that a guest can get.
pub table Term    | aspect: Aspect | rank: Int | label: Str {
  standard        | :grade         | 0         | "Standard"
  superior        | :grade         | 1         | "Superior"
  deluxe          | :grade         | 2         | "Deluxe"
  junior_suite    | :grade         | 3         | "Junior suite"
  suite           | :grade         | 4         | "Suite"
  single          | :beds          | 0         | "Single bed"
  double_or_twin  | :beds          | 1         | "Double or twin"
  twin            | :beds          | 2         | "Twin beds"
  double          | :beds          | 2         | "Double bed"
  queen           | :beds          | 3         | "Queen bed"
  king            | :beds          | 4         | "King bed"
  triple          | :beds          | 3         | "Three beds"
  two_doubles     | :beds          | 3         | "Two double beds"
  no_view         | :outlook       | 0         | "No view"
  city_view       | :outlook       | 1         | "City view"
  garden_view     | :outlook       | 1         | "Garden view"
  pool_view       | :outlook       | 1         | "Pool view"
  mountain_view   | :outlook       | 1         | "Mountain view"
  side_sea_view   | :outlook       | 1         | "Side sea view"
  sea_view        | :outlook       | 2         | "Sea view"
  seafront        | :outlook       | 3         | "Seafront"
  no_balcony      | :outside       | 0         | "No balcony"
  balcony         | :outside       | 1         | "Balcony"
  terrace         | :outside       | 1         | "Terrace"
  room_only       | :meals         | 0         | "Room only"
  breakfast       | :meals         | 1         | "Breakfast"
  half_board      | :meals         | 2         | "Half board"
  full_board      | :meals         | 3         | "Full board"
  all_inclusive   | :meals         | 4         | "All inclusive"
  non_refundable  | :cancellation  | 0         | "Non-refundable"
  refundable      | :cancellation  | 1         | "Refundable (no deadline given)"
  free_14_days    | :cancellation  | 2         | "Free until 14 days before"
  free_7_days     | :cancellation  | 3         | "Free until 7 days before"
  free_72_hours   | :cancellation  | 4         | "Free until 72 hours before"
  free_48_hours   | :cancellation  | 5         | "Free until 48 hours before"
  free_24_hours   | :cancellation  | 6         | "Free until 24 hours before"
  free_to_arrival | :cancellation  | 7         | "Free until arrival"
}

pub Term is Json

pub fn Aspect.terms(self) -> List<Term> { Term.all.filter(term => term.aspect == self) }

// Whether a guest who was promised `promise` has got it, or more, if they get this instead.
pub fn Term.keeps(self, promise: Term) -> Bool {
  if self == promise { return true }
  if @aspect != promise.aspect { return false }

  match promise {
    // One wide bed is no use to two people who wanted a bed each, and the other way round.
    :twin => self is :triple | :two_doubles
    :double => self is :queen | :king | :two_doubles
    :queen => self == :king
    :triple | :two_doubles => false
    // A guest who chose one view hasn't asked for another, however fine it is.
    :side_sea_view => self is :sea_view | :seafront
    :city_view | :garden_view | :pool_view | :mountain_view => false
    else => @rank > promise.rank
  }
}

// Whether this term is too loose to keep the promise, though the supplier might yet confirm it.
pub fn Term.leaves_open(self, promise: Term) -> Bool {
  claim if result { not @keeps(promise) and promise.keeps(self) }

  match self {
    :double_or_twin => promise is :double | :twin
    :refundable => promise.aspect == :cancellation and promise.rank > @rank
    else => false
  }
}

pub proof fn upgrades_go_one_way(a: Term, b: Term, c: Term) {
  claim if a.keeps(b) and b.keeps(a) { a == b }
  claim if a.keeps(b) and b.keeps(c) { a.keeps(c) }
}

// At most one term for each aspect, such as what a catalog room promises.
pub type Terms = List<Term> where has_one_each(it), "says two things about one aspect"

pub fn has_one_each(terms: [Term]) -> Bool {
  terms.all(a => terms.all(b => a == b or a.aspect != b.aspect))
}

pub fn term_for(terms: [Term], aspect: Aspect) -> Term? {
  terms.first_where(term => term.aspect == aspect)
}

// Gives `terms` with `term` in place of whatever they said about its aspect.
pub fn with_term(terms: Terms, term: Term) -> Terms { without(terms, term.aspect) + [term] }

pub fn without(terms: Terms, aspect: Aspect) -> Terms {
  terms.filter(term => term.aspect != aspect)
}

pub fn labels(terms: [Term]) -> Text { terms.map(term => Text(term.label)).join(", ") }
