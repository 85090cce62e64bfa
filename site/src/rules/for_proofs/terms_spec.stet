// The terms as a guest sees them. This is written apart from the ranks in terms.stet, and only
// claims use it, so a slip in one of the two shows up as a claim that can't be proved.
import ../terms { Term }

pub type Wish =
  | more_than_standard
  | luxury
  | sitting_area
  | living_room
  | sleeps_two
  | a_bed_each
  | bed_to_share
  | wide_bed
  | widest_bed
  | three_beds
  | two_wide_beds
  | sees_city
  | sees_garden
  | sees_pool
  | sees_mountains
  | glimpses_sea
  | faces_sea
  | on_the_shore
  | has_balcony
  | has_terrace
  | eats_breakfast
  | eats_dinner
  | eats_lunch
  | drinks_free
  | cancels_early
  | cancels_two_weeks_ahead
  | cancels_a_week_ahead
  | cancels_three_days_ahead
  | cancels_two_days_ahead
  | cancels_a_day_ahead
  | cancels_on_the_day

// Whether a guest who's told `term` can count on `wish`.
pub spec fn grants(term: Term, wish: Wish) -> Bool {
  match wish {
    :more_than_standard => term is :superior | :deluxe | :junior_suite | :suite
    :luxury => term is :deluxe | :junior_suite | :suite
    :sitting_area => term is :junior_suite | :suite
    :living_room => term == :suite
    :sleeps_two => term.aspect == :beds and term != :single
    :a_bed_each => term is :twin | :triple | :two_doubles
    :bed_to_share => term is :double | :queen | :king | :two_doubles
    :wide_bed => term is :queen | :king
    :widest_bed => term == :king
    :three_beds => term == :triple
    :two_wide_beds => term == :two_doubles
    :sees_city => term == :city_view
    :sees_garden => term == :garden_view
    :sees_pool => term == :pool_view
    :sees_mountains => term == :mountain_view
    :glimpses_sea => term is :side_sea_view | :sea_view | :seafront
    :faces_sea => term is :sea_view | :seafront
    :on_the_shore => term == :seafront
    :has_balcony => term == :balcony
    :has_terrace => term == :terrace
    :eats_breakfast => term is :breakfast | :half_board | :full_board | :all_inclusive
    :eats_dinner => term is :half_board | :full_board | :all_inclusive
    :eats_lunch => term is :full_board | :all_inclusive
    :drinks_free => term == :all_inclusive
    :cancels_early => term.aspect == :cancellation and term != :non_refundable
    :cancels_two_weeks_ahead => notice_hours(term) is some(notice) and notice <= 14 * 24
    :cancels_a_week_ahead => notice_hours(term) is some(notice) and notice <= 7 * 24
    :cancels_three_days_ahead => notice_hours(term) is some(notice) and notice <= 3 * 24
    :cancels_two_days_ahead => notice_hours(term) is some(notice) and notice <= 2 * 24
    :cancels_a_day_ahead => notice_hours(term) is some(notice) and notice <= 24
    :cancels_on_the_day => notice_hours(term) is some(notice) and notice <= 0
  }
}

// How many adults would book a room that only tells them of its beds.
pub spec fn adults_by_beds(promises: [Term]) -> Int {
  if promises.has(:triple) { return 3 }
  if any promise in promises { grants(promise, :sleeps_two) } { 2 } else { 1 }
}

spec fn notice_hours(term: Term) -> Int? {
  match term {
    :free_14_days => 14 * 24
    :free_7_days => 7 * 24
    :free_72_hours => 72
    :free_48_hours => 48
    :free_24_hours => 24
    :free_to_arrival => 0
    else => none
  }
}

// A term stands in for a promise only if the guest loses nothing that they were counting on.
pub proof fn no_guest_loses(term: Term, promise: Term, wish: Wish) {
  claim if term.keeps(promise) and grants(promise, wish) { grants(term, wish) }
}

// And a term that costs the guest nothing is never turned down.
pub proof fn no_upgrade_is_missed(term: Term, promise: Term) {
  claim term.aspect != promise.aspect
    or promise.aspect == :guests
    or term.keeps(promise)
    or any wish in Wish.all { grants(promise, wish) and not grants(term, wish) }
}

// Both hold for parties too. One stands in for another just if each adult who was promised gets an
// adult's place, and each child gets a child's or one that the adults left over.
pub proof fn everyone_has_a_place(party: Term, promise: Term) {
  require promise.aspect == :guests

  spec left_over = party.adults - promise.adults
  claim party.keeps(promise) == (left_over >= 0 and promise.children <= party.children + left_over)
}
