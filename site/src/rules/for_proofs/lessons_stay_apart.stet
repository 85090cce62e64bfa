// The third rule, followed from a lesson to all that the page says about another supplier's offers.
// Nothing calls these functions. They're here to be proved, for every desk and every lesson.
import ../desk { Desk, Offer }
import ../mapping_table
import ../review { Review }
import ../terms { Terms }

pub type Change = teach(phrase: Text, meaning: Terms) | forget(phrase: Text)

fn changed(before: Desk, supplier: Str, change: Change) -> Desk {
  var after = copy before
  match change {
    :teach(phrase, meaning) => after.teach(supplier, phrase, meaning)
    :forget(phrase) => after.forget(supplier, phrase)
  }

  after
}

// A review has the offer's reading, its likeliest room and its standing, and its questions come
// from those. The offer may be one that's yet to be added.
pub fn keeps_review(before: Desk, supplier: Str, change: Change, offer: Offer) -> Bool {
  claim result

  after = changed(before, supplier, change)
  offer.supplier == supplier or Review(after, offer) == Review(before, offer)
}

pub fn keeps_row(before: Desk, supplier: Str, change: Change, at: Size) -> Bool {
  claim result

  after = changed(before, supplier, change)
  (was, now) = (mapping_table.rows(before), mapping_table.rows(after))
  was.size == now.size and (at >= was.size or was[at].supplier == supplier or now[at] == was[at])
}
