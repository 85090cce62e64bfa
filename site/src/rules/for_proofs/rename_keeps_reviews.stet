// A rename, followed to all that the page says about each offer, whoever's it is. Nothing calls
// these functions. They're here to be proved, for every desk and every name.
import ../desk { Desk }
import ../review { Review }

// An offer's row in the mapping table and its questions come from its review.
pub fn keeps_review(before: Desk, supplier: Str, typed: Str, at: Size) -> Bool {
  require at < before.offers.size
  claim result

  var after = copy before
  _ = after.rename_supplier(supplier, typed) catch _ { return true }
  (was, now) = (Review(before, before.offers[at]), Review(after, after.offers[at]))
  now.pieces == was.pieces
    and now.facts == was.facts
    and now.candidates == was.candidates
    and now.status == was.status
}

// Offers that were from different suppliers still are, so no lesson reaches another's text.
pub fn keeps_suppliers_apart(before: Desk, supplier: Str, typed: Str, a: Size, b: Size) -> Bool {
  require a < before.offers.size and b < before.offers.size
  claim result

  var after = copy before
  _ = after.rename_supplier(supplier, typed) catch _ { return true }
  (after.offers[a].supplier == after.offers[b].supplier)
    == (before.offers[a].supplier == before.offers[b].supplier)
}
