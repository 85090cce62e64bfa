// The mapping table, which has a row for each offer. Only a mapped offer's row names a room.
import csv
import fields
import ./compare
import ./desk { Desk, Offer, Room }
import ./reading { Facts }
import ./review { Review }
import ./wording

pub data Row {
  offer_id: Int,
  supplier: Text,
  hotel: Text,
  code: Text,
  description: Text,
  verdict: Text,
  sold_as: Text?,
  upgrades: Text,
  note: Text,
}

pub Row is fields.Fields

spec fn is_about(row: Row, offer: Offer) -> Bool {
  row.offer_id == offer.id
    and row.supplier == offer.supplier
    and row.hotel == offer.hotel
    and row.code == offer.code
    and row.description == offer.text
    and row.note == (offer.decision?.note else "")
}

spec fn sells_nothing(row: Row) -> Bool {
  row.sold_as is none and row.verdict != "Equal" and row.verdict != "Better" and row.upgrades == ""
}

// The row names a room in its own hotel, which an agent chose, and which the offer is safe to sell
// as. It says Better just if the offer has more than that room promises.
spec fn sells_safely(row: Row, offer: Offer, facts: Facts, room: Room) -> Bool {
  row.sold_as == room.name
    and row.hotel == room.hotel
    and compare.is_safe_to_sell(facts, room.promises)
    and row.verdict == (if compare.has_more(facts, room.promises) { "Better" } else { "Equal" })
    and row.upgrades == wording.upgrades(facts, room).join(", ")
    and offer.decision is some(decision)
    and decision.room_id == room.id
    and decision.verdict.label == row.verdict
}

pub fn rows(desk: Desk) -> List<Row> {
  claim result.size == desk.offers.size
  claim every at, offer in desk.offers { is_about(result[at], offer) }

  // The first rule, for the table that leaves the page.
  claim every at, offer in desk.offers {
    sells_nothing(result[at])
      or any room in desk.rooms { sells_safely(result[at], offer, desk.facts(offer), room) }
  }

  // A table that named no room would keep that rule too.
  claim every at, offer in desk.offers {
    every room in desk.rooms {
      if review.still_holds(desk, offer, room) { result[at].sold_as == room.name }
    }
  }

  desk.offers.map(offer => row_for(Review(desk, offer)))
}

fn row_for(review: Review) -> Row {
  offer = review.offer
  room = review.sold_as()
  Row {
    offer_id: offer.id,
    supplier: offer.supplier,
    hotel: offer.hotel,
    code: offer.code,
    description: offer.text,
    verdict: review.status.label(),
    sold_as: room?.name,
    upgrades: if room is some(sold) { wording.upgrades(review.facts, sold).join(", ") } else { "" },
    note: offer.decision?.note else "",
  }
}

pub fn to_csv(rows: [Row]) -> Text {
  var writer = csv.Writer.for_people(',')
  writer.write_row([
    "Supplier", "Hotel", "Code", "Description", "Verdict", "Sell as", "Upgrades", "Note",
  ])
  for row in rows {
    writer.write_row([
      row.supplier,
      row.hotel,
      row.code,
      row.description,
      row.verdict,
      row.sold_as else "",
      row.upgrades,
      row.note,
    ])
  }

  writer.take_text()
}
