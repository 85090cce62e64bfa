// The mapping table, which has a row for each offer. Only a mapped offer's row names a room.
import csv
import fields
import ./compare
import ./desk { Desk }
import ./review { Review }
import ./wording

pub data Row {
  offer_id: Int,
  supplier: Text,
  hotel: Text,
  code: Text,
  description: Text,
  verdict: Text,
  sold_as: Text?,
  upgrades: Text,
  note: Text,
}

pub Row is fields.Fields

pub fn rows(desk: Desk) -> List<Row> {
  // The first rule, for the table that leaves the page.
  claim result.size == desk.offers.size
  claim every at, offer in desk.offers {
    result[at].supplier == offer.supplier
      and result[at].code == offer.code
      and result[at].description == offer.text
  }

  claim every at, offer in desk.offers {
    result[at].sold_as is none or any room in desk.rooms {
      result[at].sold_as == room.name
        and room.hotel == offer.hotel
        and compare.is_safe_to_sell(desk.facts(offer), room.promises)
    }
  }

  desk.offers.map(offer => row_for(Review(desk, offer)))
}

fn row_for(review: Review) -> Row {
  offer = review.offer
  room = review.sold_as()
  Row {
    offer_id: offer.id,
    supplier: offer.supplier,
    hotel: offer.hotel,
    code: offer.code,
    description: offer.text,
    verdict: review.status.label(),
    sold_as: room?.name,
    upgrades: if room is some(sold) { wording.upgrades(review.facts, sold).join(", ") } else { "" },
    note: offer.decision?.note else "",
  }
}

pub fn to_csv(rows: [Row]) -> Text {
  var writer = csv.Writer.for_people(',')
  writer.write_row([
    "Supplier", "Hotel", "Code", "Description", "Verdict", "Sell as", "Upgrades", "Note",
  ])
  for row in rows {
    writer.write_row([
      row.supplier,
      row.hotel,
      row.code,
      row.description,
      row.verdict,
      row.sold_as else "",
      row.upgrades,
      row.note,
    ])
  }

  writer.take_text()
}
