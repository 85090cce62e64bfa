// The mapping table, which has a row for each offer. Only a mapped offer's row names a room.
import csv
import fields
import ./compare
import ./desk { Desk, Offer, Room }
import ./facts { Facts }
import ./review { Review }
import ./wording

// Only this file can make a row or change one, so whatever is downloaded came from `rows`.
pub type Row {
  pub readonly offer_id: Int,
  pub readonly supplier: Text,
  pub readonly hotel: Text,
  pub readonly code: Text,
  pub readonly description: Text,
  pub readonly verdict: Text,
  pub readonly sold_as: Text?,
  pub readonly upgrades: Text,
  pub readonly note: Text,
}

pub Row is fields.Fields

spec fn is_about(row: Row, offer: Offer) -> Bool {
  row.offer_id == offer.id
    and row.supplier == offer.supplier
    and row.hotel == offer.hotel
    and row.code == offer.code
    and row.description == offer.text
    and row.note == (offer.decision?.note else "")
}

spec fn sells_nothing(row: Row) -> Bool {
  row.sold_as is none and row.verdict != "Equal" and row.verdict != "Better" and row.upgrades == ""
}

// The row names a room in its own hotel, which an agent chose, and which the offer is safe to sell
// as. It says Better just if the offer has more than that room promises.
spec fn sells_safely(row: Row, offer: Offer, facts: Facts, room: Room) -> Bool {
  row.sold_as == room.name
    and row.hotel == room.hotel
    and compare.is_safe_to_sell(facts, room.promises)
    and row.verdict == (if compare.has_more(facts, room.promises) { "Better" } else { "Equal" })
    and row.upgrades == wording.upgrades(facts, room).join(", ")
    and offer.decision is some(decision)
    and decision.room_id == room.id
    and decision.verdict.label == row.verdict
}

pub fn rows(desk: Desk) -> List<Row> {
  claim result.size == desk.offers.size
  claim every at, offer in desk.offers { is_about(result[at], offer) }

  // The first rule, for the table that leaves the page.
  claim every at, offer in desk.offers {
    sells_nothing(result[at])
      or any room in desk.rooms { sells_safely(result[at], offer, desk.facts(offer), room) }
  }

  // A table that named no room would keep that rule too.
  claim every at, offer in desk.offers {
    every room in desk.rooms {
      if review.still_holds(desk, offer, room) { result[at].sold_as == room.name }
    }
  }

  desk.offers.map(offer => row_for(Review(desk, offer)))
}

fn row_for(review: Review) -> Row {
  offer = review.offer
  room = review.sold_as()
  Row {
    offer_id: offer.id,
    supplier: offer.supplier,
    hotel: offer.hotel,
    code: offer.code,
    description: offer.text,
    verdict: review.status.label(),
    sold_as: room?.name,
    upgrades: if room is some(sold) { wording.upgrades(review.facts, sold).join(", ") } else { "" },
    note: offer.decision?.note else "",
  }
}

// Whether a CSV reader that's given `file` finds `text` in that line and column. A cell that a
// spreadsheet would run as a formula has an apostrophe in front, which doesn't count.
spec fn has_cell(file: [u8], line: Int, column: Int, text: Str) -> Bool {
  lines = csv.table_of(file, ',')
  0 <= line < lines.size
    and 0 <= column < lines[line].size
    and csv.reads_back_as(lines[line][column], text, true)
}

spec fn has_column(file: [u8], column: Int, heading: Str, cells: [Text]) -> Bool {
  has_cell(file, 0, column, heading)
    and every at, cell in cells { has_cell(file, at + 1, column, cell) }
}

const headings: List<Text> = [
  "Supplier", "Hotel", "Code", "Description", "Verdict", "Sell as", "Upgrades", "Note",
]

fn cells(row: Row) -> List<Text> {
  [
    row.supplier,
    row.hotel,
    row.code,
    row.description,
    row.verdict,
    row.sold_as else "",
    row.upgrades,
    row.note,
  ]
}

pub fn to_csv(rows: [Row]) -> Text {
  // The file that we sell from has these rows and no others, whatever a supplier or an agent typed.
  claim csv.rows(result, ',') succeeds
  claim csv.table_of(result, ',').size == rows.size + 1
  claim every line in csv.table_of(result, ',') { line.size == 8 }
  claim has_column(result, 0, "Supplier", rows.map(row => row.supplier))
  claim has_column(result, 1, "Hotel", rows.map(row => row.hotel))
  claim has_column(result, 2, "Code", rows.map(row => row.code))
  claim has_column(result, 3, "Description", rows.map(row => row.description))
  claim has_column(result, 4, "Verdict", rows.map(row => row.verdict))
  claim has_column(result, 5, "Sell as", rows.map(row => row.sold_as else ""))
  claim has_column(result, 6, "Upgrades", rows.map(row => row.upgrades))
  claim has_column(result, 7, "Note", rows.map(row => row.note))
  claim csv.is_formula_free(result)

  lines = [headings] + rows.map(cells)
  file = write_lines(lines)
  proof csv.written_table_reads_back(file, lines, ',', true)
  file
}

fn write_lines(lines: [List<Text>]) -> Text {
  proved require every line in lines { line.size > 0 }
  claim csv.is_written_table(result, lines, ',', true)
  claim csv.is_formula_free(result)

  var writer = csv.Writer.for_people(',')
  for at, line in lines {
    // What's been written reads back as the lines so far, and the lemma adds one more.
    invariant csv.is_written_table(writer.pending_text(), lines[..at], ',', true)

    spec before = writer
    writer.write_row(line)
    proof csv.written_table_grows(writer.pending_text(), before.pending_text(), lines, at, writer)
  }

  writer.take_text()
}
