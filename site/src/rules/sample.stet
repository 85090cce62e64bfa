// A made-up morning's work, so that a first visit has something to try.
import ./compare { Verdict }
import ./desk { Desk, Offer }
import ./review { Review }

const miramar = "Hotel Miramar"
const alpenhof = "Alpenhof Zell"

const bedbridge = "Bedbridge"
const costa = "Costa Camas"
const viaggi = "Viaggi Nord"

pub fn sample_desk() -> Desk {
  var desk = Desk()
  add_catalog(edit desk)
  add_offers(edit desk)
  desk.teach(costa, "AD", [:breakfast])
  desk.teach(viaggi, "MATR", [:double])
  mark(edit desk, "BR-102", :equal)
  mark(edit desk, "BR-104", :unclear)
  mark(edit desk, "CC-23", :unclear)
  mark(edit desk, "VN-74", :better)
  desk
}

fn add_catalog(edit desk: Desk) {
  desk.add_room(miramar, "Classic Double", [:standard, :double, :room_only, :non_refundable])
  desk.add_room(miramar, "Garden Twin", [:superior, :twin, :garden_view, :breakfast])
  desk.add_room(miramar, "Superior Side Sea", [:superior, :double, :side_sea_view, :breakfast])
  desk.add_room(miramar, "Deluxe Sea View", [:deluxe, :double, :sea_view, :breakfast])
  desk.add_room(miramar, "Deluxe Sea Flex", [
    :deluxe, :double, :sea_view, :balcony, :breakfast, :free_48_hours,
  ])
  desk.add_room(miramar, "Seafront Suite", [:junior_suite, :king, :seafront, :terrace, :half_board])
  desk.add_room(alpenhof, "Alpine Single", [:standard, :single, :breakfast])
  desk.add_room(alpenhof, "Mountain Double", [
    :superior, :double, :mountain_view, :balcony, :half_board,
  ])
  desk.add_room(alpenhof, "Family Room", [:standard, :two_doubles, :breakfast, :free_7_days])
}

fn add_offers(edit desk: Desk) {
  desk.add_offer(bedbridge, miramar, "BR-101", "DBL DLX SV BALC HB FC24")
  desk.add_offer(bedbridge, miramar, "BR-102", "DBL DLX SV BB")
  desk.add_offer(costa, miramar, "CC-21", "DBL DLX VM AD")
  desk.add_offer(bedbridge, miramar, "BR-103", "STD DBL RO NRF")
  desk.add_offer(viaggi, alpenhof, "VN-71", "MATR SUP VM BALC HB")
  desk.add_offer(bedbridge, miramar, "BR-104", "SUP DBL/TWN GV")
  desk.add_offer(costa, miramar, "CC-22", "JR SUITE KING SEAFRONT TERR AD")
  desk.add_offer(costa, miramar, "CC-23", "DBL DLX VM BALC AD FC48")
  desk.add_offer(viaggi, miramar, "VN-72", "MATR DLX SV BALC BB FLEX")
  desk.add_offer(bedbridge, miramar, "BR-105", "Deluxe double, sea view on request, B&B")
  desk.add_offer(costa, miramar, "CC-24", "TWN SUP POOL VIEW AD")
  desk.add_offer(viaggi, miramar, "VN-73", "MATR SUP GV/SSV BB")
  desk.add_offer(viaggi, alpenhof, "VN-74", "SGL STD HB")
  desk.add_offer(bedbridge, alpenhof, "BR-106", "2 DBL STD BB CXL 14D")
}

fn with_code(offers: [Offer], code: Str) -> Offer {
  offers.first_where(offer => offer.code == code) else panic("no such sample offer")
}

fn mark(edit desk: Desk, code: Str, verdict: Verdict) {
  offer = with_code(desk.offers, code)
  likeliest = Review(desk, offer).shown() else panic("a sample offer has no room")
  desk.mark(offer.id, likeliest.room.id, verdict) catch _ { panic("a sample verdict is refused") }
}

// What one of the sample's suppliers says about a phrase in the offer that has this code.
pub table Hint | code: Str | phrase: Str | message: Str {
  sea          | "CC-21"   | "VM"        | "Our VM is vista mar, a sea view."
  mountain     | "VN-71"   | "VM"        | "Our VM is vista montagna, a mountain view."
  side         | "BR-102"  | "SV"        | "Careful, our SV is only a side sea view."
}

const sample_offers: List<Offer> = sample_desk().offers

// The supplier may have been renamed, so the offer is known by its id, its hotel and its code.
fn is_same_offer(a: Offer, b: Offer) -> Bool {
  a.id == b.id and a.hotel == b.hotel and a.code == b.code
}

// The first hint that hasn't been taught, with the offer that it's about.
pub fn next_hint(desk: Desk) -> (Hint, Offer)? {
  for hint in Hint.all {
    original = with_code(sample_offers, hint.code)
    offer = desk.offers.first_where(offer => is_same_offer(offer, original)) else continue
    if not desk.taught(offer.supplier).has(hint.phrase) { return (hint, offer) }
  }

  none
}
