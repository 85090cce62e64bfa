// The abbreviations that the whole trade agrees on. Any that suppliers use in several ways, such as
// PV for a pool view or a partial one, are left out, to be taught for each supplier.
import ./terms { Term, Terms }

// Each phrase, in capitals with one space between its words, and the terms that it stands for. A
// phrase with no terms is understood, and promises nothing. Where a lesson was taught with slashes
// or plus signs between two words, it has those in place of the space. It also has any colon that
// followed a caveat.
pub type Glossary = Map<Text, Terms>

const between_words = ascii_set(" /+:")

pub fn words_in(phrase: Str) -> List<Str> {
  phrase.split_in(between_words).filter(word => word != "")
}

pub const standard: Glossary = build_standard()

const fillers =
  "ROOM, RM, BED, BEDS, WITH, AND, INCL, INCLUDED, RATE, NON SMOKING, EN SUITE, ENSUITE"

table spellings(term: Term) -> Str {
  :standard        => "STD, STANDARD"
  :superior        => "SUP, SUPERIOR"
  :deluxe          => "DLX, DELUXE, DE LUXE"
  :junior_suite    => "JSTE, JR STE, JR SUITE, JUNIOR SUITE"
  :suite           => "STE, SUITE"
  :single          => "SGL, SINGLE"
  :double_or_twin  => "DBL TWN, TWN DBL, DOUBLE TWIN, DOUBLE OR TWIN, DBL OR TWN"
  :twin            => "TWN, TWIN, 2 SGL, 2 SINGLE, 2 TWIN"
  :double          => "DBL, DOUBLE, 1 DBL, 1 DOUBLE"
  :queen           => "QN, QUEEN, 1 QUEEN, DBL QN, DBL QUEEN"
  :king            => "KNG, KING, 1 KING, DBL KNG, DBL KING"
  :triple          => "3 SGL, 3 SINGLE, 3 BEDS"
  :two_doubles     => "2DBL, 2 DBL, 2 DOUBLE"
  :no_view         => "NO VIEW, INTERIOR"
  :city_view       => "CV, CITY VIEW"
  :garden_view     => "GV, GARDEN VIEW"
  :pool_view       => "POOL VIEW"
  :mountain_view   => "MTN VIEW, MOUNTAIN VIEW"
  :side_sea_view   => "SSV, PSV, SIDE SV, PARTIAL SV, SIDE SEA VIEW, PARTIAL SEA VIEW"
  :sea_view        => "SV, OV, SEAVIEW, SEA VIEW, OCEAN VIEW"
  :seafront        => "SEAFRONT, SEA FRONT, OCEANFRONT, OCEAN FRONT"
  :no_balcony      => "NO BALC, NO BALCONY, W O BALC, WITHOUT BALCONY"
  :balcony         => "BALC, BALCONY"
  :terrace         => "TERR, TERRACE"
  :room_only       => "RO, ROOM ONLY, NO MEALS, NO BREAKFAST, BREAKFAST NOT INCLUDED"
  :breakfast       => "BB, B B, B AND B, BKFST, BREAKFAST"
  :half_board      => "HB, HALF BOARD"
  :full_board      => "FB, FULL BOARD"
  :all_inclusive   => "AI, ALL INC, ALL INCL, ALL INCLUSIVE"
  :non_refundable  => "NR, NRF, NREF, NONREF, NON REF, NON REFUNDABLE, NO REFUND"
  :refundable      => "REF, REFUNDABLE, FLEX, FREE CXL, FREE CANCELLATION"
  :free_14_days    => "FC14D, FC 14D, CXL 14D, FREE CXL 14D"
  :free_7_days     => "FC7D, FC 7D, CXL 7D, FREE CXL 7D"
  :free_72_hours   => "FC72, FC72H, FC 72H, CXL 72H, FREE CXL 72H"
  :free_48_hours   => "FC48, FC48H, FC 48H, CXL 48H, FREE CXL 48H"
  :free_24_hours   => "FC24, FC24H, FC 24H, CXL 24H, FREE CXL 24H"
  :free_to_arrival => "FC0, FREE CXL UNTIL ARRIVAL"
  :adults_1        => "SGL USE, SINGLE USE"
  else             => ""
}

fn build_standard() -> Glossary {
  var glossary = Glossary()
  for phrase in fillers.split_text(", ") { glossary[phrase] = [] }
  for term in Term.all {
    if spellings(term) == "" { continue }
    for phrase in spellings(term).split_text(", ") { glossary[phrase] = [term] }
  }

  glossary["DUS"] = [:double, :adults_1]
  glossary
}

pub fn is_bed(word: Str) -> Bool { standard.get(word)?.first()?.aspect == :beds }

// Whether a word only rounds off the phrase before it, as in KING BED.
pub fn only_completes(word: Str) -> Bool {
  word is "ROOM" | "RM" | "BED" | "BEDS" | "INCL" | "INCLUDED" | "RATE"
}
