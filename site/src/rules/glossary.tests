import ./helpers { facts_in }

test "no phrase is given two meanings" {
  listed = Term.all.sum(term => spellings(term).split_text(", ").list().count(it => it != ""))
  with_two_terms = standard.count((_, meaning) => meaning.size == 2)
  expect standard.size == listed + fillers.split_text(", ").list().size + with_two_terms
}

// A second account of the glossary, which doesn't name its terms. First each short form is spelled
// out, and then the plain words are matched with the label that an agent sees.
table spelled_out(word: Str) -> Text {
  "2DBL"             => "2 double"
  "AI"               => "all inclusive"
  "BALC"             => "balcony"
  "BB"               => "b and b"
  "BKFST"            => "breakfast"
  "CV"               => "city view"
  "CXL"              => "cancellation"
  "DBL"              => "double"
  "DLX"              => "deluxe"
  "DUS"              => "double for single use"
  "FB"               => "full board"
  "FC"               => "free cancellation"
  "FC0"              => "free cancellation until arrival"
  "FLEX"             => "refundable"
  "GV"               => "garden view"
  "HB"               => "half board"
  "INC" or "INCL"    => "inclusive"
  "JR"               => "junior"
  "JSTE"             => "junior suite"
  "KNG"              => "king"
  "MTN"              => "mountain"
  "NR" or "NRF"      => "non refundable"
  "NREF" or "NONREF" => "non refundable"
  "OCEAN"            => "sea"
  "OCEANFRONT"       => "seafront"
  "OV" or "SEAVIEW"  => "sea view"
  "PSV"              => "partial sea view"
  "QN"               => "queen"
  "REF"              => "refundable"
  "RM"               => "room"
  "RO"               => "room only"
  "SGL"              => "single"
  "SSV"              => "side sea view"
  "STD"              => "standard"
  "STE"              => "suite"
  "SUP"              => "superior"
  "SV"               => "sea view"
  "TERR"             => "terrace"
  "TWN"              => "twin"
  else               => word.lower_ascii()
}

// Gives "" for words that promise nothing.
table label_for(words: Str) -> Text {
  "1 double" or "double"                       => "double bed"
  "1 king" or "double king" or "king"          => "king bed"
  "1 queen" or "double queen" or "queen"       => "queen bed"
  "2 double"                                   => "two double beds"
  "2 single" or "2 twin" or "twin"             => "twin beds"
  "3 beds" or "3 single"                       => "three beds"
  "and" or "with" or "included" or "inclusive" => ""
  "b and b" or "b b"                           => "breakfast"
  "bed" or "beds" or "rate" or "room"          => ""
  "breakfast not included"                     => "room only"
  "de luxe"                                    => "deluxe"
  "double for single use"                      => "double bed, 1 adult"
  "double twin" or "twin double"               => "double or twin"
  "en suite" or "ensuite" or "non smoking"     => ""
  "free cancellation" or "refundable"          => "refundable (no deadline given)"
  "free cancellation until arrival"            => "free until arrival"
  "interior"                                   => "no view"
  "no breakfast" or "no meals"                 => "room only"
  "no refund" or "non refundable"              => "non-refundable"
  "partial sea view"                           => "side sea view"
  "sea front"                                  => "seafront"
  "single"                                     => "single bed"
  "single use"                                 => "1 adult"
  "w o balcony" or "without balcony"           => "no balcony"
  else                                         => words
}

// A deadline, as in FC48 or CXL 7D, is worked out from its own digits.
fn plain_meaning(phrase: Str) -> Text {
  is_cancellation = phrase.starts_with("FC") or phrase.contains("CXL")
  digits = phrase.bytes.filter(c => c.is_digit()).utf8_lossy()
  if is_cancellation and digits.to_int() is some(notice) and notice > 0 {
    return "free until {notice} {if phrase.ends_with("D") { "days" } else { "hours" }} before"
  }

  label_for(phrase.words().list().map(word => spelled_out(word)).join(" "))
}

test "every standard phrase means what its words say" {
  for phrase, meaning in standard {
    expect (phrase, terms.labels(meaning).lower_ascii()) == (phrase, plain_meaning(phrase))
  }
}

test "every term but a party has a standard phrase, and each has a label of its own" {
  for term in Term.all {
    expect term.aspect == :guests or standard.any((_, meaning) => meaning == [term])
    expect Term.all.count(other => other.label == term.label) == 1
  }
}

test "no standard phrase promises anything once it's denied or put in doubt" {
  before = ["NO ", "NON-", "NOT ", "WITHOUT ", "W/O ", "EXCL. ", "SIN ", "OPTIONAL ", "SHARED "]
  after = [" NOT INCLUDED", " ON REQUEST", " (RQ)", " EXTRA", ": NO", "*", " ?", " EXCLUDED"]
  for phrase, _ in standard {
    for text in before.map(word => "{word}{phrase}") + after.map(word => "{phrase}{word}") {
      facts = facts_in(text)
      expect not facts.are_all_read() or facts.terms.all(term => term.rank == 0)
    }
  }
}

// The claim on `reading.read` takes a denial to be in the same piece as what it denies.
test "no standard phrase ends where a denial begins" {
  for phrase, _ in standard {
    expect phrase.words().list().last() is some(word) and word is not "NO" | "WITHOUT" | "W" | "O"
  }
}
