// Writes parties out in the ways that a supplier may, and reads them back.
import ../compare
import ../facts { Doubt, Facts, facts_of }
import ../glossary { Glossary }
import ../helpers { doubt_of_guests, facts_in, from_cell, lesson, unread_in }
import ../terms { Aspect, Terms }
import ./reading

const adult_nouns: List<Text> = ["AD", "adt", "Adult", "ADULTS"]
const child_nouns: List<Text> = ["C", "ch", "CHD", "Child", "CHILDREN"]
const near_marks: List<Text> = ["", " ", "-", "\u{a0}"]
const joints: List<Text> = ["", " ", "+", " + ", ",", ", ", " and ", "&", ", & "]

test "every party is read from its own label" {
  for party in Aspect.guests.terms() { expect facts_in(party.label) == Facts { terms: [party] } }
}

test "adults are read however they're written, and take nothing from their neighbors" {
  front = each("", "MAX ", "max. ", "Max: ")
  for noun in adult_nouns {
    for near in near_marks {
      text = "2 DBL {front}3{near}{noun} 1 KING"
      expect (text, facts_in(text)) == (text, Facts { terms: [:two_doubles, :adults_3, :king] })
    }
  }
}

test "adults with children are read however they're written" {
  (front, joint) = (each("", "MAX "), each(joints))
  for adults in adult_nouns + ["A"] {
    for children in child_nouns {
      for first in near_marks {
        for second in near_marks {
          text = "({front}3{first}{adults}{joint}2{second}{children}) BB"
          expect (text, facts_in(text))
            == (text, Facts { terms: [:adults_3_children_2, :breakfast] })
        }
      }
    }
  }
}

test "numbers are read just if they're in range" {
  noun = each("A", "AD+", " ADULTS ")
  for adults in 0..=12 {
    for children in 0..=12 {
      facts = facts_in("{adults}{noun}{children}CH")
      expect facts.are_all_read() == (1 <= adults <= 6 and children <= 4)
      if facts.are_all_read() {
        expect facts.terms.map(it => (it.adults, it.children)) == [(adults, children)]
      }
    }
  }
}

test "what doesn't say how many are adults has no party, and stays unread" {
  text = each(
    "2A",
    "2 A",
    "MAX 2A",
    "2A+5C",
    "2A/1C",
    "2A AND",
    "0AD",
    "7AD",
    "7AD+1CH",
    "12 ADULTS",
    "02AD",
    "99999999999999999999AD",
    "1CH",
    "0CH",
    "2AD1",
    "2AD1CHX",
    "2AD1CH1CH",
    "2ADS",
    "X2AD",
    "2AD*",
    "٢AD",
    "ADULTS",
    "ADULTS 2",
    "MAX",
    "MAX2AD",
    "MAX 3",
    "3 PAX",
    "TPL",
    "QUAD",
  )
  expect facts_in(text).terms == [] and not facts_in(text).are_all_read()
}

test "any other mark parts a number from its noun, and children from their adults" {
  mark = each(". ", "/", " - ", ": ", "; ", " | ", " (", "_", "–", ": -, ", "/ and ", " and (")
  expect facts_in("2{mark}ADULTS") == Facts { terms: [], unknown_words: ["2", "ADULTS"] }
  expect facts_in("2AD+1{mark}CH") == Facts { terms: [:adults_2], unknown_words: ["1", "CH"] }
  expect unread_in("2AD{mark}1CH") == ["1CH"]
}

test "children only count straight after adults" {
  text = each(
    "1CH+2AD",
    "2AD BB 1CH",
    "2AD WITH 1CH",
    "2AD-1CH",
    "2AD+1CH+1CH",
    "DUS+1CH",
    "SGL USE+1CH",
  )
  expect unread_in(text) == ["1CH"]
}

test "a party is denied, put in doubt and left unanswered as any other phrase is" {
  expect unread_in("NO 2AD") == ["NO"] and unread_in("2AD+1CH RQ") == ["RQ"]
  expect unread_in("NO BALC+2AD+1CH") == ["NO BALC+2AD+1CH"]
  expect facts_in("2AD+1CH RQ", taught: lesson("1CH RQ", [])).doubts
    == [Doubt { aspect: :guests, awaits: :lesson }]
  for label in ["3 adults", "Max 2 adults, 1 child", "1AD/2AD", "Single use", "DUS"] {
    expect facts_in("BB, {label}: -") == Facts { terms: [:breakfast] }
    expect facts_in("{label}: -, BB") == Facts { terms: [:breakfast], doubts: [doubt_of_guests] }
  }
}

test "a lesson for any of a party's words comes first" {
  expect facts_in("1AD", taught: lesson("1AD", [])) == Facts { terms: [] }
  expect facts_in("2AD+1CH", taught: lesson("1CH", [])) == Facts { terms: [:adults_2] }
  expect facts_in("2A+1CH", taught: lesson("1CH", [])) == Facts { terms: [], unknown_words: ["2A"] }
  expect facts_in("2AD+1CH", taught: lesson("2AD", []))
    == Facts { terms: [], unknown_words: ["1CH"] }
  expect facts_in("MAX 2AD", taught: lesson("MAX", [])) == Facts { terms: [:adults_2] }
  expect unread_in("2AD+1CH", taught: lesson("2AD 1CH", [])) == ["2AD+1CH"]
}

const party_labels: List<Text> = Aspect.guests.terms().map(party => Text(party.label))
  + ["Single use", "Single use room", "DUS", "Max 1 adult", "1AD/2AD", "SOLO", "SOLO: - USE"]

const party_lessons: Glossary = Map.of(["SOLO", "SOLO USE"], it => (Text(it), Terms([:adults_1])))

test "no room is sold for more than the party at the head of it, however that's laid out" {
  (front, rest) = (each("", "DBL, "), each("DBL", "DBL\n- SV", "Balcony: -", "Room:", "2 adults"))
  for label in party_labels {
    party = facts_in(label.replace(": - ", " "), taught: party_lessons).terms
    is_for_two = party.all(term => term.aspect != :guests or term.adults >= 2)
    for between in [": ", ":\n", ":\n- ", ":\t", ": -", ": – ", ": -, ", ":;", " :\n\n", "\n:\n"] {
      cell = "{front}{label}{between}{rest}"
      is_sold =
        compare.judge(facts_in(from_cell(cell), taught: party_lessons), [:double]).is_mapping
      expect (cell, is_sold and not is_for_two) == (cell, false)
    }
  }
}

test "a party's empty answer needs a word after it to be a doubt, and only a recorded party ends it" {
  for label in party_labels.filter(it => not it.has(':')) {
    expect facts_in(from_cell("BB\n{label}:\n-"), taught: party_lessons)
      == Facts { terms: [:breakfast] }
    pieces = reading.read("{label}: - Balcony: - 2 adults", party_lessons)
    expect facts_of(pieces, [:single]).doubts.has(doubt_of_guests)
    expect facts_of(pieces, [:adults_3]) == Facts { terms: [:adults_3] }
  }
}
