import ./glossary
import ./helpers { facts_in }

const sea_double: Terms = [:deluxe, :double, :sea_view, :breakfast]

fn verdict_on(text: Str, promises: Terms = sea_double) -> Verdict {
  judge(facts_in(text), promises)
}

test "an offer that says the same things is equal" {
  expect verdict_on("DBL DLX SV BB") == :equal
  expect verdict_on("BB SV DBL DLX double") == :equal
}

test "the least of something that the room doesn't mention is no upgrade" {
  expect verdict_on("DBL DLX SV BB NRF NO BALC") == :equal
  expect verdict_on("DBL DLX SV BB BALC") == :better
}

test "an upgrade works in one direction" {
  expect verdict_on("DBL DLX SV HB") == :better
  expect verdict_on("DBL DLX SV BB", promises: [:deluxe, :double, :sea_view, :half_board])
    == :different
}

test "more of one thing doesn't make up for less of another" {
  expect verdict_on("KING SUITE GV AI") == :different
}

test "what's unstated, loose, doubled or unread is unclear" {
  expect outcome(facts_in("DBL DLX SV"), sea_double, :meals) == :unstated
  expect outcome(facts_in("DBL/TWN DLX SV BB"), sea_double, :beds) == :too_loose
  expect outcome(facts_in("DBL DLX SV/GV BB"), sea_double, :outlook) == :conflict
  for text in ["DBL DLX SV", "DBL/TWN DLX SV BB", "DBL DLX SV/GV BB", "DBL DLX NO SV BB", ""] {
    expect verdict_on(text) == :unclear
  }
}

test "even the least has to be stated, if the room lists it" {
  expect verdict_on("DBL", promises: [:double, :room_only]) == :unclear
}

test "a missing view is further off than a missing meal" {
  expect distance(facts_in("DBL DLX SV BB"), sea_double) == 0
  expect distance(facts_in("DBL DLX SV RO"), sea_double) == 10
  expect distance(facts_in("DBL DLX GV BB"), sea_double) == 15
}

test "a large upgrade is further off than a small one" {
  expect distance(facts_in("DBL DLX SV HB"), sea_double) == 5
  expect distance(facts_in("DBL DLX SV AI"), sea_double) == 7
}

test "a choice of two beds is only sold as what the guest would get with either" {
  slash = each("/", " / ", "/ ", "./")
  beds = glossary.standard.filter((_, terms) => terms.any(term => term.aspect == :beds))
  for left, left_terms in beds {
    for right, right_terms in beds {
      facts = facts_in("JSTE {left}{slash}{right} HB")
      for promise in Aspect.beds.terms() {
        if judge(facts, [promise]).is_mapping {
          expect (left_terms + right_terms).all(term => term.aspect != :beds or term.keeps(promise))
        }
      }
    }
  }
}

test "a run in doubt makes an offer neither lack a promise nor keep one" {
  expect verdict_on("DBL DLX BB NO BALC/GV") == :unclear
  expect verdict_on("DBL DLX RO NO BALC/SV") == :different
  expect outcome(facts_in("SV, NO BALC/SV"), sea_double, :outlook) == :awaits_lesson
  expect outcome(facts_in("DBL NO BALC/SV"), sea_double, :meals) == :unstated
}

test "a row rests on the supplier's answer, if there's one, though the run is still in doubt" {
  facts = facts_in("DBL DLX BB NO BALC/GV", answers: [:sea_view])
  expect outcome(facts, sea_double, :outlook) == :same and judge(facts, sea_double) == :unclear
}

test "a room that names no party goes by its beds, unless the offer says nothing of guests" {
  (beds, adults) = each(
    (Terms([]), 1),
    (Terms([:single]), 1),
    (Terms([:double_or_twin]), 2),
    (Terms([:twin]), 2),
    (Terms([:double]), 2),
    (Terms([:queen]), 2),
    (Terms([:king]), 2),
    (Terms([:two_doubles]), 2),
    (Terms([:triple]), 3),
  )
  expect judge(Facts { terms: beds }, beds) == :equal
  for party in Aspect.guests.terms() {
    expected: Verdict = if party.adults < adults {
      :different
    } else if party.adults + party.children == adults {
      :equal
    } else {
      :better
    }

    expect (party, judge(Facts { terms: beds + [party] }, beds)) == (party, expected)
  }
}

test "a party that a room names counts in place of its beds" {
  expect judge(Facts { terms: [:double, :adults_1] }, [:double, :adults_1]) == :equal
  expect judge(Facts { terms: [:double, :adults_2] }, [:double, :adults_1]) == :better
  expect judge(Facts { terms: [:triple] }, [:triple, :adults_3]) == :unclear
}

test "two parties conflict, even if either would do" {
  expect outcome(Facts { terms: [:adults_2, :adults_3] }, [:double], :guests) == :conflict
}

test "a single that's also said to have another bed fits no room, even one that promises no beds" {
  (text, answers) = each(
    ("DLX SGL", Terms([:twin])),
    ("DLX SGL/DBL", Terms([])),
    ("DLX SGL KING, 2 adults:", Terms([:king])),
  )
  facts = facts_in(text, answers: answers)
  expect outcome(facts, [:deluxe], :guests) == :awaits_answer
    and judge(facts, [:deluxe]) == :unclear
}

test "two single beds, or a single that's left unanswered, put no guests in doubt" {
  expect verdict_on(each("2 SGL", "Single: -, TWN"), promises: [:twin]) == :equal
}
