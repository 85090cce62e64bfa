// What an offer says, going by its description and its supplier's answers.
import ./for_proofs/parties_spec
import ./reading/pieces { Piece }
import ./terms { Aspect, Term, Terms }

// What an offer is waiting for: a lesson for some of its words, or its supplier's answer.
pub type Awaited = lesson | answer

// An aspect awaits a lesson if a run in doubt speaks of it. Guests await an answer if the words are
// understood, and still don't show how many the room is for.
pub data Doubt { aspect: Aspect, awaits: Awaited }

// All that an offer says, which may be nothing about an aspect, or two things at once. The terms of
// an aspect that's in doubt only help to rank the rooms.
pub data Facts {
  terms: List<Term>,
  unknown_words: List<Text> = [],
  runs: List<Text> = [],
  doubts: List<Doubt> = [],
} where not runs.is_empty() or doubts.all(doubt => doubt.awaits == :answer)

// If an aspect awaits both, the answer comes first, so that its supplier is asked.
pub fn Facts.awaited(self, aspect: Aspect) -> Awaited? {
  if @doubts.is_empty() { return none }
  if @doubts.has(Doubt { aspect, awaits: :answer }) { return :answer }
  if @doubts.has(Doubt { aspect, awaits: :lesson }) { :lesson } else { none }
}

pub fn Facts.are_all_read(self) -> Bool { @unknown_words.is_empty() and @runs.is_empty() }

// `answers` are what the supplier has said when asked. They take the place of whatever the
// description says about the same aspects.
pub fn facts_of(pieces: [Piece], answers: Terms) -> Facts {
  // Nothing is made up or taken from an empty answer, and no unread word is passed over.
  claim every term in result.terms {
    answers.has(term) or any piece in pieces { piece.role == :statement and piece.terms.has(term) }
  }

  claim result.unknown_words.is_empty() == every piece in pieces { piece.source != :unknown_word }
  claim result.runs.is_empty() == every piece in pieces { piece.source != :run_in_doubt }

  // Nothing else that was written is dropped, unless the supplier has answered for that aspect.
  claim every piece in pieces {
    piece.role != :statement or every term in piece.terms {
      result.terms.has(term) or any answer in answers { answer.aspect == term.aspect }
    }
  }

  // An answer is all that's said about its aspect.
  claim every answer in answers {
    result.terms.has(answer)
      and every term in result.terms { term.aspect != answer.aspect or term == answer }
  }

  // An aspect awaits a lesson just if a run speaks of it, and the supplier hasn't answered for it.
  claim every aspect: Aspect {
    result.doubts.has(Doubt { aspect, awaits: :lesson })
      == ((every answer in answers { answer.aspect != aspect }) and any piece in pieces {
        piece.source == :run_in_doubt and any term in piece.terms { term.aspect == aspect }
      })
  }

  claim every aspect: Aspect {
    result.doubts.has(Doubt { aspect, awaits: :answer })
      == (aspect == :guests and parties_spec.is_in_doubt(pieces, answers))
  }

  written = terms_written(pieces)
  runs = pieces.filter(piece => piece.source == :run_in_doubt)
  var doubts = doubts_about(runs.flat_map(piece => piece.terms), answers)
  if may_be_for_one(pieces, answers) or may_be_headed_by_party(pieces, answers) {
    doubts.push(Doubt { aspect: :guests, awaits: :answer })
  }

  Facts {
    terms: written.filter(term => answers.all(answer => answer.aspect != term.aspect)) + answers,
    unknown_words: pieces.filter(piece => piece.source == :unknown_word).map(piece => piece.phrase),
    runs: runs.map(piece => piece.phrase),
    doubts,
  }
}

// In SINGLE ROOM, QUEEN BED, the SINGLE may count the guests, and no answer about beds settles
// that.
fn may_be_for_one(pieces: [Piece], answers: Terms) -> Bool {
  claim result == parties_spec.is_single_with_another_bed(pieces, answers)

  said = terms_written(pieces) + answers
  prove every term in said { parties_spec.says(pieces, answers, term) }
  said.has(:single)
    and not answers.has(:single)
    and said.any(term => term.aspect == :beds and term != :single)
    and said.all(term => term.aspect != :guests)
}

// SINGLE USE: above a list can't be told from a field that was left blank.
fn may_be_headed_by_party(pieces: [Piece], answers: Terms) -> Bool {
  claim result == parties_spec.has_party_as_heading(pieces, answers)

  terms.term_for(answers, :guests) is none
    and pieces.any(
      piece => piece.role == :blank_or_heading and terms.term_for(piece.terms, :guests) is not none
    )
}

fn terms_written(pieces: [Piece]) -> List<Term> {
  claim every term: Term {
    result.has(term) == any piece in pieces { piece.role == :statement and piece.terms.has(term) }
  }

  pieces.filter(piece => piece.role == :statement).flat_map(piece => piece.terms)
}

fn doubts_about(in_runs: [Term], answers: Terms) -> List<Doubt> {
  claim every doubt: Doubt {
    result.has(doubt)
      == (doubt.awaits == :lesson
        and (every answer in answers { answer.aspect != doubt.aspect })
        and any term in in_runs { term.aspect == doubt.aspect })
  }

  claim if in_runs.is_empty() { result.is_empty() }

  Aspect.all
    .filter(
      aspect => in_runs.any(term => term.aspect == aspect)
        and answers.all(answer => answer.aspect != aspect)
    )
    .map(aspect => Doubt { aspect, awaits: :lesson })
}
