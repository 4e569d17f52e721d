// Settles the pairs that are in doubt, so that partners have the same words on both boards.
import ./boards { Board }
import ./lemmas { Argument, Id, Lemma }
import ./pairings { Pair }
import ./rewordings { Rewording }

pub table Kept | label: Str {
  mine         | "My words"
  theirs       | "Their words"
  both         | "Keep both"
}

// A part that hasn't been answered is none.
pub data Answer { kept: Kept? = none, is_new_claim: Bool? = none }

// By the number of their lemma.
pub type Answers = Map<Id, Answer>

// A pair that isn't in doubt has no answer.
pub fn answer_to(pair: Pair, answers: Answers) -> Answer {
  if pair.is_in_doubt() { answers.get(pair.theirs.id) else Answer {} } else { Answer {} }
}

// Whether the person also has to say if it's the same claim.
pub fn Answer.restates(self, pair: Pair) -> Bool {
  @kept is some(:mine | :theirs) and not pair.shares_statement()
}

pub fn is_open(pair: Pair, answers: Answers) -> Bool {
  answer = answer_to(pair, answers)
  pair.is_in_doubt()
    and (answer.kept is none or (answer.restates(pair) and answer.is_new_claim is none))
}

// A lemma whose words have lost to its partner's.
pub data Loss { lemma: Id, winner: Lemma, is_new_claim: Bool }

// The lemmas that lose where this is what's kept.
pub fn losses(pairs: [Pair], answers: Answers, kept: Kept) -> List<Loss> {
  pairs
    .filter(pair => answer_to(pair, answers).kept == kept)
    .map(pair => loss_in(pair, answer_to(pair, answers)))
}

fn loss_in(pair: Pair, answer: Answer) -> Loss {
  is_new_claim = answer.restates(pair) and answer.is_new_claim == true
  if answer.kept == :mine {
    Loss { lemma: pair.theirs.id, winner: pair.mine, is_new_claim }
  } else {
    Loss { lemma: pair.mine.id, winner: pair.theirs, is_new_claim }
  }
}

// The two boards once the answers have acted. `partners` gives my number for one of theirs.
pub data Alignment { mine: Board, theirs: Board, partners: Map<Id, Id> }

pub spec fn is_alignment(
  aligned: Alignment,
  mine: Board,
  theirs: Board,
  pairs: [Pair],
  answers: Answers,
) -> Bool {
  is_settling(mine, aligned.mine, losses(pairs, answers, :theirs))
    and is_settling(theirs, aligned.theirs, losses(pairs, answers, :mine))
    and (every their_id, id in aligned.partners {
      any pair in pairs {
        pair.theirs.id == their_id and pair.mine.id == id and answer_to(pair, answers).kept != :both
      }
    })
    and every pair in pairs {
      answer_to(pair, answers).kept == :both or aligned.partners.has(pair.theirs.id)
    }
}

// Until a doubt is answered, its lemmas are paired and nothing is taken back, so that the rest of
// the review can be shown.
pub fn align(mine: Board, theirs: Board, pairs: [Pair], answers: Answers) -> Alignment {
  claim is_alignment(result, mine, theirs, pairs, answers)
  claim if every pair in pairs { not pair.is_in_doubt() } {
    result.mine == mine and result.theirs == theirs
  }

  paired = pairs.filter(pair => answer_to(pair, answers).kept != :both)
  Alignment {
    mine: settled(mine, losses(pairs, answers, :theirs)),
    theirs: settled(theirs, losses(pairs, answers, :mine)),
    partners: Map.of(paired, pair => (pair.theirs.id, pair.mine.id)),
  }
}

pub spec fn is_renewed(id: Id, lost: [Loss]) -> Bool {
  any loss in lost { loss.lemma == id and loss.is_new_claim }
}

// It has the winner's words if it lost, and otherwise its own.
pub spec fn has_settled_words(was: Lemma, now: Lemma, lost: [Loss]) -> Bool {
  now.id == was.id
    and now.notes == was.notes
    and if any loss in lost { loss.lemma == was.id } {
      any loss in lost {
        loss.lemma == was.id
          and now.title == loss.winner.title
          and now.statement == loss.winner.statement
      }
    } else {
      now.title == was.title and now.statement == was.statement
    }
}

// All that went by a claim that's been replaced is taken back, and nothing else is.
pub spec fn has_settled_work(was: Lemma, now: Lemma, lost: [Loss]) -> Bool {
  now.is_accepted == (was.is_accepted and not is_renewed(was.id, lost))
    and now.is_refuted == (was.is_refuted and not is_renewed(was.id, lost))
    and now.arguments.size == was.arguments.size
    and every at, before in was.arguments {
      if any loss in lost {
        loss.is_new_claim and before.was_checked_against(loss.lemma, was.id)
      } {
        now.arguments[at] == Argument { ..before, stage: :written }
      } else {
        now.arguments[at] == before
      }
    }
}

pub spec fn is_settling(first: Board, second: Board, lost: [Loss]) -> Bool {
  second.lemmas.size == first.lemmas.size
    and second.main == first.main
    and (every at, was in first.lemmas { has_settled_words(was, second.lemmas[at], lost) })
    and every at, was in first.lemmas { has_settled_work(was, second.lemmas[at], lost) }
}

fn settled(first: Board, lost: [Loss]) -> Board {
  claim is_settling(first, result, lost)
  claim if lost.is_empty() { result == first }

  var board = first
  for done, loss in lost {
    invariant is_settling(first, board, lost[..done])

    rewording = Rewording {
      lemma: loss.lemma,
      title: loss.winner.title,
      statement: loss.winner.statement,
    }

    rewording.save_to(edit board, loss.is_new_claim)
  }

  board
}
