// Settles the pairs that are in doubt, so that partners have the same words on both boards.
import ./boards { Board }
import ./lemmas { Id, Lemma }
import ./pairings { Pair }
import ./rewordings { Rewording }

pub table Kept | label: Str {
  mine         | "My words"
  theirs       | "Their words"
  both         | "Keep both"
}

// A part that hasn't been answered is none.
pub data Answer { kept: Kept? = none, is_new_claim: Bool? = none }

// By the number of their lemma.
pub type Answers = Map<Id, Answer>

// A pair that isn't in doubt has no answer.
pub fn answer_to(pair: Pair, answers: Answers) -> Answer {
  if pair.is_in_doubt() { answers.get(pair.theirs.id) else Answer {} } else { Answer {} }
}

// Whether the person also has to say if it's the same claim.
pub fn Answer.restates(self, pair: Pair) -> Bool {
  @kept is some(:mine | :theirs) and not pair.shares_statement()
}

pub fn is_open(pair: Pair, answers: Answers) -> Bool {
  answer = answer_to(pair, answers)
  pair.is_in_doubt()
    and (answer.kept is none or (answer.restates(pair) and answer.is_new_claim is none))
}

// The two boards once the answers have acted. `partners` gives my number for one of theirs.
pub data Alignment { mine: Board, theirs: Board, partners: Map<Id, Id> }

// Until a doubt is answered, its lemmas are paired and nothing is taken back, so that the rest of
// the review can be shown.
pub fn align(take mine: Board, take theirs: Board, pairs: [Pair], answers: Answers) -> Alignment {
  var partners = Map<Id, Id>()
  for pair in pairs {
    answer = answer_to(pair, answers)
    is_new_claim = answer.restates(pair) and answer.is_new_claim == true
    match answer.kept {
      some(:both) => continue
      some(:mine) => reworded(pair.theirs.id, pair.mine).save_to(edit theirs, is_new_claim)
      some(:theirs) => reworded(pair.mine.id, pair.theirs).save_to(edit mine, is_new_claim)
      none => {}
    }

    partners[pair.theirs.id] = pair.mine.id
  }

  Alignment { mine, theirs, partners }
}

fn reworded(loser: Id, winner: Lemma) -> Rewording {
  Rewording { lemma: loser, title: winner.title, statement: winner.statement }
}
