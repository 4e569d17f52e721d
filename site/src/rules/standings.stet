// Works out the strongest standing that each lemma has earned. An argument is as strong as the
// weakest of its own stage and its assumptions, and a lemma is as strong as its best argument.
import ./boards { Board, has_unique_ids }
import ./lemmas { Argument, Id, Lemma, Stage }

// The four that can be earned have the ranks of the stages that earn them.
pub table Standing | rank: Int | label: Str {
  refuted          | -2        | "Refuted"
  unproved         | -1        | "Unproved"
  hopeful          | 0         | "Rests on hope"
  sketched         | 1         | "Proof sketched"
  written          | 2         | "Proof written"
  established      | 3         | "Established"
  given            | 4         | "Given"
}

pub fn Standing.is_settled(self) -> Bool { self is :established | :given }

// A lemma whose standing differs between two boards.
pub data Shift { key id: Id, from: Standing, to: Standing }

table earned_at(bar: Stage) -> Standing {
  :conjectured => :hopeful
  :sketched    => :sketched
  :written     => :written
  :checked     => :established
}

// `turn` counts the lemmas that got their standings earlier. A lemma only ever leans on those,
// which is why a circle can't hold itself up.
type Award { standing: Standing, turn: Size }

pub type Standings { awards: Map<Id, Award> }

pub fn Standings.of(self, id: Id) -> Standing { @awards.get(id)?.standing else :unproved }

pub fn Standings.turn(self, id: Id) -> Size { @awards.get(id)?.turn else 0 }

// Whether the argument, and all that it assumes, has got as far as `bar`.
pub fn Standings.carries(self, argument: Argument, bar: Stage) -> Bool {
  argument.counts()
    and argument.stage.rank >= bar.rank
    and argument.assumes.all(id => @of(id).rank >= bar.rank)
}

// A bare conjecture needs no argument to be hoped for.
pub fn is_hoped(lemma: Lemma, bar: Stage) -> Bool {
  bar == :conjectured and not lemma.arguments.any(argument => argument.counts())
}

pub fn Standings.reaches(self, lemma: Lemma, bar: Stage) -> Bool {
  is_hoped(lemma, bar) or lemma.arguments.any(argument => @carries(argument, bar))
}

// Only a person makes a lemma refuted or given.
pub spec fn follows_marks(lemma: Lemma, found: Standings) -> Bool {
  (found.of(lemma.id) == :refuted) == lemma.is_refuted
    and (found.of(lemma.id) == :given) == lemma.is_given()
}

// If the lemma stands at this bar, it got there on lemmas that had got there before it.
pub spec fn is_earned(lemma: Lemma, bar: Stage, found: Standings) -> Bool {
  found.of(lemma.id).rank != bar.rank or is_hoped(lemma, bar) or any argument in lemma.arguments {
    found.carries(argument, bar)
      and every id in argument.assumes { found.turn(id) < found.turn(lemma.id) }
  }
}

// If any argument would take the lemma to this bar, it stands at least that high.
pub spec fn is_not_underrated(lemma: Lemma, bar: Stage, found: Standings) -> Bool {
  lemma.is_refuted or not found.reaches(lemma, bar) or found.of(lemma.id).rank >= bar.rank
}

pub spec fn is_right(lemma: Lemma, found: Standings) -> Bool {
  follows_marks(lemma, found) and every bar: Stage {
    is_earned(lemma, bar, found) and is_not_underrated(lemma, bar, found)
  }
}

pub spec fn are_right(all: [Lemma], found: Standings) -> Bool {
  every lemma in all { is_right(lemma, found) }
}

// What's true while the standing for `bar` is being handed out, after all the stronger ones.
spec fn are_right_above(all: [Lemma], bar: Stage, found: Standings) -> Bool {
  (every _, award in found.awards { award.turn < found.awards.size })
    and (every _, award in found.awards {
      award.standing == :refuted or award.standing.rank >= bar.rank
    })
    and (every lemma in all { follows_marks(lemma, found) })
    and (every lemma in all {
      every other: Stage { is_earned(lemma, other, found) }
    })
    and (every lemma in all {
      every other: Stage {
        other.rank <= bar.rank or is_not_underrated(lemma, other, found)
      }
    })
}

pub fn assess(board: Board) -> Standings {
  claim are_right(board.lemmas, result)

  var found = from_marks(board.lemmas)
  found.spread(board.lemmas, :checked)
  found.spread(board.lemmas, :written)
  found.spread(board.lemmas, :sketched)
  found.spread(board.lemmas, :conjectured)
  found
}

fn from_marks(all: [Lemma]) -> Standings {
  proved require has_unique_ids(all)
  claim are_right_above(all, :checked, result)

  var found = Standings { awards: Map() }
  for at, lemma in all {
    invariant every _, award in found.awards {
      award.turn < found.awards.size and award.standing is :refuted | :given
    }

    invariant every left in at..all.size { not found.awards.has(all[left].id) }

    if lemma.is_refuted { found.award(lemma.id, :refuted) }
    if lemma.is_given() { found.award(lemma.id, :given) }
  }

  found
}

// Gives the standing for `bar` to each lemma that reaches it, until no more do.
fn Standings.spread(edit self, all: [Lemma], bar: Stage) {
  proved require has_unique_ids(all) and are_right_above(all, bar, self)
  claim are_right_above(all, bar, self)
  claim every lemma in all { is_not_underrated(lemma, bar, self) }

  while all.first_where(lemma => not @awards.has(lemma.id) and @reaches(lemma, bar)) is some(next) {
    invariant are_right_above(all, bar, self)

    @award(next.id, earned_at(bar))
  }
}

fn Standings.award(edit self, id: Id, standing: Standing) {
  @awards[id] = Award { standing, turn: @awards.size }
}

// The standing that this argument alone would earn.
pub fn Standings.through(self, argument: Argument) -> Standing {
  claim result is not :refuted | :given
  claim every bar: Stage {
    (result.rank >= bar.rank)
      == (argument.stage != :conjectured
        and argument.stage.rank >= bar.rank
        and every id in argument.assumes { @of(id).rank >= bar.rank })
  }

  earned_at(Stage.all.last_where(bar => @carries(argument, bar)) else return :unproved)
}
