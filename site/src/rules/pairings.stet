// Finds which of a colleague's lemmas and arguments are mine too. Each of us numbers our own, so
// this goes by words.
import ./boards { Board }
import ./lemmas { Argument, Lemma }
import ./texts { is_same_text }

pub data Pair { mine: Lemma, theirs: Lemma }

pub fn Pair.shares_name(self) -> Bool { is_same_text(@mine.title, @theirs.title) }

pub fn Pair.shares_statement(self) -> Bool { is_same_text(@mine.statement, @theirs.statement) }

pub fn Pair.is_in_doubt(self) -> Bool { not (@shares_name() and @shares_statement()) }

// The reasons to pair two lemmas, with the best first.
type Likeness = words | statement | name

fn are_alike(mine: Lemma, theirs: Lemma, likeness: Likeness) -> Bool {
  match likeness {
    :words =>
      is_same_text(mine.title, theirs.title) and is_same_text(mine.statement, theirs.statement)
    :statement =>
      is_same_text(mine.statement, theirs.statement) and not is_same_text(mine.statement, "")
    :name => is_same_text(mine.title, theirs.title)
  }
}

// Each pair shares a name or a statement, and no lemma has two partners.
pub spec fn is_pairing(pairs: [Pair], mine: Board, theirs: Board) -> Bool {
  (every pair in pairs {
    mine.lemmas.has(pair.mine) and theirs.lemmas.has(pair.theirs)
  })
    and (every pair in pairs {
      pair.shares_name() or (pair.shares_statement() and not is_same_text(pair.mine.statement, ""))
    })
    and every first in pairs {
      every second in pairs {
        (first.mine.id == second.mine.id) == (first.theirs.id == second.theirs.id)
      }
    }
}

// My lemma has a partner, or else all those that are like it have.
spec fn is_served(my: Lemma, theirs: Board, pairs: [Pair], likeness: Likeness) -> Bool {
  (any pair in pairs { pair.mine.id == my.id }) or every their in theirs.lemmas {
    not are_alike(my, their, likeness) or any pair in pairs { pair.theirs.id == their.id }
  }
}

// The pairs are in the order of my numbers, and include those that are in doubt.
pub fn pair_lemmas(mine: Board, theirs: Board) -> List<Pair> {
  claim is_pairing(result, mine, theirs)
  claim if mine == theirs {
    (every pair in result { pair.mine == pair.theirs }) and every my in mine.lemmas {
      any pair in result { pair.theirs.id == my.id }
    }
  }

  claim every likeness: Likeness {
    every my in mine.lemmas { is_served(my, theirs, result, likeness) }
  }

  (my_lemmas, their_lemmas) = (mine.by_number(), theirs.by_number())
  var pairs = List<Pair>()
  for round, likeness in Likeness.all {
    invariant is_pairing(pairs, mine, theirs)
    invariant if mine == theirs {
      every pair in pairs { pair.mine == pair.theirs }
    }

    invariant every tried in Likeness.all[..round] {
      every my in my_lemmas { is_served(my, theirs, pairs, tried) }
    }

    spec earlier = pairs
    for at, my in my_lemmas {
      invariant is_pairing(pairs, mine, theirs) and earlier.is_prefix_of(pairs)
      invariant if mine == theirs {
        every pair in pairs { pair.mine == pair.theirs }
      }

      invariant every done in my_lemmas[..at] { is_served(done, theirs, pairs, likeness) }

      if pairs.any(pair => pair.mine.id == my.id) { continue }
      their = their_lemmas.first_where(
        it => are_alike(my, it, likeness) and not pairs.any(pair => pair.theirs.id == it.id)
      ) else continue
      pairs.push(Pair { mine: my, theirs: their })
    }
  }

  pairs.sorted_by(pair => pair.mine.id)
}

// Where among mine is the partner of their argument at `at`. The second with a name goes with the
// second.
pub fn find_partner(mine: [Argument], theirs: [Argument], at: Size) -> Size? {
  claim if result is some(place) {
    place < mine.size and is_same_text(mine[place].title, theirs[at].title)
  }

  claim if mine == theirs { result == at }

  name = theirs[at].title
  var to_skip = theirs[..at].count(it => is_same_text(it.title, name))
  for place, argument in mine {
    invariant if mine == theirs {
      place <= at and to_skip == mine[place..at].count(it => is_same_text(it.title, name))
    }

    if not is_same_text(argument.title, name) { continue }
    if to_skip == 0 { return place }
    to_skip -= 1
  }

  none
}
