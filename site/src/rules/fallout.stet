// Compares the board with and without a refutation, to say what falls and what survives.
import graph
import ./boards { Board }
import ./flaws { Flaws }
import ./lemmas { Id }
import ./routes { Basis, Plan, Step, is_on_board, is_strongest }
import ./standings { Shift, Standing, Standings, assess }

pub data Survival { key id: Id, standing: Standing, basis: Basis }
pub data Fallout { cause: Id, fallen: List<Shift> = [], survivors: List<Survival> = [] }

// On this board the survivor has the standing that's said, and its own basis earns it.
pub spec fn holds_up(survivor: Survival, damaged: Board, now: Standings) -> Bool {
  step = Step { id: survivor.id, basis: survivor.basis }
  survivor.standing == now.of(survivor.id)
    and survivor.standing is not :unproved | :refuted
    and is_on_board(step, damaged.lemmas)
    and is_strongest(step, now)
}

// The answer is the same whether or not `cause` has been refuted yet.
pub fn Fallout.new(board: Board, cause: Id) -> Fallout {
  claim if board.with_refuted(cause, true) returns after and assess(after) returns left {
    every survivor in result.survivors { holds_up(survivor, after, left) }
  }

  (intact, damaged) = (board.with_refuted(cause, false), board.with_refuted(cause, true))
  (was, now) = (assess(intact), assess(damaged))
  plan = Plan(damaged, now, Flaws(damaged))
  var found = Fallout { cause }
  for id in dependents(intact, cause) {
    invariant every survivor in found.survivors { holds_up(survivor, damaged, now) }

    (from, to) = (was.of(id), now.of(id))
    if from != to {
      found.fallen.push(Shift { id, from, to })
    } else if to != :unproved {
      found.survivors.push(Survival { id, standing: to, basis: plan.basis(id) })
    }
  }

  found
}

// The lemmas that have some chain of arguments down to this one, nearest first.
fn dependents(board: Board, cause: Id) -> List<Id> {
  claim every id in result {
    id != cause and any lemma in board.lemmas { lemma.id == id and not lemma.is_refuted }
  }

  unrefuted =
    board.lemmas.filter(lemma => not lemma.is_refuted).map(lemma => (lemma.id, lemma.assumptions()))
  reached = graph.reachable([cause], id => users_among(unrefuted, id))

  prove every entry in unrefuted {
    any lemma in board.lemmas { lemma.id == entry.0 and not lemma.is_refuted }
  }

  reached.keys().filter(id => id != cause)
}

fn users_among(assumptions: [(Id, List<Id>)], id: Id) -> List<Id> {
  claim every user in result {
    any entry in assumptions { entry.0 == user }
  }

  assumptions.filter(((_, assumed)) => assumed.has(id)).map(((user, _)) => user)
}

pub fn Fallout.fells(self, id: Id) -> Bool { @fallen.any(fall => fall.id == id) }

pub fn Fallout.spares(self, id: Id) -> Bool { @survivors.any(survivor => survivor.id == id) }
