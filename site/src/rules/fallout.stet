// Compares the board with and without a refutation, to say what falls and what survives.
import graph
import ./boards { Board }
import ./flaws { Flaws }
import ./lemmas { Id }
import ./routes { Basis, Plan }
import ./standings { Standing, assess }

pub data Fall { key id: Id, from: Standing, to: Standing }
pub data Survival { key id: Id, standing: Standing, basis: Basis }
pub data Fallout { cause: Id, fallen: List<Fall> = [], survivors: List<Survival> = [] }

// The answer is the same whether or not `cause` has been refuted yet.
pub fn Fallout.new(board: Board, cause: Id) -> Fallout {
  (intact, damaged) = (board.with_refuted(cause, false), board.with_refuted(cause, true))
  (was, now) = (assess(intact), assess(damaged))
  plan = Plan(damaged, now, Flaws(damaged))
  var found = Fallout { cause }
  for id in dependents(intact, cause) {
    (from, to) = (was.of(id), now.of(id))
    if from != to {
      found.fallen.push(Fall { id, from, to })
    } else if to != :unproved {
      found.survivors.push(Survival { id, standing: to, basis: plan.basis(id) })
    }
  }

  found
}

// The lemmas that have some chain of arguments down to this one, nearest first.
fn dependents(board: Board, cause: Id) -> List<Id> {
  unrefuted =
    board.lemmas.filter(lemma => not lemma.is_refuted).map(lemma => (lemma.id, lemma.assumptions()))
  reached = graph.reachable(
    [cause],
    id => unrefuted.filter(((_, assumed)) => assumed.has(id)).map(((user, _)) => user),
  )
  reached.keys().filter(id => id != cause)
}

pub fn Fallout.fells(self, id: Id) -> Bool { @fallen.any(fall => fall.id == id) }

pub fn Fallout.spares(self, id: Id) -> Bool { @survivors.any(survivor => survivor.id == id) }
