// Says why an argument leads nowhere. The standings don't rely on this, since it only explains
// them.
import graph
import ./boards { Board }
import ./lemmas { Argument, Id, Lemma }

// Each list has the assumptions that are to blame.
pub type Flaw =
  | only_an_idea
  | assumes_refuted(List<Id>)
  | circular(List<Id>)
  // It earns something, but no more without a circle. That takes standings, so Survey finds it.
  | partly_circular(List<Id>)

// `captives` has, for each lemma on a circle, the lemmas that can't be argued for without it.
pub type Flaws { refuted: Set<Id>, captives: Map<Id, Set<Id>> = Map() }

pub fn Flaws.new(board: Board) -> Flaws {
  refuted = board.lemmas.filter(lemma => lemma.is_refuted).map(lemma => lemma.id)
  var found = Flaws { refuted: Set.of(refuted) }
  argued = board.lemmas.filter(lemma => lemma.lane() is :stage(_)).map(lemma => found.pruned(lemma))
  for knot in knots(argued) {
    for lemma in knot { found.captives[lemma.id] = captives_of(lemma.id, knot) }
  }

  found
}

pub fn Flaws.of(self, id: Id, argument: Argument) -> Flaw? {
  if not argument.counts() { return :only_an_idea }
  refuted = argument.assumes.filter(assumed => @refuted.has(assumed))
  if not refuted.is_empty() { return :assumes_refuted(refuted) }
  captives = try @captives.get(id)
  circular = argument.assumes.filter(assumed => captives.has(assumed))
  if circular.is_empty() { none } else { :circular(circular) }
}

// The lemma with only its arguments that have no flaw.
pub fn Flaws.pruned(self, lemma: Lemma) -> Lemma {
  Lemma { ..lemma, arguments: lemma.arguments.filter(argument => @of(lemma.id, argument) is none) }
}

// Groups the lemmas that all lead to each other.
fn knots(all: [Lemma]) -> List<List<Lemma>> {
  by_id = Map.of(all, lemma => (lemma.id, lemma))
  edges =
    all.flat_map(lemma => lemma.assumptions().filter(id => by_id.has(id)).map(id => (lemma.id, id)))
  graph.strongly_connected_components(by_id.keys(), edges).map(ids => ids.map(id => by_id[id]))
}

// Begins with the whole knot, and frees each lemma that has an argument which avoids what's left.
fn captives_of(captor: Id, knot: [Lemma]) -> Set<Id> {
  var captives = Set.of(knot.map(lemma => lemma.id))
  loop {
    size_before = captives.size
    for lemma in knot {
      has_way_out =
        lemma.arguments.any(argument => not argument.assumes.any(id => captives.has(id)))
      if lemma.id != captor and has_way_out { _ = captives.swap_remove(lemma.id) }
    }

    if captives.size == size_before { return captives }
  }
}
