// The whole document: every lemma in the order of its card, and which is the main theorem.
import json { Json }
import ./lemmas { Id, Lane, Lemma, are_taken_back, is_combined, is_reopened }

pub type Board {
  pub readonly lemmas: List<Lemma>,
  pub readonly main: Id? = none,
  pub readonly next_id: Id,
}
  // allow(slow-guard): Lemmas are written by hand, so a board has a few hundred at most.
  claim has_unique_ids(@lemmas), "has two lemmas with the same number"
  claim every lemma in @lemmas { lemma.id < @next_id }
  // allow(slow-guard): The same goes for their assumptions.
  claim every lemma in @lemmas { can_be_on(@lemmas, lemma) }, "assumes a lemma that isn't there"
  claim if @main is some(id) { has_id(@lemmas, id) }, "has a main theorem that isn't there"

pub Board is Json

pub spec fn has_unique_ids(all: [Lemma]) -> Bool {
  every i in 0..all.size {
    every j in 0..all.size { i == j or all[i].id != all[j].id }
  }
}

fn has_id(all: [Lemma], id: Id) -> Bool { all.any(lemma => lemma.id == id) }

fn can_be_on(all: [Lemma], lemma: Lemma) -> Bool {
  lemma.arguments.all(argument => argument.assumes.all(id => has_id(all, id)))
}

pub fn Board.new() -> Board { Board { lemmas: [], next_id: 1 } }

pub spec fn Board.has(self, id: Id) -> Bool { has_id(@lemmas, id) }

pub fn Board.get(self, id: Id) -> read Lemma? { @lemmas.first_where(lemma => lemma.id == id) }

pub fn Board.by_number(self) -> List<Lemma> { @lemmas.sorted_by(lemma => lemma.id) }

// The other lemmas that have an argument which assumes this one.
pub fn Board.users_of(self, id: Id) -> List<Lemma> {
  @lemmas.filter(lemma => lemma.id != id and lemma.assumes(id))
}

// A new lemma is a conjecture. The first on a board is its main theorem.
pub fn Board.add(edit self, title: Str, statement: Str = "", notes: Str = "") -> Id {
  claim @lemmas == old @lemmas + [Lemma { id: result, title, statement, notes }]
  claim result == old @next_id and @next_id == result + 1
  claim @main == if (old @lemmas).is_empty() { some(result) } else { old @main }

  id = @next_id
  if @lemmas.is_empty() { @main = id }
  @lemmas.push(Lemma { id, title, statement, notes })
  @next_id += 1
  id
}

// Gives a lemma from another board the next number. Its arguments are in that board's numbers, so
// they're left behind.
pub fn Board.adopt(edit self, lemma: Lemma) -> Id {
  claim @lemmas == old @lemmas + [Lemma { ..lemma, id: result, arguments: [] }]
  claim result == old @next_id and @next_id == result + 1 and @main == old @main

  id = @next_id
  @lemmas.push(Lemma { ..lemma, id, arguments: [] })
  @next_id += 1
  id
}

// Replaces the lemma that has this one's id. Returns false if it, or one that it assumes, has gone.
pub fn Board.put(edit self, lemma: Lemma) -> Bool {
  claim result == (has_id(old @lemmas, lemma.id) and can_be_on(old @lemmas, lemma))
  claim if not result { identical(self, old self) }
  claim @lemmas.size == (old @lemmas).size and @main == old @main and @next_id == old @next_id
  claim every at, before in old @lemmas {
    @lemmas[at] == if result and before.id == lemma.id { lemma } else { before }
  }

  at = @lemmas.find_where(other => other.id == lemma.id) else return false
  if not can_be_on(@lemmas, lemma) { return false }
  @lemmas[at] = lemma
  true
}

pub fn Board.change(edit self, id: Id, make_change: fn(edit Lemma)) -> ignorable Bool {
  var lemma = copy (@get(id) else return false)
  make_change(edit lemma)
  @put(lemma)
}

// A lemma that another assumes can't be deleted. Dropping it from that argument would close a gap
// that nobody has proved.
pub fn Board.delete(edit self, id: Id) -> ignorable Bool {
  spec is_used = any lemma in old @lemmas { lemma.id != id and lemma.assumes(id) }
  claim result == (has_id(old @lemmas, id) and not is_used)
  claim if result { not has_id(@lemmas, id) } else { identical(self, old self) }
  claim every lemma in old @lemmas { lemma.id == id or @lemmas.has(lemma) }
  claim every lemma in @lemmas { (old @lemmas).has(lemma) }
  claim @main == if result and old @main == id { none } else { old @main }

  at = @lemmas.find_where(lemma => lemma.id == id) else return false
  if @lemmas.any(lemma => lemma.id != id and lemma.assumes(id)) { return false }
  _ = @lemmas.remove(at)
  if @main == id { @main = none }
  true
}

// The second board has the first's cards in their order, but for the one at `place`.
pub spec fn is_combination(first: Board, second: Board, place: Int, kept: Id) -> Bool {
  0 <= place < first.lemmas.size
    and first.lemmas[place].id != kept
    and second.lemmas.size == first.lemmas.size - 1
    and every at, was in first.lemmas.without(place) {
      is_combined(was, second.lemmas[at], first.lemmas[place], kept)
    }
}

// Makes one card of two that are the same claim. Returns false unless they're two of this board's.
pub fn Board.combine(edit self, duplicate: Id, kept: Id) -> ignorable Bool {
  claim result == (duplicate != kept and (old self).has(duplicate) and (old self).has(kept))
  claim if not result { identical(self, old self) }
  claim every place, was in old @lemmas {
    if result and was.id == duplicate { is_combination(old self, self, place, kept) }
  }

  claim if result {
    every lemma in @lemmas { lemma.id != duplicate and not lemma.assumes(duplicate) }
  }

  claim @main == if result and old @main == duplicate { some(kept) } else { old @main }
  claim @next_id == old @next_id

  at = @lemmas.find_where(lemma => lemma.id == duplicate) else return false
  if kept == duplicate or not has_id(@lemmas, kept) { return false }
  gone = @lemmas.remove(at)
  spec rest = @lemmas
  prove every lemma in old @lemmas { lemma.id == duplicate or has_id(rest, lemma.id) }
  prove can_be_on(old @lemmas, gone) and every lemma in rest { can_be_on(old @lemmas, lemma) }
  for edit lemma in @lemmas { lemma.combine(gone, kept) }
  prove every place, lemma in rest { @lemmas[place].id == lemma.id }
  prove every lemma in old @lemmas { lemma.id == duplicate or has_id(@lemmas, lemma.id) }
  prove every lemma in @lemmas {
    every argument in lemma.arguments {
      every id in argument.assumes { id != duplicate and has_id(old @lemmas, id) }
    }
  }

  if @main == duplicate { @main = kept }
  true
}

pub spec fn is_reopening(first: Board, second: Board, id: Id) -> Bool {
  second.lemmas.size == first.lemmas.size
    and every at, was in first.lemmas { is_reopened(was, second.lemmas[at], id) }
}

// Takes back all that was vouched for while a lemma made another claim.
pub fn Board.reopen(edit self, id: Id) {
  claim is_reopening(old self, self, id) and @main == old @main
  claim every at, was in old @lemmas { @lemmas[at].words() == was.words() }

  for edit lemma in @lemmas { lemma.reopen(id) }
}

pub fn Board.set_main(edit self, id: Id) {
  if has_id(@lemmas, id) { @main = id }
}

// Puts a card just before another, or last.
pub fn Board.reorder(edit self, id: Id, before: Id?) {
  claim is_permutation(@lemmas, old @lemmas)
  claim @main == old @main and @next_id == old @next_id

  from = @lemmas.find_where(lemma => lemma.id == id) else return
  moved = @lemmas.remove(from)
  to = @lemmas.find_where(lemma => lemma.id == before) else @lemmas.size
  @lemmas.insert(to, moved)
}

// Drops a card in a lane, as far as that needs no argument to advance.
pub fn Board.move_card(edit self, id: Id, lane: Lane, before: Id?) {
  claim every lemma in old @lemmas { lemma.id == id or @lemmas.has(lemma) }
  claim every was in old @lemmas {
    was.id != id or any now in @lemmas {
      now.id == id and are_taken_back(was.arguments, now.arguments, lane)
    }
  }

  claim if lane == :refuted { is_refutation(old self, self, id) }
  claim @main == old @main

  @change(id, lemma => lemma.move_to(lane))
  @reorder(id, before)
}

// The second board is the first with one lemma refuted, and its cards in any order.
pub spec fn is_refutation(first: Board, second: Board, refuted: Id) -> Bool {
  (every was in first.lemmas { second.lemmas.has(after_refuting(was, refuted)) })
    and every now in second.lemmas {
      any was in first.lemmas { now == after_refuting(was, refuted) }
    }
}

pub spec fn after_refuting(lemma: Lemma, refuted: Id) -> Lemma {
  Lemma { ..lemma, is_refuted: lemma.is_refuted or lemma.id == refuted }
}

pub fn Board.with_refuted(self, id: Id, is_refuted: Bool) -> Board {
  claim if is_refuted { is_refutation(self, result, id) }
  claim result.lemmas
    == @lemmas.map(it => if it.id == id { Lemma { ..it, is_refuted } } else { it })

  var changed = self
  changed.change(id, lemma => lemma.is_refuted = is_refuted)
  changed
}
