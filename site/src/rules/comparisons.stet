// What their board has that mine doesn't. All that's theirs is still in their numbers.
import ./doubts { Alignment }
import ./lemmas { Argument, Id, Lemma }
import ./pairings { find_partner }
import ./texts { is_same_text }

// A mark has their side of it, and `at` is the place of my argument.
pub type Part =
  | notes(mine: Text, theirs: Text)
  | acceptance(Bool)
  | refutation(Bool)
  | argument(at: Size, mine: Argument, theirs: Argument)

// `lemma` is my number for the pair.
pub data Difference { lemma: Id, part: Part }

pub fn Difference.is_progress(self) -> Bool {
  match @part {
    :argument(_, mine, theirs) => theirs.stage.rank > mine.stage.rank
    :refutation(is_refuted) => is_refuted
    :notes(_, _) | :acceptance(_) => false
  }
}

// An argument that has no partner, and its place on their lemma.
pub data NewArgument { owner: Id, at: Size, argument: Argument }

// The new lemmas are in order of number, and their arguments are among the new arguments.
pub data Comparison {
  aligned: Alignment,
  differences: List<Difference> = [],
  new_lemmas: List<Lemma> = [],
  new_arguments: List<NewArgument> = [],
}

pub fn Comparison.is_empty(self) -> Bool {
  @differences.is_empty() and @new_lemmas.is_empty() and @new_arguments.is_empty()
}

// Each argument that's offered is on their board, for the lemma that it's offered for.
pub spec fn makes_nothing_up(found: Comparison) -> Bool {
  (every difference in found.differences { is_from_partner(difference, found.aligned) })
    and (every extra in found.new_arguments {
      any their in found.aligned.theirs.lemmas {
        their.id == extra.owner and their.arguments.has(extra.argument)
      }
    })
    and every lemma in found.new_lemmas {
      found.aligned.theirs.lemmas.has(lemma) and not found.aligned.partners.has(lemma.id)
    }
}

pub spec fn is_from_partner(difference: Difference, aligned: Alignment) -> Bool {
  :argument(_, _, argument) = difference.part else return true
  any their in aligned.theirs.lemmas {
    aligned.partners.get(their.id) == difference.lemma and their.arguments.has(argument)
  }
}

pub spec fn is_one_board(aligned: Alignment) -> Bool {
  aligned.mine == aligned.theirs
    and every lemma in aligned.mine.lemmas { aligned.partners.get(lemma.id) == lemma.id }
}

pub fn compare(aligned: Alignment) -> Comparison {
  claim identical(result.aligned, aligned) and makes_nothing_up(result)
  claim if is_one_board(aligned) { result.is_empty() }

  var found = Comparison { aligned }
  for their in aligned.theirs.by_number() {
    invariant identical(found.aligned, aligned) and makes_nothing_up(found)
    invariant if is_one_board(aligned) { found.is_empty() }

    if aligned.partners.get(their.id) is some(id) {
      my = aligned.mine.get(id) else panic("a partner is on my board")
      found.differences.append(parts(my, their, aligned.partners)
        .map(part => Difference { lemma: id, part }))
      found.new_arguments.append(unpaired(my.arguments, their))
    } else {
      found.new_lemmas.push(their)
      found.new_arguments.append(unpaired([], their))
    }
  }

  found.differences.sort_by(difference => difference.lemma)
  found
}

fn parts(my: Lemma, their: Lemma, partners: Map<Id, Id>) -> List<Part> {
  claim if my == their
      and (every argument in my.arguments {
        every id in argument.assumes { partners.get(id) == id }
      }) {
    result.is_empty()
  }

  claim every part in result {
    if part is :argument(_, _, argument) { their.arguments.has(argument) }
  }

  var found = List<Part>()
  if not is_same_text(my.notes, their.notes) { found.push(:notes(my.notes, their.notes)) }
  if my.is_accepted != their.is_accepted { found.push(:acceptance(their.is_accepted)) }
  if my.is_refuted != their.is_refuted { found.push(:refutation(their.is_refuted)) }
  for at, argument in their.arguments {
    place = find_partner(my.arguments, their.arguments, at) else continue
    if not is_same_argument(my.arguments[place], argument, partners) {
      found.push(:argument(place, my.arguments[place], argument))
    }
  }

  found
}

fn is_same_argument(mine: Argument, theirs: Argument, partners: Map<Id, Id>) -> Bool {
  assumes = renumbered(theirs, partners)?.assumes else return false
  mine.stage == theirs.stage
    and is_same_text(mine.notes, theirs.notes)
    and Set.of(mine.assumes) == Set.of(assumes)
}

fn unpaired(mine: [Argument], their: Lemma) -> List<NewArgument> {
  claim if mine == their.arguments { result.is_empty() }
  claim every extra in result {
    extra.owner == their.id and their.arguments.has(extra.argument)
  }

  var found = List<NewArgument>()
  for at, argument in their.arguments {
    if find_partner(mine, their.arguments, at) is none {
      found.push(NewArgument { owner: their.id, at, argument })
    }
  }

  found
}

pub spec fn is_renumbering(was: Argument, now: Argument, numbers: Map<Id, Id>) -> Bool {
  now == Argument { ..was, assumes: now.assumes }
    and now.assumes.size == was.assumes.size
    and every at, id in was.assumes { numbers.get(id) == now.assumes[at] }
}

// Their argument in my numbers. It's none if I have no number for one of its assumptions, since
// dropping that would make it look stronger than it is.
pub fn renumbered(argument: Argument, numbers: Map<Id, Id>) -> Argument? {
  claim (result is none) == any id in argument.assumes { not numbers.has(id) }
  claim if result is some(moved) { is_renumbering(argument, moved, numbers) }

  if not argument.assumes.all(id => numbers.has(id)) { return none }
  Argument { ..argument, assumes: argument.assumes.map(id => numbers[id]) }
}
