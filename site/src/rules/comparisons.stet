// What their board has that mine doesn't. All that's theirs is still in their numbers.
import ./doubts { Alignment }
import ./lemmas { Argument, Id, Lemma }
import ./pairings { find_partner, is_same_text }

// A mark has their side of it, and `at` is the place of my argument.
pub type Part =
  | notes(mine: Text, theirs: Text)
  | acceptance(Bool)
  | refutation(Bool)
  | argument(at: Size, mine: Argument, theirs: Argument)

// `lemma` is my number for the pair.
pub data Difference { lemma: Id, part: Part }

pub fn Difference.is_progress(self) -> Bool {
  match @part {
    :argument(_, mine, theirs) => theirs.stage.rank > mine.stage.rank
    :refutation(is_refuted) => is_refuted
    :notes(_, _) | :acceptance(_) => false
  }
}

// An argument that has no partner, and its place on their lemma.
pub data NewArgument { owner: Id, at: Size, argument: Argument }

// The new lemmas are in order of number, and their arguments are among the new arguments.
pub data Comparison {
  aligned: Alignment,
  differences: List<Difference> = [],
  new_lemmas: List<Lemma> = [],
  new_arguments: List<NewArgument> = [],
}

pub fn Comparison.is_empty(self) -> Bool {
  @differences.is_empty() and @new_lemmas.is_empty() and @new_arguments.is_empty()
}

pub fn compare(aligned: Alignment) -> Comparison {
  var found = Comparison { aligned }
  for their in aligned.theirs.by_number() {
    if aligned.partners.get(their.id) is some(id) {
      my = aligned.mine.get(id) else panic("a partner is on my board")
      found.differences.append(parts(my, their, aligned.partners)
        .map(part => Difference { lemma: id, part }))
      found.new_arguments.append(unpaired(my.arguments, their))
    } else {
      found.new_lemmas.push(their)
      found.new_arguments.append(unpaired([], their))
    }
  }

  found.differences.sort_by(difference => difference.lemma)
  found
}

fn parts(my: Lemma, their: Lemma, partners: Map<Id, Id>) -> List<Part> {
  var found = List<Part>()
  if not is_same_text(my.notes, their.notes) { found.push(:notes(my.notes, their.notes)) }
  if my.is_accepted != their.is_accepted { found.push(:acceptance(their.is_accepted)) }
  if my.is_refuted != their.is_refuted { found.push(:refutation(their.is_refuted)) }
  for at, argument in their.arguments {
    place = find_partner(my.arguments, their.arguments, at) else continue
    if not is_same_argument(my.arguments[place], argument, partners) {
      found.push(:argument(place, my.arguments[place], argument))
    }
  }

  found
}

fn is_same_argument(mine: Argument, theirs: Argument, partners: Map<Id, Id>) -> Bool {
  assumes = renumbered(theirs, partners)?.assumes else return false
  mine.stage == theirs.stage
    and is_same_text(mine.notes, theirs.notes)
    and Set.of(mine.assumes) == Set.of(assumes)
}

fn unpaired(mine: [Argument], their: Lemma) -> List<NewArgument> {
  var found = List<NewArgument>()
  for at, argument in their.arguments {
    if find_partner(mine, their.arguments, at) is none {
      found.push(NewArgument { owner: their.id, at, argument })
    }
  }

  found
}

// Their argument in my numbers. It's none if I have no number for one of its assumptions, since
// dropping that would make it look stronger than it is.
pub fn renumbered(argument: Argument, numbers: Map<Id, Id>) -> Argument? {
  if not argument.assumes.all(id => numbers.has(id)) { return none }
  Argument { ..argument, assumes: argument.assumes.map(id => numbers[id]) }
}
