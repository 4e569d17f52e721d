// Gives each lemma a row of the map, above all that it assumes wherever that can be done.
import graph
import ../rules/lemmas { Argument, Id }
import ../rules/surveys { Survey }
import ./scopes { Scope }

// One assumption of one argument, which is given by its position among the user's arguments.
pub data Link { user: Id, argument: Size, assumed: Id }

// The top row is 0.
pub fn assign(survey: Survey, scope: Scope) -> Map<Id, Int> {
  below = without_circles(survey, scope)
  var rows = Map.of(scope.keys(), id => (id, 0))
  var has_moved = true
  while has_moved {
    has_moved = false
    for upper, lowers in below {
      for lower in lowers {
        if rows[lower] > rows[upper] { continue }
        rows[lower] = rows[upper] + 1
        has_moved = true
      }
    }
  }

  // A side result comes down from the top row, to be near what it assumes.
  for id, lowers in below {
    if rows[id] > 0 or id == survey.board.main { continue }
    rows[id] = (lowers.map(lower => rows[lower]).min() else continue) - 1
  }

  rows
}

// The links of the best routes come first, and those of flawed arguments last.
pub fn links(survey: Survey, scope: Scope) -> List<Link> {
  var found = List<(Int, Link)>()
  for lemma in survey.board.lemmas.sorted_by(it => it.id) {
    drawn = scope.get(lemma.id) else continue
    for at in drawn {
      argument = lemma.arguments[at]
      rank = weakness(survey, lemma.id, argument)
      for assumed in argument.assumes {
        found.push((rank, Link { user: lemma.id, argument: at, assumed }))
      }
    }
  }

  found.sorted_by(((rank, _)) => rank).map(((_, link)) => link)
}

fn weakness(survey: Survey, id: Id, argument: Argument) -> Int {
  if survey.plan.basis(id) == :argument(argument) { return 0 }
  if survey.flaws.of(id, argument) is none { 1 } else { 2 }
}

// What goes below each lemma. A link that would close a circle is turned upside down.
fn without_circles(survey: Survey, scope: Scope) -> Map<Id, List<Id>> {
  var below = Map.of(scope.keys(), id => (id, List<Id>()))
  for link in links(survey, scope) {
    if link.user == link.assumed { continue }
    if graph.reachable([link.assumed], id => below[id]).has(link.user) {
      below[link.assumed].push(link.user)
    } else {
      below[link.user].push(link.assumed)
    }
  }

  below
}
