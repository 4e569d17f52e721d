// Finds lemmas by what's typed, for a form to offer.
import unicode
import ./rules/boards { Board }
import ./rules/lemmas { Id }
import ./wording

// Those but `owner` whose label and name contain the query. They're in order of number, so that
// "L1" offers L1 before L10.
pub fn others_matching(board: Board, owner: Id, query: Str) -> List<Id> {
  wanted = unicode.lower(query)
  var found = List<Id>()
  for lemma in board.lemmas {
    name = unicode.lower(wording.full_name(lemma.id, lemma.title))
    if lemma.id != owner and name.contains(wanted) { found.push(lemma.id) }
  }

  found.sorted()
}
