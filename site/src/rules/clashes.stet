// A form knows lemmas by number, and while it's open another tab may change what a number means.
import ./boards { Board }
import ./lemmas { Id, Lemma }

// Lemmas as they were when the form opened, or when they were picked in it.
pub type Seen = Map<Id, Lemma>

pub type Clash = deleted(Id) | renamed(Id, Text) | changed(Id)

pub fn seen_on(board: Board) -> Seen { Map.of(board.lemmas, lemma => (lemma.id, lemma)) }

// What the person has to be told before a form for `subject` is saved. An assumption that has gone
// is no clash, since saving puts a conjecture in its place.
pub fn find(seen: Seen, board: Board, subject: Id, assumes: [Id] = []) -> List<Clash> {
  claim result.has(:deleted(subject)) == not board.has(subject)
  claim result.is_empty()
    == (board.has(subject) and every now in board.lemmas {
      (now.id != subject or seen.get(now.id) == now)
        and (not assumes.has(now.id)
          or (seen.get(now.id) is some(was)
            and was.title == now.title
            and was.statement == now.statement))
    })

  if board.get(subject) is none { return [:deleted(subject)] }
  var found = List<Clash>()
  for now in board.lemmas {
    if now.id != subject and not assumes.has(now.id) { continue }
    was: read Lemma? = seen.get(now.id)
    if was?.title != now.title {
      found.push(:renamed(now.id, now.title))
    } else if was?.statement != now.statement or (now.id == subject and was != now) {
      found.push(:changed(now.id))
    }
  }

  found
}
