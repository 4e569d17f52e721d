// While a form or a question is open, another tab may change what it's about.
import ./boards { Board }
import ./lemmas { Argument, Id, Lemma }

// Lemmas as they were when the form opened, or when they were picked in it.
pub type Seen = Map<Id, Lemma>

pub fn seen_on(board: Board) -> Seen { Map.of(board.lemmas, lemma => (lemma.id, lemma)) }

// What the person saw, and has to be as it was for their answer to count.
pub type Premise =
  | subject(seen: Seen, id: Id, assumes: List<Id>)  // All of a lemma, and what these others say.
  | cards(List<Lemma>)                              // All of each of these lemmas.
  | argument(Id, Argument)                          // One argument, whatever else its lemma has.
  | board(Board)                                    // Everything.

pub type Clash = deleted(Id) | renamed(Id, Text) | changed(Id) | another_board

// How the board differs from what was seen.
pub fn Premise.clashes(self, board: Board) -> List<Clash> {
  claim if self is :subject(seen, id, assumes) {
    result.has(:deleted(id)) == not board.has(id)
      and result.is_empty() == is_as_seen(seen, board, id, assumes)
  }

  claim if self is :cards(cards) {
    result.is_empty() == every card in cards { board.lemmas.has(card) }
  }

  match self {
    :subject(seen, id, assumes) => subject_clashes(seen, board, id, assumes)
    :cards(cards) => cards.filter_map(card => card_clash(card, board))
    :argument(id, argument) if board.get(id)?.arguments.has(argument) != true => [:changed(id)]
    :board(seen) if board != seen => [:another_board]
    :argument(_, _) | :board(_) => []
  }
}

spec fn is_as_seen(seen: Seen, board: Board, subject: Id, assumes: [Id]) -> Bool {
  board.has(subject) and every now in board.lemmas {
    (now.id != subject or seen.get(now.id) == now)
      and (not assumes.has(now.id)
        or (seen.get(now.id) is some(was)
          and was.title == now.title
          and was.statement == now.statement))
  }
}

// An assumption that has gone is no clash, since saving puts a conjecture in its place.
fn subject_clashes(seen: Seen, board: Board, subject: Id, assumes: [Id]) -> List<Clash> {
  claim result.has(:deleted(subject)) == not board.has(subject)
  claim result.is_empty() == is_as_seen(seen, board, subject, assumes)

  if board.get(subject) is none { return [:deleted(subject)] }
  var found = List<Clash>()
  for now in board.lemmas {
    if now.id != subject and not assumes.has(now.id) { continue }
    was: read Lemma? = seen.get(now.id)
    if was?.title != now.title {
      found.push(:renamed(now.id, now.title))
    } else if was?.statement != now.statement or (now.id == subject and was != now) {
      found.push(:changed(now.id))
    }
  }

  found
}

fn card_clash(seen: Lemma, board: Board) -> Clash? {
  now = board.get(seen.id) else return :deleted(seen.id)
  if now == seen { none } else { :changed(seen.id) }
}
