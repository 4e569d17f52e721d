// Merges generated boards, and compares the result with a slow model that has its own pairing.
import ./boards { Board }
import ./comparisons { Difference, compare }
import ./doubts { Answer, Answers, Kept, align }
import ./lemmas { Argument, Id, Lemma, Stage }
import ./merges { Merge, Picks }
import ./pairings { pair_lemmas }

// With so few words, there are many ties and doubts.
table Word | text: Str {
  blank    | ""
  first    | "A"
  padded   | " A"
  second   | "B"
}

type Place = Int where 0 <= it < 4
type Few<T> = List<T> where it.size <= 3

data Proof { name: Word, is_checked: Bool, assumes: Few<Place>, notes: Word }

// The rest of a card says what I do about it, if it's on their board.
data Card {
  name: Word,
  statement: Word,
  notes: Word,
  proofs: Few<Proof>,
  is_accepted: Bool,
  is_refuted: Bool,
  kept: Kept,
  is_new_claim: Bool,
  is_left_out: Bool,
  picked: [Bool; 6],  // For each argument, and then the notes, the acceptance and the refutation.
}

type Cards = List<Card> where it.size <= 4

// Card n is lemma n + 1, and they're dealt in reverse.
fn dealt(cards: [Card]) -> Board {
  var board = Board()
  for card in cards {
    _ = board.add(card.name.text, statement: card.statement.text, notes: card.notes.text)
  }

  for at, card in cards {
    arguments = card.proofs.map(it => Argument {
      title: it.name.text,
      stage: if it.is_checked { :checked } else { :written },
      assumes: it.assumes.map(place => place % cards.size + 1),
      notes: it.notes.text,
    })

    board.change(at + 1, it => it = Lemma {
      ..it,
      arguments,
      is_accepted: card.is_accepted,
      is_refuted: card.is_refuted,
    })

    board.reorder(at + 1, at)
  }

  board
}

fn merged(mine: Board, cards: [Card]) -> Merge {
  theirs = dealt(cards)
  var answers = Answers(), picks = Picks {}
  for at, card in cards {
    answers[at + 1] = Answer { kept: card.kept, is_new_claim: card.is_new_claim }
    picks.set_left_out(:lemma(at + 1), card.is_left_out)
    for place in 0..3 {
      picks.set_left_out(:argument(at + 1, place), not card.picked[place])
    }
  }

  found = compare(align(mine, theirs, pair_lemmas(mine, theirs), answers))
  for their_id, id in found.aligned.partners {
    for difference in found.differences.filter(it => it.lemma == id) {
      picks.set_taken(difference, cards[their_id - 1].picked[switch_for(difference)])
    }
  }

  Merge(found, picks)
}

fn switch_for(difference: Difference) -> Size {
  match difference.part {
    :argument(at, _, _) => at
    :notes(_, _) => 3
    :acceptance(_) => 4
    :refutation(_) => 5
  }
}

// Their number and mine. Every two lemmas are ranked, and the best that are still free go together.
fn matched(mine: Board, theirs: Board) -> Map<Id, Id> {
  var ranked = List<(Int, Id, Id)>(), found = Map<Id, Id>()
  for my in mine.lemmas {
    for their in theirs.lemmas {
      has_name = my.title.trim() == their.title.trim()
      has_statement = my.statement.trim() == their.statement.trim()
      if has_name and has_statement { ranked.push((0, my.id, their.id)) }
      if has_statement and not my.statement.is_blank() { ranked.push((1, my.id, their.id)) }
      if has_name { ranked.push((2, my.id, their.id)) }
    }
  }

  for (_, my, their) in ranked.sorted() {
    if not found.has(their) and not found.values().has(my) { found[their] = my }
  }

  found
}

fn start_afresh(edit all: List<Lemma>, id: Id) {
  all[id - 1] = Lemma { ..all[id - 1], is_accepted: false, is_refuted: false }
  for edit lemma in all {
    for edit argument in lemma.arguments {
      if argument.stage == :checked and (lemma.id == id or argument.assumes.has(id)) {
        argument.stage = :written
      }
    }
  }
}

fn modeled(my_board: Board, cards: [Card]) -> List<Lemma> {
  var mine = my_board.lemmas.reversed(), theirs = dealt(cards).lemmas.reversed()
  var numbers = Map<Id, Id>()
  for their_id, id in matched(my_board, dealt(cards)) {
    (my, their, card) = (copy mine[id - 1], copy theirs[their_id - 1], cards[their_id - 1])
    is_restated = my.statement.trim() != their.statement.trim()
    if is_restated or my.title.trim() != their.title.trim() {
      if card.kept == :both { continue }
      if card.kept == :theirs {
        mine[id - 1] = Lemma { ..my, title: their.title, statement: their.statement }
      }

      if is_restated and card.is_new_claim {
        if card.kept == :theirs {
          start_afresh(edit mine, id)
        } else {
          start_afresh(edit theirs, their_id)
        }
      }
    }

    numbers[their_id] = id
  }

  for their in theirs {
    if numbers.has(their.id) or cards[their.id - 1].is_left_out { continue }
    numbers[their.id] = mine.size + 1
    mine.push(Lemma { ..their, id: mine.size + 1, arguments: [] })
  }

  for their_id, id in numbers {
    absorb(edit mine[id - 1], theirs[their_id - 1], numbers, cards[their_id - 1].picked)
  }

  mine
}

fn absorb(edit my: Lemma, their: Lemma, numbers: Map<Id, Id>, picked: [Bool]) {
  if picked[3] and my.notes.trim() != their.notes.trim() { my.notes = copy their.notes }
  if picked[4] { my.is_accepted = their.is_accepted }
  if picked[5] { my.is_refuted = their.is_refuted }
  var free = List.filled_by(my.arguments.size, at => at)
  for place, argument in their.arguments {
    partner = copy free.first_where(at => my.arguments[at].title.trim() == argument.title.trim())
    free.retain(at => at != partner)
    moved = Argument { ..argument, assumes: argument.assumes.filter_map(id => numbers.get(id)) }
    if moved.assumes.size < argument.assumes.size { continue }
    if partner is some(at) {
      if picked[at] and gist(my.arguments[at]) != gist(moved) { my.arguments[at] = moved }
    } else if picked[place] {
      my.arguments.push(moved)
    }
  }
}

fn gist(argument: Argument) -> (Stage, Text, Set<Id>) {
  (argument.stage, Text(argument.notes.trim()), Set.of(argument.assumes))
}

test "a merge gives what the slow model does" (mine: Cards, theirs: Cards) {
  board = merged(dealt(mine), theirs).board
  expect board.by_number() == modeled(dealt(mine), theirs)
  expect board.lemmas[..mine.size].map(it => it.id) == dealt(mine).lemmas.map(it => it.id)
}

test "merging a board's own file changes nothing, whatever is chosen" (cards: Cards) {
  board = dealt(cards)
  expect pair_lemmas(board, board).all(pair => pair.mine == pair.theirs)
  expect compare(align(board, board, pair_lemmas(board, board), Map())).is_empty()
  expect merged(board, cards).board == board
}

// Each checked argument as the claims that it goes by, with its lemma's first, and no numbers.
fn checks(board: Board) -> List<(Text, List<Text>)> {
  board.lemmas.flat_map(
    lemma => lemma.arguments
      .filter(it => it.stage == :checked)
      .map(it => (it.title, ([lemma.id] + it.assumes).map(id => claim_of(board, id))))
  )
}

fn claim_of(board: Board, id: Id) -> Text {
  lemma = board.get(id) else panic("every assumption is on the board")
  if lemma.statement.is_blank() {
    "named {lemma.title.trim()}"
  } else {
    Text(lemma.statement.trim())
  }
}

test "if no two claims are called the same, each check was made of the same words" (
  mine: Cards,
  theirs: Cards,
) {
  board = merged(dealt(mine), theirs.map(card => Card { ..card, is_new_claim: true })).board
  made = checks(dealt(mine)) + checks(dealt(theirs))
  expect checks(board).all(check => made.has(check))
}
