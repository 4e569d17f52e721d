// Tries each kind of edit in the forms, and compares what's saved with a plain model.
import test_tabs { css, role }
import ../helpers/sketches { Entries, SmallId, board_of, generated_board }
import ../helpers/storing { open_board, saved, store_board }
import ../rules/boards { Board }
import ../rules/lemmas { Argument, Id, Lemma, Stage }

with test_tabs

table Typing | field: Str  | text: Str {
  rename     | "Name"      | "Another"
  pad_name   | "Name"      | " Bound "
  restate    | "Statement" | "It fails."
  repeat     | "Statement" | " It holds.\n"
  erase      | "Statement" | " "
  annotate   | "Notes"     | "It fails."
}

fn Typing.applied_to(self, lemma: Lemma) -> Lemma {
  match self {
    :rename | :pad_name => Lemma { ..lemma, title: @text.trim() }
    :restate | :repeat | :erase => Lemma { ..lemma, statement: @text.trim() }
    :annotate => Lemma { ..lemma, notes: @text }
  }
}

fn vouchers(board: Board, id: Int) -> List<Text> {
  var found = List<Text>()
  for lemma in board.lemmas {
    if lemma.id == id and lemma.is_accepted { found.push("Its acceptance as given") }
    if lemma.id == id and lemma.is_refuted { found.push("Its refutation") }
    for argument in lemma.arguments {
      if argument.stage == :checked and (lemma.id == id or argument.assumes.has(id)) {
        found.push("“{argument.title}” (L{lemma.id})")
      }
    }
  }

  found
}

fn without_vouchers(board: Board, id: Int) -> Board {
  var after = copy board
  for lemma in board.lemmas {
    for at, argument in lemma.arguments {
      if argument.stage == :checked and (lemma.id == id or argument.assumes.has(id)) {
        after.change(lemma.id, it => it.arguments[at].stage = :written)
      }
    }
  }

  after.change(id, it => it = Lemma { ..it, is_accepted: false, is_refuted: false })
  after
}

type Reply = keep | take_back | dismiss

// The form opens before the other lemmas have any arguments, which another tab then adds.
test "nothing that was vouched for outlives a change of claim, unless the person says so" (
  entries: Entries,
  id: SmallId,
  has_statement: Bool,
  typing: Typing,
  is_heard: Bool,
  reply: Reply,
) {
  set_time_limit(2m)
  var board = generated_board(entries), early = generated_board([])
  statement = if has_statement { "It holds." } else { "" }
  board.change(id, it => it = Lemma { ..it, title: "Bound", statement })
  was = copy (board.get(id) else panic("the board has six lemmas"))
  _ = early.put(was)
  tab = open_board(early)
  tab.click("Open L{id}")
  tab.click("Edit lemma")
  tab.type(typing.field, typing.text)
  store_board(tab, board, is_heard: is_heard)
  tab.click("Save")

  now = typing.applied_to(was)
  var expected = copy board
  _ = expected.put(now)
  is_restated = now.statement != was.statement or (not has_statement and now.title != was.title)
  if is_restated and not vouchers(board, id).is_empty() {
    expect saved(tab) == board
    expect tab.texts(css(".question li")).sorted() == vouchers(board, id).sorted()
    match reply {
      :keep => tab.click("Same claim")
      :take_back => {
        tab.click("New claim")
        expected = without_vouchers(expected, id)
      }
      :dismiss => {
        tab.press("escape")
        expect tab.value(typing.field) == typing.text
        tab.click("Cancel")
        expected = copy board
      }
    }
  }

  expect tab.count(css("dialog")) == 0 and saved(tab) == expected
  if expected != board { tab.click("Undo") }
  expect saved(tab) == board and tab.is_disabled("Undo")
}

// An edit to an argument that assumes L2 and L3, and what it assumes afterward.
data Picking { removed: List<Id> = [], query: Text = "", option: Text = "", assumes: List<Id> }

const pickings: List<Picking> = [
  Picking { assumes: [2, 3] },
  Picking { query: "L4", option: "L4 given", assumes: [2, 3, 4] },
  Picking { removed: [3], assumes: [2] },
  Picking { removed: [2, 3], assumes: [] },
  Picking { removed: [2], query: "L2", option: "L2 given", assumes: [3, 2] },
  Picking { removed: [2], query: "L4", option: "L4 given", assumes: [3, 4] },
  Picking { removed: [3], query: "Parity", option: "New lemma: Parity", assumes: [2, 5] },
]

test "an argument stays checked without an assumption that it had only if the person says so" {
  set_time_limit(3m)
  (before, after) = (each(Stage.written, Stage.checked), each(Stage.all))
  stays_checked = before == :checked and after == :checked
  reply = if stays_checked { each(Reply.all) } else { Reply.keep }
  board = board_of(["{before.name} 2 3, checked 2", "given", "given", "given"])
  tab = open_board(board)
  for picking in pickings {
    tab.click("More for {before.name} 2 3")
    tab.click("Edit argument")
    tab.type("Name", "Edited")
    for id in picking.removed { tab.click("Remove: L{id} given") }
    if not picking.query.is_empty() {
      tab.type("Assumes", picking.query)
      tab.click(role(:option, picking.option))
    }

    tab.click(role(:button, after.label))
    tab.click("Save")

    var expected = copy board
    if picking.assumes.has(5) { _ = expected.add("Parity") }
    edited = Argument { title: "Edited", stage: after, assumes: picking.assumes }
    expected.change(1, it => it.arguments[0] = edited)
    lost = [2, 3].filter(id => not picking.assumes.has(id))
    if stays_checked and not lost.is_empty() {
      expect saved(tab) == board
      expect tab.texts(css(".question li")) == lost.map(id => "L{id} given")
      match reply {
        :keep => tab.click("Still checked")
        :take_back => {
          tab.click("Back to Written")
          expected.change(1, it => it.arguments[0].stage = :written)
        }
        :dismiss => {
          tab.press("escape")
          tab.click("Cancel")
          expected = copy board
        }
      }
    }

    expect tab.count(css("dialog")) == 0 and saved(tab) == expected
    if expected != board { tab.click("Undo") }
    expect saved(tab) == board and tab.is_disabled("Undo")
  }
}
