// Drives the forms on generated boards, and compares what's saved with a plain model.
import json
import test_tabs { BrowserTab, css, open_tab }
import ../rules/boards { Board }
import ../rules/lemmas { Lemma }
import ../rules/sketches { Entries, SmallId, generated_board }

with test_tabs

fn saved(tab: BrowserTab) -> Board {
  json.decode<Board>(tab.stored(:unsent, "board") else panic("a board is saved"))
}

table Typing | field: Str  | text: Str {
  rename     | "Name"      | "Another"
  pad_name   | "Name"      | " Bound "
  restate    | "Statement" | "It fails."
  repeat     | "Statement" | " It holds.\n"
  erase      | "Statement" | " "
  annotate   | "Notes"     | "It fails."
}

fn Typing.applied_to(self, lemma: Lemma) -> Lemma {
  match self {
    :rename | :pad_name => Lemma { ..lemma, title: @text.trim() }
    :restate | :repeat | :erase => Lemma { ..lemma, statement: @text.trim() }
    :annotate => Lemma { ..lemma, notes: @text }
  }
}

fn vouchers(board: Board, id: Int) -> List<Text> {
  var found = List<Text>()
  for lemma in board.lemmas {
    if lemma.id == id and lemma.is_accepted { found.push("Its acceptance as given") }
    if lemma.id == id and lemma.is_refuted { found.push("Its refutation") }
    for argument in lemma.arguments {
      if argument.stage == :checked and (lemma.id == id or argument.assumes.has(id)) {
        found.push("“{argument.title}” (L{lemma.id})")
      }
    }
  }

  found
}

fn without_vouchers(board: Board, id: Int) -> Board {
  var after = copy board
  for lemma in board.lemmas {
    for at, argument in lemma.arguments {
      if argument.stage == :checked and (lemma.id == id or argument.assumes.has(id)) {
        after.change(lemma.id, it => it.arguments[at].stage = :written)
      }
    }
  }

  after.change(id, it => it = Lemma { ..it, is_accepted: false, is_refuted: false })
  after
}

type Reply = keep | take_back | dismiss

// The form opens before the other lemmas have any arguments, which another tab then adds.
test "nothing that was vouched for outlives a change of claim, unless the person says so" (
  entries: Entries,
  id: SmallId,
  has_statement: Bool,
  typing: Typing,
  is_heard: Bool,
  reply: Reply,
) {
  set_time_limit(2m)
  var board = generated_board(entries), early = generated_board([])
  statement = if has_statement { "It holds." } else { "" }
  board.change(id, it => it = Lemma { ..it, title: "Bound", statement })
  was = copy (board.get(id) else panic("the board has six lemmas"))
  _ = early.put(was)
  tab = open_tab("/")
  tab.store(:unsent, "board", json.encode(early))
  tab.click("Open L{id}")
  tab.click("Edit lemma")
  tab.type(typing.field, typing.text)
  tab.store(:unsent, "board", json.encode(board), is_heard: is_heard)
  tab.click("Save")

  now = typing.applied_to(was)
  var expected = copy board
  _ = expected.put(now)
  is_restated = now.statement != was.statement or (not has_statement and now.title != was.title)
  if is_restated and not vouchers(board, id).is_empty() {
    expect saved(tab) == board
    expect tab.texts(css(".question li")).sorted() == vouchers(board, id).sorted()
    match reply {
      :keep => tab.click("Same claim")
      :take_back => {
        tab.click("New claim")
        expected = without_vouchers(expected, id)
      }
      :dismiss => {
        tab.press("escape")
        expect tab.value(typing.field) == typing.text
        tab.click("Cancel")
        expected = copy board
      }
    }
  }

  expect tab.count(css("dialog")) == 0 and saved(tab) == expected
  if expected != board { tab.click("Undo") }
  expect saved(tab) == board and tab.is_disabled("Undo")
}
