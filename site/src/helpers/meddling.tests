// What another tab may do while this one has a form or a question open for L1, which assumes L2.
import ../rules/boards { Board }
import ./sketches { board_of }

// A board that each of these can be done to.
pub fn first_board() -> Board { board_of(["sketched 2, conjectured", "written", ""]) }

pub table Meddling   | is_to_lemma: Bool | is_to_assumption: Bool {
  delete             | true              | false
  rename             | true              | false
  restate            | true              | false
  annotate           | true              | false
  refute             | true              | false
  change_argument    | true              | false
  rename_assumption  | false             | true
  restate_assumption | false             | true
  accept_assumption  | false             | false
  rename_another     | false             | false
}

pub fn Meddling.done_to(self, take board: Board) -> Board {
  match self {
    :delete => board.delete(1)
    :rename => board.change(1, it => it.title = "Theirs")
    :restate => board.change(1, it => it.statement = "Theirs")
    :annotate => board.change(1, it => it.notes = "Theirs")
    :refute => board.change(1, it => it.is_refuted = true)
    :change_argument => board.change(1, it => it.arguments[0].notes = "Theirs")
    :rename_assumption => board.change(2, it => it.title = "Theirs")
    :restate_assumption => board.change(2, it => it.statement = "Theirs")
    :accept_assumption => board.change(2, it => it.is_accepted = true)
    :rename_another => board.change(3, it => it.title = "Theirs")
  }

  board
}
