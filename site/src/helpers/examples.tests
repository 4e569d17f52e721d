// The example, as it is on a first visit and with more of it checked.
import ../example
import ../rules/boards { Board }
import ../rules/lemmas { Id }

pub fn example_board() -> Board { example.prime_number_theorem() }

// Each of these lemmas has its first argument checked.
pub fn with_checked(ids: [Id]) -> Board {
  var board = example_board()
  for id in ids { board.change(id, it => it.arguments[0].stage = :checked) }
  board
}

pub fn finished_board() -> Board { with_checked([2, 3, 4]) }
