import ./searches { searched_worth }
import ./sketches { Entries, generated_board }

test "an argument is worth what its best proof tree earns without its own lemma" (
  entries: Entries,
) {
  board = generated_board(entries)
  survey = Survey(board)
  for lemma in board.lemmas {
    for argument in lemma.arguments {
      searched = if argument.stage == :conjectured {
        -1
      } else {
        searched_worth(board, argument, [lemma.id])
      }

      expect survey.worth(lemma.id, argument).standing.rank == searched
    }
  }
}
