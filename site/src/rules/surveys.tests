import json
import ../helpers/sketches { Entries, generated_board }
import ./searches { searched_worth }

test "an argument is worth what its best proof tree earns without its own lemma" (
  entries: Entries,
) {
  board = generated_board(entries)
  survey = Survey(board)
  for lemma in board.lemmas {
    for argument in lemma.arguments {
      searched = if argument.stage == :conjectured {
        -1
      } else {
        searched_worth(board, argument, [lemma.id])
      }

      expect survey.worth(lemma.id, argument).standing.rank == searched
    }
  }
}

// It's written out, since a round trip would still pass if the format changed under people's files.
const sample_file = `
  {"main":4,"next_id":9,"lemmas":[
    {"id":4,"title":"Theorem","statement":"$x > 0$","notes":"Ours",
     "is_accepted":false,"is_refuted":false,
     "arguments":[{"title":"Direct","stage":"checked","assumes":[2,1],"notes":"Page 3"},
                  {"title":"Idea","stage":"conjectured","assumes":[],"notes":""}]},
    {"id":2,"title":"Step","arguments":[{"title":"Old","stage":"written","assumes":[7]},
                                        {"title":"New","stage":"sketched","assumes":[1]}]},
    {"id":1,"title":"Axiom","is_accepted":true},
    {"id":7,"title":"Guess","is_refuted":true}]}
  `

test "a file with every part of the format is read and surveyed" {
  survey = Survey(json.decode_strict<Board>(sample_file))
  expect [4, 2, 1, 7].map(id => survey.standings.of(id).name).join(" ")
    == "sketched sketched given refuted"
  expect survey.board.main == 4 and survey.gaps(4).map(gap => gap.id) == [2]
}
