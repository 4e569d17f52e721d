// Two cards that are said to be one claim, as the person saw them. Another tab may have changed
// either since.
import ./boards { Board, is_combination }
import ./lemmas { Argument, Id, Lemma }

pub data Combination { duplicate: Lemma, kept: Lemma }

pub type Obstacle = deleted(Id) | changed(Id)

pub fn Combination.obstacle(self, board: Board) -> Obstacle? {
  claim (result is none) == (board.lemmas.has(@duplicate) and board.lemmas.has(@kept))

  obstacle_to(@duplicate, board) else try obstacle_to(@kept, board)
}

fn obstacle_to(seen: Lemma, board: Board) -> Obstacle? {
  now = board.get(seen.id) else return :deleted(seen.id)
  if now == seen { none } else { :changed(seen.id) }
}

pub fn Combination.save_to(self, edit board: Board) {
  spec is_as_seen = (old board).lemmas.has(@duplicate) and (old board).lemmas.has(@kept)
  claim if not is_as_seen { identical(board, old board) }
  claim every place, was in old board.lemmas {
    if is_as_seen and was == @duplicate and was.id != @kept.id {
      is_combination(old board, board, place, @kept.id)
    }
  }

  if @obstacle(board) is none { board.combine(@duplicate.id, @kept.id) }
}

// The arguments of either card that would assume the very claim that they're for.
pub fn Combination.circles(self) -> List<Argument> {
  arguments = @kept.arguments + @duplicate.arguments
  arguments.filter(it => it.assumes.has(@duplicate.id) or it.assumes.has(@kept.id))
}
