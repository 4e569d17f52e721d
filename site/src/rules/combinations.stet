// Two cards that are said to be one claim, as the person saw them. Another tab may have changed
// either since.
import ./boards { Board }
import ./lemmas { Argument, Id, Lemma }

pub data Combination { duplicate: Lemma, kept: Lemma }

pub type Obstacle = deleted(Id) | changed(Id)

pub fn Combination.obstacle(self, board: Board) -> Obstacle? {
  obstacle_to(@duplicate, board) else try obstacle_to(@kept, board)
}

fn obstacle_to(seen: Lemma, board: Board) -> Obstacle? {
  now = board.get(seen.id) else return :deleted(seen.id)
  if now == seen { none } else { :changed(seen.id) }
}

pub fn Combination.save_to(self, edit board: Board) {
  if @obstacle(board) is none { board.combine(@duplicate.id, @kept.id) }
}

// The arguments of either card that would assume the very claim that they're for.
pub fn Combination.circles(self) -> List<Argument> {
  arguments = @kept.arguments + @duplicate.arguments
  arguments.filter(it => it.assumes.has(@duplicate.id) or it.assumes.has(@kept.id))
}
