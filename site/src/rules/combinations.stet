// Two cards that are said to be one claim, as the person saw them. Another tab may have changed
// either since.
import ./boards { Board }
import ./lemmas { Id, Lemma }

pub data Combination { duplicate: Lemma, kept: Lemma }

pub type Obstacle = deleted(Id) | changed(Id)

pub fn Combination.obstacle(self, board: Board) -> Obstacle? {
  obstacle_to(@duplicate, board) else try obstacle_to(@kept, board)
}

fn obstacle_to(seen: Lemma, board: Board) -> Obstacle? {
  now = board.get(seen.id) else return :deleted(seen.id)
  if now == seen { none } else { :changed(seen.id) }
}

pub fn Combination.save_to(self, edit board: Board) {
  if @obstacle(board) is none { board.combine(@duplicate.id, @kept.id) }
}
