// Two cards that are said to be one claim, as the person saw them. Another tab may have changed
// either since.
import ./boards { Board, is_combination }
import ./clashes { Premise }
import ./lemmas { Argument, Lemma }

pub data Combination { duplicate: Lemma, kept: Lemma }

pub fn Combination.premise(self) -> Premise { :cards([@duplicate, @kept]) }

pub fn Combination.save_to(self, edit board: Board) {
  spec is_as_seen = (old board).lemmas.has(@duplicate) and (old board).lemmas.has(@kept)
  claim if not is_as_seen { identical(board, old board) }
  claim every place, was in old board.lemmas {
    if is_as_seen and was == @duplicate and was.id != @kept.id {
      is_combination(old board, board, place, @kept.id)
    }
  }

  if @premise().clashes(board).is_empty() { board.combine(@duplicate.id, @kept.id) }
}

// The arguments of either card that would assume the very claim that they're for.
pub fn Combination.circles(self) -> List<Argument> {
  arguments = @kept.arguments + @duplicate.arguments
  arguments.filter(it => it.assumes.has(@duplicate.id) or it.assumes.has(@kept.id))
}
