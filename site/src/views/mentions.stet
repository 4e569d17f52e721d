// A lemma's label and name, set in a line of other text.
import ../rules/boards { Board }
import ../rules/lemmas { Id }
import ../wording
import ./prose { Prose }

pub view Name(id: Id, board: Board) {
  <Mention label={wording.label(id)} id={id} board={board}/>
}

// The same, under a label of the caller's.
pub view Mention(label: Str, id: Id, board: Board) {
  title = board.get(id)?.title else panic("a lemma that's mentioned is on the board that's given")

  <span class="mention"><span class="label">{label}</span>" "<Prose text={title}/></span>
}
