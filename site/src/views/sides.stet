// Sets two things side by side for the person to compare, as the review and "Duplicate of…" do.
import ../rules/lemmas { Lemma }
import ./prose { Prose }

// Without room for both, one goes under the other.
pub view Sides(children: view()) { <div class="sides">children()</div> }

// Its children are its caption.
pub view LemmaSide(lemma: Lemma, children: view()) {
  <div class="side">
    children()
    <LemmaBody lemma={lemma}/>
  </div>
}

pub view LemmaBody(lemma: Lemma) {
  <strong class="title"><Prose text={lemma.title}/></strong>
  if lemma.statement.is_blank() { <span class="muted">"No statement"</span> }
  <Passage text={lemma.statement}/>
  if not lemma.notes.is_blank() { <span class="muted"><Passage text={lemma.notes}/></span> }
}

pub view Passage(text: Str) {
  if not text.is_blank() { <span class="statement"><Prose text={text}/></span> }
}
