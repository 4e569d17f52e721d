import ../desk
import ../rules/lemmas { Id }
import ../selection
import ../wording
import ./badges { StandingIcon }
import ./prose { Prose }

// A row that names a lemma and opens it. Its children go under the name.
pub view LemmaLink(id: Id, children: view()) {
  lemma = desk.survey.board.get(id) else return
  standing = desk.survey.standings.of(id)

  <button class="plain lemma-link" data-standing={standing.name} on.click={selection.select(id)}>
    <span role="img" aria-label={standing.label} data-tip={standing.label}>
      <StandingIcon standing={standing}/>
    </span>
    <span class="label">{wording.label(id)}</span>
    <span class="name"><Prose text={lemma.title}/></span>
    <small>children()</small>
  </button>
}
