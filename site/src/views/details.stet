// The panel that tells all about one lemma.
import icons { Icon }
import widgets/menus
import ../deletions
import ../desk
import ../moves
import ../prompts
import ../rules/lemmas { Id, Lemma }
import ../selection
import ../wording
import ./arguments { Arguments }
import ./badges { StandingBadge }
import ./links { LemmaLink }
import ./prose { Prose }
import ./refutation { Refutation }

pub view Details(lemma: Lemma) {
  live standing = desk.survey.standings.of(lemma.id)

  <div class="details" data-standing={@standing.name}>
    <Heading lemma={lemma}/>
    <section class="verdict">
      <StandingBadge standing={@standing}/>
      <p>{wording.meaning(@standing)}</p>
      if desk.survey.is_contradicted(lemma) {
        <p><strong>"It also has a complete proof, so something on this board is wrong."</strong></p>
      }
    </section>
    <Refutation lemma={lemma}/>
    if not lemma.is_refuted { <Gaps id={lemma.id}/> }
    <Arguments lemma={lemma}/>
    <Users id={lemma.id}/>
  </div>
}

view Heading(lemma: Lemma) {
  <header>
    <div class="top">
      <span class="label">{wording.label(lemma.id)}</span>
      <span class="eyebrow">
        if desk.survey.board.main == lemma.id { "Main theorem" } else { "Lemma" }
      </span>
      <Actions lemma={lemma}/>
      if selection.selected is not none {
        <button class="ghost icon small" aria-label="Close" on.click={selection.select(none)}>
          <Icon name={icons.x}/>
        </button>
      }
    </div>
    <h2><Prose text={lemma.title}/></h2>
    if not lemma.statement.is_empty() { <p class="statement"><Prose text={lemma.statement}/></p> }
    if not lemma.notes.is_empty() { <p class="statement muted"><Prose text={lemma.notes}/></p> }
  </header>
}

view Actions(lemma: Lemma) {
  <button
    class="ghost icon small"
    aria-label="Edit lemma"
    data-tip="Edit"
    on.click={prompts.open(:edit_lemma(lemma))}
  >
    <Icon name={icons.pencil}/>
  </button>
  <menus.Menu class="ghost icon small" aria-label="More for this lemma">
    view label() { <Icon name={icons.ellipsis}/> }
    for at, lane in lemmas.lanes key at {
      <menus.RadioItem
        checked={lemma.lane() == lane}
        on.click={if lemma.lane() != lane { moves.move(lemma.id, lane) }}
      >
        {wording.lane_name(lane)}
      </menus.RadioItem>
    }
    <hr/>
    if desk.survey.board.main != lemma.id {
      <menus.MenuItem on.click={desk.set_main(lemma.id)}>"Make it the main theorem"</menus.MenuItem>
    }
    <menus.MenuItem on.click={prompts.open(:duplicate(lemma))}>"Duplicate of…"</menus.MenuItem>
    <menus.MenuItem on.click={deletions.ask_about_lemma(lemma.id)}>"Delete lemma"</menus.MenuItem>
  </menus.Menu>
}

view Gaps(id: Id) {
  live gaps = desk.survey.gaps(id)

  if @gaps.is_empty() { return }
  <section class="gaps">
    <h3 class="eyebrow">"{@gaps.size.with_noun("gap", "gaps")} on its best route"</h3>
    for gap in @gaps {
      lemma = desk.survey.board.get(gap.id) else continue
      <LemmaLink id={gap.id}><Prose text={wording.remedy(desk.survey, gap, lemma)}/></LemmaLink>
    }
  </section>
}

view Users(id: Id) {
  live users = desk.survey.board.users_of(id)

  if @users.is_empty() { return }
  <section class="users">
    <h3 class="eyebrow">"Assumed by"</h3>
    for user in @users { <LemmaLink id={user.id}/> }
  </section>
}
