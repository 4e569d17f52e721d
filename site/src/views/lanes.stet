// The lanes, and the cards in them.
import extra/sortable
import ../desk
import ../moves
import ../rules/fallout { Fallout }
import ../rules/lemmas { Id, Lemma }
import ../wording
import ./badges { StandingBadge }
import ./prose { Prose }
import ./refutation { Fate }

pub view Lanes() {
  live lists = lemmas.lanes.map(lane => desk.survey.board.lemmas.filter(it => it.lane() == lane))
  live board = sortable.board(
    @lists,
    lemma => lemma.id,
    lemma => lemma.title,
    on.move: moves.move(value.id, lemmas.lanes[value.to.list], before: value.before),
  )

  // While a card is held over Refuted, the others show what dropping it would do.
  live threatened: Id? = if @board.planned is some(move)
      and lemmas.lanes[move.to.list] == :refuted {
    move.id
  } else {
    none
  }

  live damage: Fallout? = if @threatened is some(id) {
    Fallout(desk.survey.board, id)
  } else {
    desk.damage
  }

  <div class="lanes">
    for at, lane in lemmas.lanes key at {
      name = wording.lane_name(lane)
      <section class="lane" data-lane={name}>
        <header>
          <h2>{name} <span class="count">{@lists[at].size}</span></h2>
          <p>{wording.lane_hint(lane)}</p>
        </header>
        <sortable.Column class="cards" board={@board} index={at} label={name}>
          view row(lemma) { <Card lemma={lemma} damage={@damage}/> }
        </sortable.Column>
      </section>
    }
  </div>
}

view Card(lemma: Lemma, damage: Fallout?) {
  live standing = desk.survey.standings.of(lemma.id)

  <article
    id="card-{lemma.id}"
    class="lemma"
    class.selected={desk.selected?.id == lemma.id}
    data-standing={@standing.name}
    on.click={desk.select(lemma.id)}
  >
    <p class="caption">
      // The keyboard opens the card by this button, whose click goes on to the card.
      <button class="plain label" aria-label="Open {wording.label(lemma.id)}">
        {wording.label(lemma.id)}
      </button>
      if desk.survey.board.main == lemma.id {
        <span>"Main theorem"</span>
      } else if lemma.arguments.size > 1 {
        <span>"{lemma.arguments.size} arguments"</span>
      }
    </p>
    <h3><Prose text={lemma.title}/></h3>
    if not lemma.statement.is_empty() { <p class="statement"><Prose text={lemma.statement}/></p> }
    <StandingBadge standing={@standing}/>
    if wording.reason(desk.survey, lemma) is some(reason) {
      <p class="reason"><Prose text={reason}/></p>
    }
    <Fate id={lemma.id} damage={damage}/>
  </article>
}
