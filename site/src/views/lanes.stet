// The lanes, and the cards in them.
import browser
import page
import extra/sortable
import widgets/toasts
import ../desk
import ../moves
import ../rules/fallout { Fallout }
import ../rules/lemmas { Id, Lane, Lemma }
import ../selection
import ../wording
import ./badges { StandingBadge }
import ./prose { Prose }
import ./refutation { Fate }

// The shares of the frame at which the browser says how much of it is in the window.
const shares = List.filled_by(101, percent => F64(percent) / 100.0)

pub view Lanes() {
  live lists = lemmas.lanes.map(lane => desk.survey.board.lemmas.filter(it => it.lane() == lane))
  live board =
    sortable.board(@lists, lemma => lemma.id, lemma => lemma.title, on.move: put_down(value))

  // While a card is held over Refuted, the others show what dropping it would do.
  live threatened: Id? = if @board.planned is some(move)
      and lemmas.lanes[move.to.list] == :refuted {
    move.id
  } else {
    none
  }

  live damage: Fallout? = if @threatened is some(id) {
    Fallout(desk.survey.board, id)
  } else {
    selection.damage
  }

  // The banner may push the frame's foot out of the window, and Given would go with it. So the
  // lanes fill just the part that shows.
  var share_shown = 1.0

  fn follow(frame: HTMLElement) {
    IntersectionObserver(
      changes => @share_shown = changes.last()?.intersection_ratio else return,
      threshold: shares,
    ).observe(frame)
  }

  <div id="lanes" class="frame" on.mount={follow(element)} on.focusin={reveal_focused()}>
    <div
      class="lanes"
      class.holding={@board.planned is not none}
      style.height="{100.0 * @share_shown}%"
    >
      for at, lane in lemmas.lanes key at {
        name = wording.lane_name(lane)
        <section class="lane" data-lane={name}>
          <header>
            <h2><span class="name">{name}</span><span class="count">{@lists[at].size}</span></h2>
            <p>{wording.lane_hint(lane)}</p>
          </header>
          <sortable.Column class="cards" board={@board} index={at} label={name}>
            view row(lemma) {
              <Card lemma={lemma} damage={@damage} planned={@board.planned}/>
            }
          </sortable.Column>
        </section>
      }
    </div>
  </div>
}

// The browser would show only the button that the keyboard has reached, and not its card.
fn reveal_focused() {
  (id, _) = Window.find(".sortable-row:has(:focus-visible) .lemma", "id").first() else return
  scroll_to(id)
}

pub fn scroll_to_card(id: Id) { scroll_to(card_id(id)) }

fn card_id(id: Id) -> HtmlName { "card-{id}" }

// Under a tall banner the lanes may be too short for the card. They grow within two frames of
// coming into view, so it's followed for that long.
action scroll_to(element_id: Str) {
  restart if running

  Window.scroll_into_view("lanes")
  for _ in 0..3 {
    Window.scroll_into_view(element_id)
    _ = await Window.next_frame()
  }
}

// A card that's let go beside the lanes goes to the nearest, which may be scrolled out of view.
fn put_down(move: sortable.Move<Id>) {
  lane = lemmas.lanes[move.to.list]
  if shows_name(lane) { return moves.move(move.id, lane, before: move.before) }
  toasts.show(
    "{wording.label(move.id)} wasn't moved, since the name of that lane was out of view.",
    kind: :warning,
  )
}

fn shows_name(lane: Lane) -> Bool {
  name = page.rect("[data-lane={wording.lane_name(lane)}] .name") else return false
  frame = page.rect(".lanes") else return false
  (_, window_height) = Window.size()
  frame.x <= name.x
    and name.x + name.width <= frame.x + frame.width
    and name.y + name.height <= F64(window_height)
}

view Card(lemma: Lemma, damage: Fallout?, planned: sortable.Move<Id>?) {
  live standing = desk.survey.standings.of(lemma.id)

  <article
    id={card_id(lemma.id)}
    class="lemma"
    class.selected={selection.selected?.id == lemma.id}
    data-standing={@standing.name}
    on.click={selection.select(lemma.id)}
  >
    <p class="caption">
      // The keyboard opens the card by this button, whose click goes on to the card.
      <button class="plain label" aria-label="Open {wording.label(lemma.id)}">
        {wording.label(lemma.id)}
      </button>
      // A card that's held may cover the name of the lane that it's over.
      if planned is some(move) and move.id == lemma.id {
        <strong class="destination">"To {wording.lane_name(lemmas.lanes[move.to.list])}"</strong>
      } else if desk.survey.board.main == lemma.id {
        <span>"Main theorem"</span>
      } else if lemma.arguments.size > 1 {
        <span>"{lemma.arguments.size} arguments"</span>
      }
    </p>
    <h3><Prose text={lemma.title}/></h3>
    if not lemma.statement.is_empty() { <p class="statement"><Prose text={lemma.statement}/></p> }
    <StandingBadge standing={@standing}/>
    if wording.reason(desk.survey, lemma) is some(reason) {
      <p class="reason"><Prose text={reason}/></p>
    }
    <Fate id={lemma.id} damage={damage}/>
  </article>
}
