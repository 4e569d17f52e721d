// The board as a map. Each dot is an argument, and its wires lead to what it assumes.
import page
import extra/zoomable { Zoom, Zoomable }
import ../desk
import ../map/layout { Layout, Spot, box_height, box_width }
import ../map/panning
import ../map/paths
import ../rules/lemmas { Id, Lemma }
import ../rules/routes { Step }
import ../selection
import ../wording
import ./badges { StandingIcon }
import ./prose { Prose }
import ./refutation { Fate }

const margin = 24

// A small map is given this much room anyway, so that it isn't blown up to fill the frame.
const least_width = 820
const least_height = 520

pub view ProofMap() {
  live only = selection.routed?.id
  live places = Layout(desk.survey, goal: @only)
  live goal = if @only is none { selection.shown?.id } else { @only }
  live route: List<Step> = if @goal is some(id) { desk.survey.plan.route(id) } else { [] }

  // A route may take all of a phone's width.
  live width = max(@places.width + 2 * margin, if @only is none { least_width } else { 0 })
  live height = max(@places.height + 4 * margin, least_height)

  // However large the map is, it can be enlarged until two boxes fill the frame.
  live most_zoom = F64(max(@width, @height)) / F64(2 * box_width)

  var zoom = Zoom()

  task fit_afresh {
    restart on @only

    @zoom = Zoom()
  }

  // Only the keyboard's focus counts, so a box never moves out from under the pointer.
  fn bring_into_view(id: Id) {
    box = page.rect("#node-{id} :focus-visible") else return
    picture = page.rect(".zoomable-picture") else return
    frame = page.rect(".zoomable-frame") else return
    @zoom = panning.showing(box, picture, frame, @zoom)
    Window.scroll_into_view("node-{id}")
  }

  <div class="proof-map">
    <label class="route-only">
      <input
        type="checkbox"
        role="switch"
        checked={@only is not none}
        disabled={@goal is none}
        on.change={selection.set_route_only(checked)}
      />
      "Route only"
    </label>
    <div class="map">
      <Zoomable label="Map of the arguments" zoom={edit @zoom} most={@most_zoom} fills wheel_zooms>
        <svg viewBox="{(@places.width - @width) / 2} {-margin} {@width} {@height}">
          for lemma in desk.survey.board.lemmas {
            for at in 0..lemma.arguments.size {
              <Knot lemma={lemma} at={at} places={@places} route={@route}/>
            }
          }
          for lemma in desk.survey.board.lemmas {
            box = @places.boxes.get(lemma.id) else continue
            <Node lemma={lemma} box={box} on.focus={bring_into_view(lemma.id)}/>
          }
        </svg>
      </Zoomable>
    </div>
    <p class="key muted">
      "A dot is an argument, and its wires lead to what it assumes. Dashed ones hold nothing up."
      if @only is some(id) {
        " Only the best route to {wording.label(id)} is drawn."
      } else if @goal is some(id) and @route.size > 1 {
        " The best route to {wording.label(id)} is bold."
      }
    </p>
  </div>
}

view Knot(lemma: Lemma, at: Int, places: Layout, route: [Step]) {
  argument = lemma.arguments.get(at) else return
  box = places.boxes.get(lemma.id) else return
  drawn = places.scope.get(lemma.id) else return
  knot = paths.knot(box, drawn.find(at) else return, drawn.size)
  worth = desk.survey.worth(lemma.id, argument)

  <g
    id="knot-{lemma.id}-{at}"
    class="knot"
    class.bold={route.has(Step { id: lemma.id, basis: :argument(argument) })}
    data-standing={worth.standing.name}
  >
    <path d="M{knot.x} {box.y + box_height} V{knot.y}"/>
    for n, wire in places.wires.filter(it => it.link.user == lemma.id and it.link.argument == at)
        key n {
      assumed = places.boxes.get(wire.link.assumed) else continue
      <path class="wire" d={paths.wire(assumed, wire.passes, knot)}/>
    }
    <circle
      cx={knot.x}
      cy={knot.y}
      r="6"
      data-tip="{argument.title} ({argument.stage.name}). {wording.worth(desk.survey, argument, worth)}."
    />
  </g>
}

view Node(lemma: Lemma, box: Spot, on.focus) {
  live standing = desk.survey.standings.of(lemma.id)

  <foreignObject
    id="node-{lemma.id}"
    x={box.x - box_width / 2}
    y={box.y}
    width={box_width}
    height={box_height}
  >
    <button
      class="plain node"
      class.selected={selection.shown?.id == lemma.id}
      data-standing={@standing.name}
      on.focus={on.focus()}
      on.click={selection.select(lemma.id)}
    >
      <span class="label">
        <StandingIcon standing={@standing}/>
        {wording.label(lemma.id)}
        <span class="words">{@standing.label}</span>
        <Fate id={lemma.id} damage={selection.damage}/>
      </span>
      <span class="name"><Prose text={lemma.title}/></span>
    </button>
  </foreignObject>
}
