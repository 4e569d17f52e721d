// Chooses one argument for each lemma, and follows those choices down from a goal to find its gaps.
import ./boards { Board }
import ./flaws { Flaws }
import ./lemmas { Argument, Id, Lemma, Stage }
import ./standings { Standings, are_right, is_right }

// What a lemma rests on. It's `nothing` for a conjecture, or if every argument has a flaw.
pub type Basis = given | argument(Argument) | nothing

pub data Step { key id: Id, basis: Basis }

pub fn Step.assumes(self) -> [Id] {
  if @basis is :argument(argument) { argument.assumes } else { [] }
}

// How far this one step has got, whatever it assumes.
pub fn Step.stage(self) -> Stage {
  match @basis {
    :given => :checked
    :argument(argument) => argument.stage
    :nothing => :conjectured
  }
}

pub fn Step.is_gap(self) -> Bool { @stage() != :checked }

// The step makes nothing up.
pub spec fn is_on_board(step: Step, all: [Lemma]) -> Bool {
  any lemma in all { is_step_for(step, lemma) }
}

pub spec fn is_step_for(step: Step, lemma: Lemma) -> Bool {
  step.id == lemma.id and match step.basis {
    :given => lemma.is_given()
    :argument(argument) => not lemma.is_refuted and lemma.arguments.has(argument)
    :nothing => true
  }
}

// Each step assumes only earlier ones, so nothing is left out and nothing is circular.
pub spec fn is_in_order(steps: [Step]) -> Bool {
  every at, step in steps {
    every id in step.assumes() {
      any earlier in 0..at { steps[earlier].id == id }
    }
  }
}

// The step that's chosen for each lemma.
pub type Plan { pub readonly steps: List<Step> }
  claim is_in_order(@steps)
  claim every at, step in @steps {
    every earlier in 0..at { @steps[earlier].id != step.id }
  }

pub fn Plan.covers(self, id: Id) -> Bool { @steps.any(step => step.id == id) }

// The step earns all of its lemma's standing, so no other step for that lemma is stronger.
pub spec fn is_strongest(step: Step, found: Standings) -> Bool {
  match step.basis {
    :given => found.of(step.id) == :given
    :argument(argument) => argument.counts() and found.through(argument) == found.of(step.id)
    :nothing => found.of(step.id) is :hopeful | :unproved | :refuted
  }
}

pub spec fn is_plan_for(plan: Plan, all: [Lemma], found: Standings) -> Bool {
  (every step in plan.steps { is_on_board(step, all) and is_strongest(step, found) })
    and every lemma in all { plan.covers(lemma.id) }
}

// Each lemma gets an argument that earns its standing. Of those, it gets the one that leaves fewest
// gaps, given the choices below it.
pub fn Plan.new(board: Board, found: Standings, flaws: Flaws) -> Plan {
  proved require are_right(board.lemmas, found)
  claim is_plan_for(result, board.lemmas, found)

  plan = from_the_bottom_up(board, found, flaws)
  if not board.lemmas.all(lemma => plan.covers(lemma.id)) {
    panic("the flaws cut every circle of unproved lemmas")
  }

  plan
}

fn from_the_bottom_up(board: Board, found: Standings, flaws: Flaws) -> Plan {
  proved require are_right(board.lemmas, found)
  claim every step in result.steps {
    is_on_board(step, board.lemmas) and is_strongest(step, found)
  }

  claim every lemma in board.lemmas { result.covers(lemma.id) or found.of(lemma.id).rank < 0 }

  var waiting = board.lemmas.flat_map(lemma => candidates(lemma, found, flaws))
  var steps = List<Step>(), gaps = Map<Id, Set<Id>>()
  while easiest(waiting, gaps) is some(step) {
    invariant is_in_order(steps)
    invariant every other in waiting { is_on_board(other, board.lemmas) and not gaps.has(other.id) }
    invariant every other in steps { is_on_board(other, board.lemmas) and gaps.has(other.id) }
    invariant every id, _ in gaps {
      any other in steps { other.id == id }
    }

    invariant every other in waiting { is_strongest(other, found) }
    invariant every other in steps { is_strongest(other, found) }
    invariant every lemma in board.lemmas {
      gaps.has(lemma.id) or has_way_up(lemma.id, waiting, found)
    }

    gaps[step.id] = gaps_under(step, gaps)
    waiting.retain(other => other.id != step.id)
    steps.push(step)
  }

  prove every lemma in board.lemmas { gaps.has(lemma.id) or found.of(lemma.id).rank < 0 } by {
    gets_its_turn(board, found, waiting, gaps, lemma)
  }

  Plan { steps }
}

// If the lemma has earned a standing, one of these steps gets it there on lemmas that got theirs
// sooner.
spec fn has_way_up(id: Id, steps: [Step], found: Standings) -> Bool {
  found.of(id).rank < 0
    or any step in steps { step.id == id and came_sooner(step.assumes(), id, found) }
}

spec fn came_sooner(assumes: [Id], id: Id, found: Standings) -> Bool {
  every assumed in assumes {
    found.of(assumed).rank >= 0 and found.turn(assumed) < found.turn(id)
  }
}

proof fn an_argument_earns_it(lemma: Lemma, found: Standings) {
  require is_right(lemma, found) and found.of(lemma.id) is not :refuted | :unproved | :given
  require any argument in lemma.arguments { argument.counts() }

  claim any argument in lemma.arguments {
    argument.counts()
      and found.through(argument) == found.of(lemma.id)
      and came_sooner(argument.assumes, lemma.id, found)
  }
}

// Once no step is ready, each lemma that has earned a standing has been given one.
proof fn gets_its_turn(
  board: Board,
  found: Standings,
  waiting: [Step],
  gaps: Map<Id, Set<Id>>,
  lemma: Lemma,
) {
  require every step in waiting {
    is_on_board(step, board.lemmas) and any id in step.assumes() { not gaps.has(id) }
  }

  require every other in board.lemmas { gaps.has(other.id) or has_way_up(other.id, waiting, found) }
  require board.lemmas.has(lemma)
  decreases found.turn(lemma.id)

  claim gaps.has(lemma.id) or found.of(lemma.id).rank < 0

  prove every other in board.lemmas {
    if found.turn(other.id) < found.turn(lemma.id) {
      gaps.has(other.id) or found.of(other.id).rank < 0
    }
  } by {
    gets_its_turn(board, found, waiting, gaps, other)
  }
}

fn candidates(lemma: Lemma, found: Standings, flaws: Flaws) -> List<Step> {
  claim every step in result { is_step_for(step, lemma) }
  claim if is_right(lemma, found) {
    every step in result { is_strongest(step, found) }
  }

  claim if is_right(lemma, found) { has_way_up(lemma.id, result, found) }

  id = lemma.id
  if lemma.is_refuted { return [Step { id, basis: :nothing }] }
  if lemma.is_accepted { return [Step { id, basis: :given }] }
  standing = found.of(id)
  strongest = lemma.arguments.filter(it => it.counts() and found.through(it) == standing)

  // An unproved lemma's arguments all earn nothing, so only their flaws tell them apart.
  best = strongest.filter(it => standing != :unproved or flaws.of(id, it) is none)
  if best.is_empty() { return [Step { id, basis: :nothing }] }
  steps = best.map(argument => Step { id, basis: :argument(argument) })

  // The argument by which the lemma got its standing is among the best, and so it has a step.
  prove every at, argument in best {
    steps[at].id == id and steps[at].assumes() == argument.assumes
  }

  prove every at, argument in best {
    if came_sooner(argument.assumes, id, found) { came_sooner(steps[at].assumes(), id, found) }
  }

  prove if is_right(lemma, found) and standing.rank >= 0 {
    any argument in best { came_sooner(argument.assumes, id, found) }
  } by {
    prove lemma.arguments.has(best[0]) and best[0].counts()
    an_argument_earns_it(lemma, found)
  }

  steps
}

// Looks only at the steps whose assumptions all have their own step already. A tie goes by number,
// since the cards' order changes with every drag.
fn easiest(waiting: [Step], gaps: Map<Id, Set<Id>>) -> Step? {
  claim if result is some(step) {
    waiting.has(step) and every id in step.assumes() { gaps.has(id) }
  } else {
    every step in waiting {
      any id in step.assumes() { not gaps.has(id) }
    }
  }

  ready = waiting.filter(step => step.assumes().all(id => gaps.has(id)))
  ready.min_by(step => (gaps_under(step, gaps).size, step.id))
}

fn gaps_under(step: Step, gaps: Map<Id, Set<Id>>) -> Set<Id> {
  var under = Set<Id>()
  if step.is_gap() { under.add(step.id) }
  for id in step.assumes() {
    for gap in gaps[id] { under.add(gap) }
  }

  under
}

pub fn Plan.basis(self, id: Id) -> Basis {
  claim if @covers(id) { @steps.has(Step { id, basis: result }) }

  @steps.first_where(step => step.id == id)?.basis else :nothing
}

// It has the plan's step for the goal, and for all that any of its steps assumes, and no other.
pub spec fn is_route(route: [Step], plan: Plan, goal: Id) -> Bool {
  (every step in route { plan.steps.has(step) }) and every step in plan.steps {
    route.has(step) == (step.id == goal or any user in route { user.assumes().has(step.id) })
  }
}

// The goal's step, and all the steps that it rests on, from the bottom up.
pub fn Plan.route(self, goal: Id) -> List<Step> {
  claim is_route(result, self, goal)
  claim result.all_distinct(step => step.id)

  var needed: List<Id> = [goal]
  for at, step in reverse @steps {
    invariant needed.has(goal)
    invariant every id in needed {
      id == goal or any user in @steps { needed.has(user.id) and user.assumes().has(id) }
    }

    invariant every done in at..@steps.size {
      if needed.has(@steps[done].id) {
        every id in @steps[done].assumes() { needed.has(id) }
      }
    }

    if needed.has(step.id) { needed.extend(step.assumes()) }
  }

  @steps.filter(step => needed.has(step.id))
}
