// Chooses one argument for each lemma, and follows those choices down from a goal to find its gaps.
import ./boards { Board }
import ./flaws { Flaws }
import ./lemmas { Argument, Id, Lemma, Stage }
import ./standings { Standings }

// What a lemma rests on. It's `nothing` for a conjecture, or if every argument has a flaw.
pub type Basis = given | argument(Argument) | nothing

pub data Step { key id: Id, basis: Basis }

pub fn Step.assumes(self) -> [Id] {
  if @basis is :argument(argument) { argument.assumes } else { [] }
}

// How far this one step has got, whatever it assumes.
pub fn Step.stage(self) -> Stage {
  match @basis {
    :given => :checked
    :argument(argument) => argument.stage
    :nothing => :conjectured
  }
}

pub fn Step.is_gap(self) -> Bool { @stage() != :checked }

// The step makes nothing up.
pub spec fn is_on_board(step: Step, all: [Lemma]) -> Bool {
  any lemma in all { is_step_for(step, lemma) }
}

pub spec fn is_step_for(step: Step, lemma: Lemma) -> Bool {
  step.id == lemma.id and match step.basis {
    :given => lemma.is_given()
    :argument(argument) => not lemma.is_refuted and lemma.arguments.has(argument)
    :nothing => true
  }
}

// Each step assumes only earlier ones, so nothing is left out and nothing is circular.
pub spec fn is_in_order(steps: [Step]) -> Bool {
  every at, step in steps {
    every id in step.assumes() {
      any earlier in 0..at { steps[earlier].id == id }
    }
  }
}

// The step that's chosen for each lemma.
pub type Plan { pub readonly steps: List<Step> }
  claim is_in_order(@steps)
  claim every at, step in @steps {
    every earlier in 0..at { @steps[earlier].id != step.id }
  }

// Each lemma gets an argument that earns its standing. Of those, it gets the one that leaves fewest
// gaps, given the choices below it.
pub fn Plan.new(board: Board, found: Standings, flaws: Flaws) -> Plan {
  claim every step in result.steps { is_on_board(step, board.lemmas) }

  var waiting = board.lemmas.flat_map(lemma => candidates(lemma, found, flaws))
  var steps = List<Step>(), gaps = Map<Id, Set<Id>>()
  while easiest(waiting, gaps) is some(step) {
    invariant is_in_order(steps)
    invariant every other in waiting { is_on_board(other, board.lemmas) and not gaps.has(other.id) }
    invariant every other in steps { is_on_board(other, board.lemmas) and gaps.has(other.id) }
    invariant every id, _ in gaps {
      any other in steps { other.id == id }
    }

    gaps[step.id] = gaps_under(step, gaps)
    waiting.retain(other => other.id != step.id)
    steps.push(step)
  }

  Plan { steps }
}

fn candidates(lemma: Lemma, found: Standings, flaws: Flaws) -> List<Step> {
  claim every step in result { is_step_for(step, lemma) }

  id = lemma.id
  if lemma.is_refuted { return [Step { id, basis: :nothing }] }
  if lemma.is_accepted { return [Step { id, basis: :given }] }
  best =
    lemma.arguments.filter(it => flaws.of(id, it) is none and found.through(it) == found.of(id))
  if best.is_empty() { return [Step { id, basis: :nothing }] }
  best.map(argument => Step { id, basis: :argument(argument) })
}

// Looks only at the steps whose assumptions all have their own step already.
fn easiest(waiting: [Step], gaps: Map<Id, Set<Id>>) -> Step? {
  claim if result is some(step) {
    waiting.has(step) and every id in step.assumes() { gaps.has(id) }
  }

  ready = waiting.filter(step => step.assumes().all(id => gaps.has(id)))
  ready.min_by(step => gaps_under(step, gaps).size)
}

fn gaps_under(step: Step, gaps: Map<Id, Set<Id>>) -> Set<Id> {
  var under = Set<Id>()
  if step.is_gap() { under.add(step.id) }
  for id in step.assumes() {
    for gap in gaps[id] { under.add(gap) }
  }

  under
}

pub fn Plan.basis(self, id: Id) -> Basis {
  @steps.first_where(step => step.id == id)?.basis else :nothing
}

// It has the plan's step for the goal, and for all that any of its steps assumes, and no other.
pub spec fn is_route(route: [Step], plan: Plan, goal: Id) -> Bool {
  (every step in route { plan.steps.has(step) }) and every step in plan.steps {
    route.has(step) == (step.id == goal or any user in route { user.assumes().has(step.id) })
  }
}

// The goal's step, and all the steps that it rests on, from the bottom up.
pub fn Plan.route(self, goal: Id) -> List<Step> {
  claim is_route(result, self, goal)
  claim result.all_distinct(step => step.id)

  var needed: List<Id> = [goal]
  for at, step in reverse @steps {
    invariant needed.has(goal)
    invariant every id in needed {
      id == goal or any user in @steps { needed.has(user.id) and user.assumes().has(id) }
    }

    invariant every done in at..@steps.size {
      if needed.has(@steps[done].id) {
        every id in @steps[done].assumes() { needed.has(id) }
      }
    }

    if needed.has(step.id) { needed.extend(step.assumes()) }
  }

  @steps.filter(step => needed.has(step.id))
}

// The widest gaps come first.
pub fn Plan.gaps(self, goal: Id) -> List<Step> {
  claim if @route(goal) returns route {
    is_permutation(result, route.filter(step => step.is_gap()))
  }

  @route(goal).filter(step => step.is_gap()).sorted_by(step => step.stage().rank)
}
