// The rules of the brief, each proved of any standings that are right. `assess` claims that its
// are.
import ./boards { Board, is_combination, is_refutation, is_reopening }
import ./drafts { Draft, is_as_drafted, is_new_conjecture }
import ./lemmas { Argument, Id, Lemma, Stage, is_combined }
import ./routes { Plan, Step, is_on_board, is_plan_for, is_route }
import ./standings { Standings, are_right, is_hoped, is_right }

spec fn is_complete_proof(argument: Argument, found: Standings) -> Bool {
  argument.stage == :checked
    and every id in argument.assumes { found.of(id) is :established | :given }
}

pub proof fn established_means_a_complete_proof(board: Board, found: Standings, lemma: Lemma) {
  require are_right(board.lemmas, found) and board.lemmas.has(lemma)

  claim (found.of(lemma.id) == :established)
    == (not lemma.is_refuted
      and not lemma.is_accepted
      and any argument in lemma.arguments { is_complete_proof(argument, found) })
}

// None of these lemmas is given, and each checked argument for one of them assumes one of them.
spec fn is_circle(board: Board, circle: [Id]) -> Bool {
  every lemma in board.lemmas {
    if circle.has(lemma.id) {
      not lemma.is_accepted and every argument in lemma.arguments {
        argument.stage != :checked or any id in argument.assumes { circle.has(id) }
      }
    }
  }
}

pub proof fn circles_establish_nothing(board: Board, found: Standings, circle: [Id], lemma: Lemma) {
  require are_right(board.lemmas, found) and board.lemmas.has(lemma)
  require is_circle(board, circle) and circle.has(lemma.id)
  decreases found.turn(lemma.id)

  claim found.of(lemma.id) is not :established | :given

  // To be established, it would have to lean on a member of the circle that was established sooner.
  prove every other in board.lemmas {
    if circle.has(other.id) and found.turn(other.id) < found.turn(lemma.id) {
      found.of(other.id) is not :established | :given
    }
  } by {
    circles_establish_nothing(board, found, circle, other)
  }
}

pub proof fn refuting_marks_nothing_else_false(
  first: Board,
  was: Standings,
  second: Board,
  now: Standings,
  refuted: Id,
) {
  require are_right(first.lemmas, was) and are_right(second.lemmas, now)
  require is_refutation(first, second, refuted)

  claim every lemma in first.lemmas {
    lemma.id == refuted or (now.of(lemma.id) == :refuted) == (was.of(lemma.id) == :refuted)
  }
}

// The harm to rule out is that a refutation makes some lemma look safer than it did.
pub proof fn refuting_strengthens_nothing(
  first: Board,
  was: Standings,
  second: Board,
  now: Standings,
  refuted: Id,
  at: Size,
) {
  require are_right(first.lemmas, was) and are_right(second.lemmas, now)
  require is_refutation(first, second, refuted) and at < first.lemmas.size
  decreases now.turn(first.lemmas[at].id)

  claim now.of(first.lemmas[at].id).rank <= was.of(first.lemmas[at].id).rank

  // All that it leans on got its standing sooner, and so stood at least as high before.
  prove every other_at, other in first.lemmas {
    if now.turn(other.id) < now.turn(first.lemmas[at].id) {
      now.of(other.id).rank <= was.of(other.id).rank
    }
  } by {
    refuting_strengthens_nothing(first, was, second, now, refuted, other_at)
  }
}

// The harm to rule out is that a new claim keeps any of the credit, or the blame, of the old one.
pub proof fn a_new_claim_starts_afresh(first: Board, second: Board, now: Standings, id: Id) {
  require is_reopening(first, second, id) and first.has(id) and are_right(second.lemmas, now)

  claim now.of(id) is not :established | :given | :refuted
  claim every lemma in second.lemmas {
    every argument in lemma.arguments {
      argument.stage != :checked or (lemma.id != id and not argument.assumes.has(id))
    }
  }
}

// Withdrawing a refutation lets arguments count again, and none of those may be a complete proof.
pub proof fn a_new_claim_establishes_nothing(
  first: Board,
  was: Standings,
  second: Board,
  now: Standings,
  id: Id,
  at: Size,
) {
  require are_right(first.lemmas, was) and are_right(second.lemmas, now)
  require is_reopening(first, second, id) and at < first.lemmas.size
  decreases now.turn(first.lemmas[at].id)

  claim if now.of(first.lemmas[at].id).is_settled() {
    was.of(first.lemmas[at].id) == now.of(first.lemmas[at].id)
  }

  // All that it leans on got its standing sooner, and so was settled before.
  prove every other_at, other in first.lemmas {
    if now.turn(other.id) < now.turn(first.lemmas[at].id) and now.of(other.id).is_settled() {
      was.of(other.id).is_settled()
    }
  } by {
    a_new_claim_establishes_nothing(first, was, second, now, id, other_at)
  }
}

// The harm to rule out is that combining two cards proves their claim, where neither card did. It
// would, if an argument from one for the other lost that assumption.
pub proof fn combining_invents_no_proof(
  first: Board,
  was: Standings,
  second: Board,
  now: Standings,
  place: Size,
  kept: Id,
  at: Size,
) {
  require are_right(first.lemmas, was) and are_right(second.lemmas, now)
  require is_combination(first, second, place, kept) and at < second.lemmas.size
  require now.turn(second.lemmas[at].id) <= now.turn(kept)
  decreases now.turn(second.lemmas[at].id)

  spec id = second.lemmas[at].id
  claim now.of(id).rank <= was.of(id).rank
    or (id == kept and now.of(id).rank <= was.of(first.lemmas[place].id).rank)

  // All that it leans on got its standing before the card that stays, and so owes that nothing.
  prove every other_at, other in second.lemmas {
    if now.turn(other.id) < now.turn(id) { now.of(other.id).rank <= was.of(other.id).rank }
  } by {
    combining_invents_no_proof(first, was, second, now, place, kept, other_at)
  }

  spec before = first.lemmas.without(place)[at]

  a_combined_card_earns_no_more(before, second.lemmas[at], first.lemmas[place], kept, was, now)
}

proof fn a_combined_card_earns_no_more(
  before: Lemma,
  after: Lemma,
  gone: Lemma,
  kept: Id,
  was: Standings,
  now: Standings,
) {
  require is_combined(before, after, gone, kept) and now.turn(after.id) <= now.turn(kept)
  require is_right(before, was) and is_right(gone, was) and is_right(after, now)
  require every argument in after.arguments {
    every id in argument.assumes {
      now.turn(id) >= now.turn(after.id) or now.of(id).rank <= was.of(id).rank
    }
  }

  claim now.of(after.id).rank <= was.of(after.id).rank
    or (after.id == kept and now.of(kept).rank <= was.of(gone.id).rank)

  // An argument that leans only on earlier lemmas doesn't assume the card that stays, so it's as
  // it was.
  prove every argument in after.arguments {
    argument.assumes.has(kept)
      or before.arguments.has(argument)
      or (after.id == kept and gone.arguments.has(argument))
  }

  prove if is_hoped(after, :conjectured) { is_hoped(before, :conjectured) }
}

// The harm to rule out is that saving a form makes a complete proof of an argument that wasn't one.
pub proof fn saving_invents_no_proof(
  draft: Draft,
  first: Board,
  saved: Argument,
  second: Board,
  now: Standings,
) {
  require is_as_drafted(saved, draft, first) and are_right(second.lemmas, now)
  require any lemma in second.lemmas { lemma.arguments.has(saved) }
  require every lemma in second.lemmas { first.has(lemma.id) or is_new_conjecture(lemma, first) }
  require is_complete_proof(saved, now)

  claim is_complete_proof(draft.argument, now) and draft.new_assumptions.is_empty()
  claim every id in draft.argument.assumes { first.has(id) }
}

// The gap's lemma is now settled, or else its argument has been checked.
spec fn is_closed(gap: Step, later: Board, now: Standings) -> Bool {
  now.of(gap.id).is_settled()
    or (gap.basis is :argument(argument)
      and is_on_board(
        Step { id: gap.id, basis: :argument(Argument { ..argument, stage: :checked }) },
        later.lemmas,
      ))
}

// No work is left off a list of gaps. On any later board where they're closed, and the rest of the
// route is still there, every step of the route is settled.
pub proof fn closing_the_gaps_is_enough(
  plan: Plan,
  goal: Id,
  route: [Step],
  later: Board,
  now: Standings,
  at: Size,
) {
  require is_route(route, plan, goal) and are_right(later.lemmas, now)
  require every step in route {
    if step.is_gap() { is_closed(step, later, now) } else { is_on_board(step, later.lemmas) }
  }

  require at < plan.steps.size and route.has(plan.steps[at])
  decreases at

  claim now.of(plan.steps[at].id) is :established | :given

  // The steps that it assumes come earlier in the plan.
  prove every earlier in 0..at {
    if route.has(plan.steps[earlier]) { now.of(plan.steps[earlier].id).is_settled() }
  } by {
    closing_the_gaps_is_enough(plan, goal, route, later, now, earlier)
  }

  a_finished_step_is_settled(plan.steps[at], later, now)
}

proof fn a_finished_step_is_settled(step: Step, later: Board, now: Standings) {
  require are_right(later.lemmas, now)
  require if step.is_gap() { is_closed(step, later, now) } else { is_on_board(step, later.lemmas) }
  require every id in step.assumes() { now.of(id).is_settled() }

  claim now.of(step.id).is_settled()
}

// No work is listed that the goal doesn't rest on. Any lemmas that include the goal, and all that
// their steps assume, include the whole route.
pub proof fn a_route_has_nothing_spare(
  plan: Plan,
  goal: Id,
  route: [Step],
  enough: [Id],
  at: Size,
) {
  require is_route(route, plan, goal) and enough.has(goal)
  require every step in plan.steps {
    if enough.has(step.id) {
      every id in step.assumes() { enough.has(id) }
    }
  }

  require at < plan.steps.size and route.has(plan.steps[at])
  decreases plan.steps.size - at

  claim enough.has(plan.steps[at].id)

  // The step that assumes it comes later in the plan.
  prove every later in at + 1..plan.steps.size {
    if route.has(plan.steps[later]) { enough.has(plan.steps[later].id) }
  } by {
    a_route_has_nothing_spare(plan, goal, route, enough, later)
  }
}

// The harms to rule out are "No gaps" of a goal that isn't settled, and gaps under one that is.
pub proof fn no_gaps_means_settled(
  board: Board,
  found: Standings,
  plan: Plan,
  goal: Id,
  route: [Step],
) {
  require are_right(board.lemmas, found) and is_plan_for(plan, board.lemmas, found)
  require board.has(goal) and is_route(route, plan, goal)

  claim found.of(goal).is_settled() == every step in route { not step.is_gap() }

  if found.of(goal).is_settled() {
    // A settled lemma's step assumes only settled ones, so the route never leaves them.
    settled = plan.steps.map(step => step.id).filter(id => found.of(id).is_settled())
    prove every step in plan.steps { settled.has(step.id) == found.of(step.id).is_settled() }
    prove every step in plan.steps {
      if found.of(step.id).is_settled() {
        not step.is_gap() and every id in step.assumes() { found.of(id).is_settled() }
      }
    }

    prove every at, step in plan.steps {
      if route.has(step) { settled.has(step.id) }
    } by {
      a_route_has_nothing_spare(plan, goal, route, settled, at)
    }
  } else if route.all(step => not step.is_gap())
      and plan.steps.find_where(step => step.id == goal) is some(at) {
    closing_the_gaps_is_enough(plan, goal, route, board, found, at)
  }
}
