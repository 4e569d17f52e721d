// A board together with all that's worked out from it.
import ./boards { Board }
import ./flaws { Flaw, Flaws }
import ./guarantees
import ./lemmas { Argument, Id, Lemma }
import ./routes { Plan, Step, is_plan_for }
import ./standings { Standing, Standings, are_right, assess }

pub type Survey {
  pub readonly board: Board,
  pub readonly standings: Standings,
  pub readonly flaws: Flaws,
  pub readonly plan: Plan,
}
  claim are_right(@board.lemmas, @standings)
  claim is_plan_for(@plan, @board.lemmas, @standings)

pub fn Survey.new(board: Board) -> Survey {
  claim result.board == board

  (found, faults) = (assess(board), Flaws(board))
  Survey { board, standings: found, flaws: faults, plan: Plan(board, found, faults) }
}

// What the banner counts and the details list. The widest gaps come first.
pub fn Survey.gaps(self, goal: Id) -> List<Step> {
  claim if @plan.route(goal) returns steps {
    is_permutation(result, steps.filter(step => step.is_gap()))
  }

  claim if @board.has(goal) {
    result.is_empty() == (@standings.of(goal) is :established | :given)
  }

  claim every gap in result { @standings.of(gap.id) is not :established | :given }

  route = @plan.route(goal)
  proof if @board.has(goal) {
    guarantees.no_gaps_means_settled(@board, @standings, @plan, goal, route)
  }

  route.filter(step => step.is_gap()).sorted_by(step => step.stage().rank)
}

// The standing that one argument gives its lemma, and the flaw that holds it back.
pub data Worth { standing: Standing, flaw: Flaw? = none }

// An assumption counts only for what it has earned without the lemma that's being argued for.
pub fn Survey.worth(self, id: Id, argument: Argument) -> Worth {
  if @flaws.of(id, argument) is some(flaw) { return Worth { standing: :unproved, flaw } }
  apparent = @standings.through(argument)

  // What got its standing before this lemma did owes it nothing, which saves assessing again.
  if argument.assumes.all(assumed => @standings.turn(assumed) < @standings.turn(id)) {
    return Worth { standing: apparent }
  }

  unaided = assess(@board.with_refuted(id, true))
  standing = unaided.through(argument)
  if standing == apparent { return Worth { standing } }
  ids = argument.assumes.filter(assumed => unaided.of(assumed).rank < apparent.rank)
  Worth {
    standing,
    flaw: if standing == :unproved { :circular(ids) } else { :partly_circular(ids) },
  }
}

// The assumptions that keep an argument from earning as much as its own stage would.
pub fn Survey.weakest_links(self, argument: Argument) -> List<Id> {
  earned = @standings.through(argument)
  if earned.rank == argument.stage.rank { return [] }
  argument.assumes.filter(id => @standings.of(id) == earned)
}

// A lemma that's both refuted and completely proved shows that there's a mistake on the board.
pub fn Survey.is_contradicted(self, lemma: Lemma) -> Bool {
  lemma.is_refuted and @standings.reaches(lemma, :checked)
}
