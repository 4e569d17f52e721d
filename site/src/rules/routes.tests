import ../helpers/sketches { Entries, SmallId, board_of, generated_board }
import ./standings { assess }
import ./surveys { Survey }

fn plan_for(board: Board) -> Plan { Plan(board, assess(board), Flaws(board)) }

// The gaps under the first lemma.
fn gaps_of(rows: [Str]) -> List<Id> { Survey(board_of(rows)).gaps(1).map(step => step.id).sorted() }

test "a gap is a conjecture or an unchecked argument, and is listed once" {
  expect gaps_of([""]) == [1]
  expect gaps_of(["checked 2 3 5", "written 4", "checked 4", "", "given, checked 6", ""]) == [2, 4]
}

test "work that the goal doesn't rest on isn't a gap" {
  expect gaps_of(["checked 2, sketched 3", "written", "", "sketched 1", "sketched 2"]) == [2]
}

test "the strongest route is taken, even if a weaker one is shorter" {
  expect gaps_of(["checked 2, checked 3 4", "", "written", "written"]) == [3, 4]
}

test "of two routes that are as strong, the one with fewer gaps is taken" {
  expect gaps_of(["checked 2 3, checked 4", "written", "written", "checked 5", "written"]) == [5]
}

test "tidying a lane doesn't change which gaps are listed" {
  var board = board_of(["checked 2, checked 3", "written", "written"])
  expect Survey(board).gaps(1).map(step => step.id) == [2]
  board.reorder(3, 2)
  expect Survey(board).gaps(1).map(step => step.id) == [2]
}

test "where a route is broken, the gap is the lemma that needs a new argument" {
  expect gaps_of(["checked 2 4", "checked 3", "refuted", "sketched"]) == [2, 4]
  expect gaps_of(["checked 2", "checked 3", "checked 2"]) == [2]
}

test "a route goes through an equivalence and not round it" {
  expect gaps_of(["checked 2", "checked 1, checked 3", ""]) == [3]
}

test "doing all that's listed settles the goal" (entries: Entries, goal: SmallId) {
  var board = generated_board(entries)
  (plan, gaps) = (plan_for(board), Survey(board).gaps(goal))
  expect plan.steps.map(step => step.id).sorted() == [1, 2, 3, 4, 5, 6]
  expect gaps.is_empty() == assess(board).of(goal).is_settled()
  if assess(board).of(goal) == :refuted { return }
  for gap in gaps {
    finished = Argument { title: "Done", stage: :checked, assumes: gap.assumes() }
    board.change(gap.id, it => it.record(finished))
  }

  expect assess(board).of(goal).is_settled()
}

test "a route has no link that's weaker than its goal" (entries: Entries, goal: SmallId) {
  board = generated_board(entries)
  found = assess(board)
  expect plan_for(board).route(goal).all(step => found.of(step.id).rank >= found.of(goal).rank)
}

test "a chosen argument has no flaw, and a lemma goes without only if all of its have one" (
  entries: Entries,
) {
  board = generated_board(entries)
  (plan, found) = (plan_for(board), Flaws(board))
  for lemma in board.lemmas.filter(it => it.lane() is :stage(_)) {
    sound = found.pruned(lemma).arguments
    if plan.basis(lemma.id) is :argument(chosen) {
      expect sound.has(chosen)
    } else {
      expect sound.is_empty()
    }
  }
}

test "the order of the cards makes no difference to a plan" (
  entries: Entries,
  moved: List<SmallId>,
) {
  var board = generated_board(entries)
  before = plan_for(board)
  for id in moved { board.reorder(id, none) }
  expect plan_for(board).steps == before.steps
}
