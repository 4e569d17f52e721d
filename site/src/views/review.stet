// Shows what merging a colleague's board would do, and takes the person's choices.
import widgets/dialog
import widgets/toasts
import ../desk
import ../prompts
import ../rules/boards { Board }
import ../rules/comparisons
import ../rules/doubts { Answers }
import ../rules/merges { Merge, Picks }
import ../rules/pairings
import ./additions { Additions }
import ./badges { StandingBadge }
import ./differences { Differences }
import ./doubt_list { DoubtList }
import ./mentions { Name }

pub view Review(start: Board, theirs: Board) {
  var mine = start
  var restarts = 0

  // The choices were about a board that has gone, so none of them is kept.
  task follow_board {
    restart on desk.survey.board

    if desk.survey.board == @mine { return }
    @mine = copy desk.survey.board
    @restarts += 1
  }

  fn finish(merged: Board) {
    if not desk.merge(copy @mine, merged) { return }
    toasts.show(
      if merged == @mine { "Your board is as it was." } else { "The boards were merged." }
    )
    prompts.close()
  }

  // A stray click outside an AlertDialog doesn't throw the choices away.
  <dialog.AlertDialog class="review" aria-label="Review the merge" on.close={prompts.close()}>
    <Choices
      key={@restarts}
      mine={@mine}
      theirs={theirs}
      is_restarted={@restarts > 0}
      on.merge={finish(value)}
    />
  </dialog.AlertDialog>
}

view Choices(mine: Board, theirs: Board, is_restarted: Bool, on.merge: Board) {
  var answers = Answers()
  var picks = Picks {}
  live pairs = pairings.pair_lemmas(mine, theirs)
  live in_doubt = @pairs.filter(pair => pair.is_in_doubt())
  live open = @in_doubt.filter(pair => doubts.is_open(pair, @answers))
  live found = comparisons.compare(doubts.align(mine, theirs, @pairs, @answers))
  live merge = Merge(@found, @picks)
  live is_needless = @in_doubt.is_empty() and @found.is_empty()

  <div class="choices">
    <h2 tabindex="-1" autofocus>"Review the merge"</h2>
    if is_restarted {
      <p class="alert warning" role="alert">
        "Another tab has changed your board, so this review has started again."
      </p>
    }
    if @is_needless {
      <p>"There's nothing to merge. Your board has all that's in this file."</p>
    } else {
      <button class="link skip" on.click={Window.focus("forecast")}>"Skip to the outcome"</button>
    }
    <DoubtList pairs={@in_doubt} mine={mine} theirs={theirs} answers={edit @answers}/>
    <Differences found={@found} merge={@merge} picks={edit @picks}/>
    <Additions found={@found} merge={@merge} picks={edit @picks}/>
  </div>
  if @is_needless {
    <footer><button on.click={prompts.close()}>"Close"</button></footer>
    return
  }
  <Forecast mine={mine} merged={@merge.board}/>
  <footer>
    if @open.first() is some(next) {
      <button class="link" on.click={doubt_list.go_to(next)}>
        "Answer {@open.size.with_noun("doubt", "doubts")} first"
      </button>
    }
    <button on.click={prompts.close()}>"Cancel"</button>
    <button class="primary" disabled={not @open.is_empty()} on.click={on.merge(copy @merge.board)}>
      "Merge"
    </button>
  </footer>
}

view Forecast(mine: Board, merged: Board) {
  live shifts = merges.shifts(mine, merged)

  <section class="forecast" id="forecast" tabindex="0" aria-label="Changes of standing">
    <h3 class="eyebrow" aria-live="polite">
      if @shifts.is_empty() {
        "No standing of yours would change"
      } else {
        "{@shifts.size.with_noun("standing", "standings")} of yours would change"
      }
    </h3>
    <ul>
      for shift in @shifts {
        <li>
          <Name id={shift.id} board={merged}/>
          <span class="shift">
            <StandingBadge standing={shift.from}/>" to "<StandingBadge standing={shift.to}/>
          </span>
        </li>
      }
    </ul>
  </section>
}
