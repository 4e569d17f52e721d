// Shows two lemmas that may be one, and asks whose words to keep.
import ../rules/boards { Board }
import ../rules/doubts { Answer, Answers, Kept }
import ../rules/lemmas { Id }
import ../rules/pairings { Pair }
import ../rules/rewordings
import ../wording
import ./questions { StakeList }
import ./review_parts { Group }
import ./sides { LemmaSide, Sides }

pub view DoubtList(pairs: [Pair], mine: Board, theirs: Board, edit answers: Answers) {
  if pairs.is_empty() { return }
  <Group class="doubts" heading="In doubt">
    <p class="muted">
      "Until you answer, the rest of this review takes each pair to be one claim."
    </p>
    for pair in pairs key pair.mine.id {
      <Doubt
        pair={pair}
        mine={mine}
        theirs={theirs}
        answer={doubts.answer_to(pair, @answers)}
        on.answer={@answers[pair.theirs.id] = value}
      />
    }
  </Group>
}

pub fn go_to(pair: Pair) { Window.focus("doubt-{pair.mine.id}") }

view Doubt(pair: Pair, mine: Board, theirs: Board, answer: Answer, on.answer: Answer) {
  live name = wording.label(pair.mine.id)

  <div class="doubt" id="doubt-{pair.mine.id}" tabindex="-1">
    <Sides>
      <LemmaSide lemma={pair.mine}><span class="whose">"My {@name}"</span></LemmaSide>
      <LemmaSide lemma={pair.theirs}>
        <span class="whose">"Their {wording.label(pair.theirs.id)}"</span>
      </LemmaSide>
    </Sides>
    <div class="options" role="radiogroup" aria-label="Words for {@name}">
      for kept in Kept.all {
        <label>
          <input
            type="radio"
            name="kept-{pair.mine.id}"
            checked={answer.kept == kept}
            on.change={on.answer(Answer { ..answer, kept })}
          />
          {kept.label}
        </label>
      }
    </div>
    if answer.restates(pair) {
      <div class="options" role="radiogroup" aria-label="Is {@name} still the same claim?">
        <span class="muted">"The statements differ:"</span>
        for is_new_claim in [false, true] {
          <label>
            <input
              type="radio"
              name="claim-{pair.mine.id}"
              checked={answer.is_new_claim == is_new_claim}
              on.change={on.answer(Answer { ..answer, is_new_claim })}
            />
            if is_new_claim { "New claim" } else { "Same claim" }
          </label>
        }
      </div>
      if answer.kept == :theirs {
        <Stakes whose="your" board={mine} id={pair.mine.id}/>
      } else {
        <Stakes whose="their" board={theirs} id={pair.theirs.id}/>
      }
    }
  </div>
}

view Stakes(whose: Str, board: Board, id: Id) {
  live stakes = rewordings.stakes(board, id)

  <div class="stakes muted">
    if @stakes.is_empty() {
      <p>"A new claim takes nothing back on {whose} board."</p>
    } else {
      <p>
        "A new claim takes these back on {whose} board, and a checked argument goes back to Written."
      </p>
      <StakeList stakes={@stakes}/>
    }
  </div>
}
