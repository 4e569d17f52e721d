// The rules that must hold of a merge, from the two boards that go in to the one that comes out.
import unicode
import ./boards { Board }
import ./comparisons { compare, is_renumbering }
import ./doubts {
  Alignment, Answers, Loss, align, answer_to, is_alignment, is_open, is_renewed, losses,
}
import ./lemmas { Argument, Id, Lemma }
import ./merges { Merge, Picks, is_merge, is_mine, is_theirs }
import ./pairings { Pair, is_pairing, pair_lemmas }

// All that goes into a merge, and what each stage makes of it.
pub data Merging {
  mine: Board,
  theirs: Board,
  answers: Answers,
  picks: Picks,
  pairs: List<Pair>,
  aligned: Alignment,
  merge: Merge,
}

spec fn Merging.is_finished(self) -> Bool {
  is_pairing(@pairs, @mine, @theirs)
    and (every pair in @pairs { not is_open(pair, @answers) })
    and is_alignment(@aligned, @mine, @theirs, @pairs, @answers)
    and is_merge(@merge, @aligned, @picks)
}

// So the rules below are about the real stages, in the order that the review runs them.
pub proof fn the_stages_fit_together(mine: Board, theirs: Board, answers: Answers, picks: Picks) {
  claim if pair_lemmas(mine, theirs) returns pairs
      and align(mine, theirs, pairs, answers) returns aligned
      and compare(aligned) returns found
      and Merge(found, picks) returns merge {
    Merging { mine, theirs, answers, picks, pairs, aligned, merge }.is_finished()
      == every pair in pairs { not is_open(pair, answers) }
  }
}

// A lemma that has no statement claims what its name says.
spec fn is_same_claim(first: Lemma, second: Lemma) -> Bool {
  unicode.trim(first.statement) == unicode.trim(second.statement)
    and (unicode.trim(first.statement) != unicode.trim("")
      or unicode.trim(first.title) == unicode.trim(second.title))
}

spec fn Merging.calls_same(self, pair: Pair) -> Bool {
  @answers.get(pair.theirs.id) is some(answer)
    and answer.kept is some(:mine | :theirs)
    and answer.is_new_claim == false
}

// My lemma `id` still makes the claim that it did, or one that I called the same.
spec fn Merging.keeps_my_claim(self, id: Id) -> Bool {
  (any pair in @pairs { pair.mine.id == id and @calls_same(pair) }) or any was in @mine.lemmas {
    was.id == id and any now in @merge.board.lemmas { now.id == id and is_same_claim(was, now) }
  }
}

// So does the lemma that their `id` has become.
spec fn Merging.keeps_their_claim(self, id: Id) -> Bool {
  (any pair in @pairs {
    pair.theirs.id == id and @merge.numbers.get(id) == pair.mine.id and @calls_same(pair)
  })
    or any was in @theirs.lemmas {
      was.id == id and any now in @merge.board.lemmas {
        @merge.numbers.get(id) == now.id and is_same_claim(was, now)
      }
    }
}

spec fn Merging.is_my_check(self, argument: Argument, owner: Id) -> Bool {
  (any my in @mine.lemmas { my.id == owner and my.arguments.has(argument) })
    and @keeps_my_claim(owner)
    and every id in argument.assumes { @keeps_my_claim(id) }
}

spec fn Merging.is_their_check(self, argument: Argument, owner: Id) -> Bool {
  any their in @theirs.lemmas {
    @merge.numbers.get(their.id) == owner
      and @keeps_their_claim(their.id)
      and any source in their.arguments {
        is_renumbering(source, argument, @merge.numbers)
          and every id in source.assumes { @keeps_their_claim(id) }
      }
  }
}

spec fn Merging.my_losses(self) -> [Loss] { losses(@pairs, @answers, :theirs) }

spec fn Merging.their_losses(self) -> [Loss] { losses(@pairs, @answers, :mine) }

// The harm to rule out is that an argument ends up checked for claims that nobody checked it for.
pub proof fn a_merge_invents_no_check(run: Merging, lemma: Lemma, argument: Argument) {
  require run.is_finished() and run.merge.board.lemmas.has(lemma) and lemma.arguments.has(argument)
  require argument.stage == :checked

  claim run.is_my_check(argument, lemma.id) or run.is_their_check(argument, lemma.id)

  if is_mine(argument, lemma.id, run.aligned.mine) {
    prove every at, my in run.aligned.mine.lemmas {
      every place, source in my.arguments {
        if source == argument { run.is_my_check(argument, my.id) }
      }
    } by {
      my_check_stands(run, at, place)
    }
  } else {
    prove every at, their in run.aligned.theirs.lemmas {
      every place, source in their.arguments {
        if run.merge.numbers.get(their.id) == lemma.id
            and is_renumbering(source, argument, run.merge.numbers) {
          run.is_their_check(argument, lemma.id)
        }
      }
    } by {
      their_check_carries_over(run, at, place, argument, lemma.id)
    }
  }
}

// The harm to rule out is that work of mine is lost without my asking. Unless I choose their words
// or their side of a difference, each of my lemmas at most gains some arguments.
pub proof fn a_merge_loses_nothing_unasked(run: Merging, at: Size) {
  require run.is_finished() and at < run.mine.lemmas.size

  spec was = run.mine.lemmas[at]

  claim at < run.merge.board.lemmas.size and run.merge.board.lemmas[at].id == was.id
  claim if (every _, answer in run.answers { answer.kept != :theirs })
      and (every difference in run.picks.taken { difference.lemma != was.id }) {
    was.arguments.is_prefix_of(run.merge.board.lemmas[at].arguments)
      and was == Lemma { ..run.merge.board.lemmas[at], arguments: was.arguments }
  }
}

pub proof fn merging_its_own_file_changes_nothing(board: Board, answers: Answers, picks: Picks) {
  claim if pair_lemmas(board, board) returns pairs
      and align(board, board, pairs, answers) returns aligned
      and compare(aligned) returns found
      and Merge(found, picks) returns merge {
    (every pair in pairs { not pair.is_in_doubt() }) and found.is_empty() and merge.board == board
  }
}

proof fn my_check_stands(run: Merging, at: Size, place: Size) {
  require run.is_finished()
  require at < run.aligned.mine.lemmas.size and place < run.aligned.mine.lemmas[at].arguments.size
  require run.aligned.mine.lemmas[at].arguments[place].stage == :checked

  claim run.is_my_check(
    run.aligned.mine.lemmas[at].arguments[place],
    run.aligned.mine.lemmas[at].id,
  )

  prove every other_at, my in run.mine.lemmas {
    is_renewed(my.id, run.my_losses()) or run.keeps_my_claim(my.id)
  } by {
    only_a_new_claim_replaces_mine(run, other_at)
  }

  // It's still checked, so no new claim took it back.
  my = run.mine.lemmas[at]
  source = my.arguments[place]
  prove source == run.aligned.mine.lemmas[at].arguments[place]
  prove run.keeps_my_claim(my.id)
  prove every id in source.assumes { run.mine.has(id) and not is_renewed(id, run.my_losses()) }
  prove every id in source.assumes { run.keeps_my_claim(id) }
}

proof fn their_check_carries_over(
  run: Merging,
  at: Size,
  place: Size,
  argument: Argument,
  owner: Id,
) {
  require run.is_finished() and argument.stage == :checked
  require at < run.aligned.theirs.lemmas.size
    and place < run.aligned.theirs.lemmas[at].arguments.size
  require run.merge.numbers.get(run.aligned.theirs.lemmas[at].id) == owner
  require is_renumbering(
    run.aligned.theirs.lemmas[at].arguments[place],
    argument,
    run.merge.numbers,
  )

  claim run.is_their_check(argument, owner)

  prove every other_at, their in run.theirs.lemmas {
    if run.merge.numbers.has(their.id) {
      is_renewed(their.id, run.their_losses()) or run.keeps_their_claim(their.id)
    }
  } by {
    only_a_new_claim_replaces_theirs(run, other_at)
  }

  // It's still checked, so no new claim took it back.
  their = run.theirs.lemmas[at]
  source = their.arguments[place]
  prove source == run.aligned.theirs.lemmas[at].arguments[place]
  prove run.keeps_their_claim(their.id)
  prove every id in source.assumes {
    run.merge.numbers.has(id) and not is_renewed(id, run.their_losses())
  }
}

proof fn only_a_new_claim_replaces_mine(run: Merging, at: Size) {
  require run.is_finished() and at < run.mine.lemmas.size

  claim is_renewed(run.mine.lemmas[at].id, run.my_losses())
    or run.keeps_my_claim(run.mine.lemmas[at].id)

  (my, now) = (run.mine.lemmas[at], run.merge.board.lemmas[at])
  if run.pairs.first_where(pair => pair.mine.id == my.id) is some(pair) {
    the_winner_gives_the_words(run, pair, at)
  } else {
    prove every loss in run.my_losses() { loss.lemma != my.id }
    prove now.id == my.id and now.title == my.title and now.statement == my.statement
  }
}

proof fn only_a_new_claim_replaces_theirs(run: Merging, at: Size) {
  require run.is_finished()
    and at < run.theirs.lemmas.size
    and run.merge.numbers.has(run.theirs.lemmas[at].id)

  claim is_renewed(run.theirs.lemmas[at].id, run.their_losses())
    or run.keeps_their_claim(run.theirs.lemmas[at].id)

  their = run.theirs.lemmas[at]
  if run.aligned.partners.has(their.id) {
    prove every pair in run.pairs {
      if pair.theirs.id == their.id
          and run.merge.numbers.get(their.id) == pair.mine.id
          and answer_to(pair, run.answers).kept != :both {
        is_renewed(their.id, run.their_losses()) or run.keeps_their_claim(their.id)
      }
    } by {
      a_partner_makes_their_claim(run, pair)
    }
  } else {
    prove every loss in run.their_losses() { loss.lemma != their.id }
  }
}

proof fn a_partner_makes_their_claim(run: Merging, pair: Pair) {
  require run.is_finished() and run.pairs.has(pair) and answer_to(pair, run.answers).kept != :both

  claim is_renewed(pair.theirs.id, run.their_losses())
    or run.calls_same(pair)
    or any now in run.merge.board.lemmas {
      now.id == pair.mine.id and is_same_claim(pair.theirs, now)
    }

  if run.mine.lemmas.find(pair.mine) is some(at) { the_winner_gives_the_words(run, pair, at) }
}

proof fn the_winner_gives_the_words(run: Merging, pair: Pair, at: Size) {
  require run.is_finished()
    and run.pairs.has(pair)
    and at < run.mine.lemmas.size
    and run.mine.lemmas[at].id == pair.mine.id

  spec winner = if answer_to(pair, run.answers).kept == :theirs { pair.theirs } else { pair.mine }

  claim run.mine.lemmas[at] == pair.mine and run.merge.board.lemmas[at].id == pair.mine.id
  claim run.merge.board.lemmas[at].title == winner.title
    and run.merge.board.lemmas[at].statement == winner.statement

  prove every other in run.pairs { other.mine.id != pair.mine.id or other == pair }
  prove every loss in run.my_losses() {
    loss.lemma != pair.mine.id
      or (loss.winner == pair.theirs and answer_to(pair, run.answers).kept == :theirs)
  }

  prove if answer_to(pair, run.answers).kept == :theirs {
    any loss in run.my_losses() { loss.lemma == pair.mine.id }
  }
}
