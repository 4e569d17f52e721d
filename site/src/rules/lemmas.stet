// One card on the board: a lemma, its arguments, and the lane that they put it in.
import json { Json }

// The number in a lemma's label, such as the 7 of "L7".
pub type Id = Int

// How far an argument has been worked out. One that's only conjectured is an idea, and counts for
// nothing.
pub table Stage | rank: Int | label: Str {
  conjectured   | 0         | "Conjectured"
  sketched      | 1         | "Sketched"
  written       | 2         | "Written"
  checked       | 3         | "Checked"
}

pub Stage is Json

pub type Lane = stage(Stage) | refuted | given

pub const lanes: List<Lane> = [
  :stage(:conjectured), :stage(:sketched), :stage(:written), :stage(:checked), :refuted, :given,
]

pub data Argument { title: Text, stage: Stage, assumes: List<Id>, notes: Text = "" }

Argument is Json

pub fn Argument.counts(self) -> Bool { @stage != :conjectured }

// Whether checking this argument for `owner` went by what the lemma `id` says.
pub fn Argument.was_checked_against(self, id: Id, owner: Id) -> Bool {
  @stage == :checked and (owner == id or @assumes.has(id))
}

// It assumes `kept` where it assumed `duplicate`, and then lists nothing twice. All else stays.
pub spec fn is_redirected(was: Argument, now: Argument, duplicate: Id, kept: Id) -> Bool {
  if was.assumes.has(duplicate) {
    now == Argument { ..was, assumes: now.assumes }
      and now.assumes.has(kept)
      and now.assumes.all_distinct(id => id)
      and (every id in was.assumes { id == duplicate or now.assumes.has(id) })
      and (every id in now.assumes { id == kept or (id != duplicate and was.assumes.has(id)) })
  } else {
    now == was
  }
}

pub spec fn are_redirected(first: [Argument], second: [Argument], duplicate: Id, kept: Id) -> Bool {
  first.size == second.size
    and every at, was in first { is_redirected(was, second[at], duplicate, kept) }
}

// Assumes `kept` in place of `duplicate`, even if that's the argument's own lemma. Leaving it out
// there would make a proof of a circle.
fn Argument.redirect(edit self, duplicate: Id, kept: Id) {
  claim is_redirected(old self, self, duplicate, kept)

  if not @assumes.has(duplicate) { return }
  @assumes = Set.of(@assumes.filter(id => id != duplicate) + [kept]).keys()
}

// A refutation overrides the rest and erases none of it, so that it can be withdrawn.
pub data Lemma {
  key id: Id,
  title: Text,
  statement: Text = "",
  notes: Text = "",
  arguments: List<Argument> = [],
  is_accepted: Bool = false,
  is_refuted: Bool = false,
}

Lemma is Json

pub fn Lemma.is_given(self) -> Bool { @is_accepted and not @is_refuted }

// The stage of the argument that has got furthest.
pub fn Lemma.stage(self) -> Stage {
  claim every argument in @arguments { argument.stage.rank <= result.rank }
  claim result == :conjectured or any argument in @arguments { argument.stage == result }

  var furthest = Stage.conjectured
  for argument in @arguments {
    if argument.stage.rank > furthest.rank { furthest = argument.stage }
  }

  furthest
}

// A lane is worked out and never stored, so it can't disagree with the arguments.
pub fn Lemma.lane(self) -> Lane {
  if @is_refuted { return :refuted }
  if @is_accepted { return :given }
  :stage(@stage())
}

// Whether moving to this lane would say that some argument has got further than any has.
pub fn Lemma.needs_argument_for(self, lane: Lane) -> Bool {
  lane is :stage(stage) and stage.rank > @stage().rank
}

// The second list is the first, with each argument that was past the lane taken back to it.
pub spec fn are_taken_back(first: [Argument], second: [Argument], lane: Lane) -> Bool {
  first.size == second.size and every at, before in first {
    if lane is :stage(stage) and before.stage.rank > stage.rank {
      second[at] == Argument { ..before, stage }
    } else {
      second[at] == before
    }
  }
}

// Moves the card as near to a lane as it can go without advancing an argument. Moving it back takes
// each argument that was further along back with it.
pub fn Lemma.move_to(edit self, lane: Lane) {
  claim if not (old self).needs_argument_for(lane) { @lane() == lane }
  claim self == Lemma {
    ..old self,
    arguments: @arguments,
    is_accepted: @is_accepted,
    is_refuted: @is_refuted,
  }

  claim @is_refuted == (lane == :refuted) and @is_given() == (lane == :given)
  claim if lane == :stage((old self).stage()) { @arguments == old @arguments }
  claim if lane == :refuted { self == Lemma { ..old self, is_refuted: true } }
  claim are_taken_back(old @arguments, @arguments, lane)

  @is_refuted = lane == :refuted
  if lane != :refuted { @is_accepted = lane == :given }
  :stage(stage) = lane else return
  for edit argument in @arguments {
    if argument.stage.rank > stage.rank { argument.stage = stage }
  }
}

// The second list is the first with `argument` in the place of one `original`, or at the end if
// there's none.
pub spec fn is_recorded(
  first: [Argument],
  second: [Argument],
  argument: Argument,
  original: Argument?,
) -> Bool {
  if original is some(replaced) and first.has(replaced) {
    any at, other in first {
      other == replaced and second == first.with_item_at(at, argument)
    }
  } else {
    second == first + [argument]
  }
}

// Puts an argument in the place of `original`, or adds it if that isn't there.
pub fn Lemma.record(edit self, take argument: Argument, original: Argument? = none) {
  claim is_recorded(old @arguments, @arguments, old argument, original)
  claim every other in old @arguments { other == original or @arguments.has(other) }
  claim self == Lemma { ..old self, arguments: @arguments }

  if original is some(replaced) and @arguments.find(replaced) is some(at) {
    @arguments[at] = argument
  } else {
    @arguments.push(argument)
  }
}

pub fn Lemma.discard(edit self, argument: Argument) {
  claim if (old @arguments).has(argument) {
    any at, other in old @arguments {
      other == argument and @arguments == (old @arguments).without(at)
    }
  } else {
    @arguments == old @arguments
  }

  claim self == Lemma { ..old self, arguments: @arguments }

  if @arguments.find(argument) is some(at) { _ = @arguments.remove(at) }
}

// The lemma `id` has lost its marks, and each checked argument that's for it or assumes it is back
// at written. The other marks and arguments are as they were.
pub spec fn is_reopened(was: Lemma, now: Lemma, id: Id) -> Bool {
  now.id == was.id
    and now.is_accepted == (was.is_accepted and was.id != id)
    and now.is_refuted == (was.is_refuted and was.id != id)
    and now.arguments.size == was.arguments.size
    and every at, before in was.arguments {
      if before.stage == :checked and (was.id == id or before.assumes.has(id)) {
        now.arguments[at] == Argument { ..before, stage: :written }
      } else {
        now.arguments[at] == before
      }
    }
}

pub spec fn Lemma.words(self) -> (Text, Text, Text) { (@title, @statement, @notes) }

// Takes back whatever on this card went by what the lemma `id` used to say.
pub fn Lemma.reopen(edit self, id: Id) {
  claim is_reopened(old self, self, id) and @words() == (old self).words()

  if @id == id {
    @is_accepted = false
    @is_refuted = false
  }

  for edit argument in @arguments {
    if argument.was_checked_against(id, @id) { argument.stage = :written }
  }
}

// What becomes of a card when another, `gone`, is combined into the card `kept`.
pub spec fn is_combined(was: Lemma, now: Lemma, gone: Lemma, kept: Id) -> Bool {
  if was.id == kept {
    now == Lemma {
      ..was,
      notes: now.notes,
      arguments: now.arguments,
      is_accepted: was.is_accepted or gone.is_accepted,
      is_refuted: was.is_refuted or gone.is_refuted,
    } and are_redirected(was.arguments + gone.arguments, now.arguments, gone.id, kept)
  } else {
    now == Lemma { ..was, arguments: now.arguments }
      and are_redirected(was.arguments, now.arguments, gone.id, kept)
  }
}

pub fn Lemma.combine(edit self, gone: Lemma, kept: Id) {
  claim is_combined(old self, self, gone, kept)
  claim every argument in @arguments {
    every id in argument.assumes {
      id == kept or (id != gone.id and ((old self).assumes(id) or gone.assumes(id)))
    }
  }

  if @id == kept { @absorb(gone) }
  for edit argument in @arguments { argument.redirect(gone.id, kept) }
}

// Takes on the arguments, notes and marks of another card for the same claim.
fn Lemma.absorb(edit self, duplicate: Lemma) {
  @arguments.extend(duplicate.arguments)
  @notes = joined(@notes, duplicate.notes)
  @is_accepted = @is_accepted or duplicate.is_accepted
  @is_refuted = @is_refuted or duplicate.is_refuted
}

fn joined(notes: Str, more: Str) -> Text {
  if more.is_blank() or more.trim() == notes.trim() { return notes }
  if notes.is_blank() { more } else { "{notes.trim()}\n\n{more.trim()}" }
}

pub fn Lemma.assumes(self, id: Id) -> Bool { @arguments.any(argument => argument.assumes.has(id)) }

// All that the arguments which count assume.
pub fn Lemma.assumptions(self) -> List<Id> {
  @arguments.filter(argument => argument.counts()).flat_map(argument => argument.assumes)
}
