# Lemma Status Board

A board for the lemmas on the way to a big theorem. You record the arguments for each lemma and what
they assume, and the page works out what's established and what rests on hope. It takes your word for
the mathematics, and keeps track of what follows from it.

It's written in Stet, whose pages are experimental, and has only been tried in Chromium.

    stet run --watch    # serves the page, and needs Node 22.15 or later
    stet prove          # proves the rules
    stet test           # runs the tests, of which the page's need Chromium
    stet release        # writes the site to site/dist

## Using it

A first visit shows the prime number theorem, half proved. Drag the Mertens conjecture to Refuted:
the Riemann hypothesis falls, and the theorem survives by another route.

- **Drag a card** through Conjectured, Sketched, Written, Checked and Refuted, or to Given to accept
  it without proof. Its menu moves it too.
- **Click a card** to see its gaps and its arguments, or to ask "What if it's false?"
- **Add an argument,** and pick what it assumes. A name that isn't on the board becomes a new card.
- **The Map** draws every argument, with the best route in bold. A box that the keyboard reaches
  comes into view, at the same zoom. **Route only** draws just the bold route.
- **Duplicate of…,** in a lemma's menu, combines two cards that are one claim.
- Everyday TeX between dollar signs is typeset. A formula that the page can't read stays as typed,
  but for one case under [Limits](#limits), and so does `\$`. A hat, a tilde or a bar spans all that
  it's given.
- **The banner** has a label for each lemma on the main theorem's best route, and a legend for them.
  The givens come first, in a shape of their own.
- The browser keeps one board, and **File** downloads one, opens one, or merges a colleague's into
  yours. Press `?` for the keys.

## Its rules

A card's lane says how far its furthest argument has got. Its *standing* says what it has earned. An
argument is as strong as the weakest of its own stage and its assumptions, and a lemma is as strong
as its best argument.

| Standing | Meaning |
|-|-|
| Given | You accepted it without proof. |
| Established | A checked argument proves it from what's established or given. |
| Proof written, Proof sketched | Every step of some route to it has got at least that far. |
| Rests on hope | It's a conjecture, or its best route rests on one. |
| Unproved | Every route to it runs into a circle or a refutation. |
| Refuted | You marked it false. |

Two kinds of edit ask whether what you vouched for still stands.

- **Restating a lemma** asks, if anything is at stake. That's a change to its statement, or to its
  name if it has no statement, and spaces at either end aren't a change. At stake are each Checked
  argument that's for it or assumes it directly, and its being accepted or refuted.
  - "Same claim" saves the words, and changes nothing else.
  - "New claim" also puts those arguments back to Written, and withdraws the acceptance and the
    refutation. Every other argument keeps its stage.
- **Taking an assumption off** a Checked argument asks, if it would stay Checked. The answers are
  "Still checked" and "Back to Written". Adding an assumption, or changing the argument's name or
  text, doesn't ask, so a proof that's rewritten stays Checked unless you choose another stage.
- An argument's form shows the name and the statement of its lemma.
- An edit and its answer are one step of Undo. A second Enter gives neither answer, and Escape goes
  back to the form with nothing saved.
- Whether it asks, and what goes back, follow the board as it is on saving. If another tab changes the
  form's lemma, or what one of its assumptions says, while it's asking, the answer saves nothing, and
  the form comes back with its warning.

**A card lands only in a lane whose name is in view.**

- Each lane's cards scroll under its name. Refuted and Given have half of the last column each, and are
  in view together. In a small window the banner scrolls away to give the lanes more room.
- A window that's too narrow for five columns shows whole ones, and scrolls sideways to the rest.
- A card that's held says which lane it would go to. If that lane's name is out of view when it's let
  go, the card stays where it was, and the page says why.

Where SPEC.md is silent, the page does this:

- Only an argument takes a card forward. If the card has none the page asks for one, and if it has
  several it asks which. Dragging a card back takes back each argument that was further on.
- If another tab changes the lemma while the page asks which argument, or the name or statement of
  something that the picked one assumes, the answer saves nothing, and the page says why. "A new
  argument" is an answer too. Changes to other cards don't stop it.
- If another tab changes the board while the page asks whether to replace it, it isn't replaced.
- An argument at Conjectured is kept as an idea, and counts for nothing.
- A refutation overrides a proof or an acceptance, and erases neither, so it can be withdrawn. A
  refuted lemma that has a complete proof is flagged as a conflict.
- What an argument is said to be worth leaves out all that its assumptions owe to its own lemma, even
  if that lemma is given, or has another proof.
- A lemma's gaps are those of its strongest route. Between routes that are as strong, it prefers fewer
  gaps, choosing one lemma at a time. The order of the cards makes no difference.
- The list of gaps is always enough, but needn't be the shortest. If the theorem needs A and B, A
  follows from either P or Q, and B follows from Q, it may list both P and Q.
- Deleting an argument or a lemma asks first, by name, and says how many arguments go with a lemma. If
  another tab changes it before the answer, it isn't deleted. Dragging a card back doesn't ask.
- A lemma can't be deleted while another assumes it, since that would close a gap by forgetting it.
- If another tab changes an open form's lemma, or the name or statement of one of its assumptions, the
  form says so, and only "Save anyway" saves it. If its lemma is deleted it stays open, and can't be
  saved. An assumption that's deleted comes back as a conjecture.
- Escape and a reload ask before they drop what's in a form. Cancel doesn't.
- An open form, question or review stays in front at every change of the window's size, with its focus,
  text and choices. Under 1200 pixels the details are a drawer, which waits until that has closed.
- If the browser can't store the board, the page says so, and asks before a reload. If it can't read
  the one that's stored, **File** offers that text for download.
- A tab whose save has failed stores its whole board at its next change, unless another tab has saved
  since. Then it keeps showing its own board, stores nothing over the other's, and says that the way
  out is to download, reload and merge. If you reverse all that's unsaved by hand, it catches up.
- A file whose lemmas are numbered past 2^53 is refused.
- "Route only" keeps to the lemma that was shown when it was turned on, and follows that lemma's best
  route as the board changes. It lasts through a visit to the lanes. It turns off if no lemma has that
  number any more, or you replace the board from **File** in this tab, and Undo doesn't turn it on
  again. Turning it on or off zooms out to fit. In a window under 1200 pixels wide an open lemma covers
  the switch, so there it's for the main theorem.
- Undo goes back 100 steps. A reload, or a change in another tab, clears Undo and Redo, even after a
  failed save.

## Merging

**File → Merge…** takes and refuses the same files as Open, and shows a review before anything changes.

- **Pairing** goes by words, and ignores numbers and spaces at either end. Two lemmas pair if they have
  the same name and statement. Of the rest, two are *in doubt* if they have the same nonempty statement
  or, failing that, the same name. A lemma has one partner at most, and ties go in order of number.
  Within a pair, arguments pair by name, in order.
- **Each doubt** needs an answer. "Keep both" leaves the two unpaired. "My words" or "Their words" pairs
  them under that name and statement, and if the statements differ you also choose "Same claim" or
  "New claim". "New claim" first acts on the board whose words lost, as it does in a form.
- **A difference** is in a pair's notes, acceptance, refutation or a paired argument, which is chosen
  whole. The order of its assumptions is no difference. Each choice starts at yours. "Take their
  progress" chooses theirs for each argument that's at a later stage there, and each refutation that
  only they have.
- **Additions** are their unpaired lemmas and arguments, which come as they are unless you leave them
  out. Leaving out a lemma leaves out each argument of theirs that's for it or assumes it, and if that
  has a partner, yours stays. New lemmas take your next numbers, in the order of theirs. Your numbers
  and your main theorem stay, and an empty board takes their main theorem.
- The review lists each of your lemmas whose standing would change, or says that there's nothing to
  merge. If another tab changes the board, it starts again and says why. A message that's still
  showing, such as one about a refused file, keeps clear of the buttons at its foot.

Where the ticket was silent, the page does this:

- Until a doubt is answered, the rest of the review takes its two lemmas to be one claim.
- A doubt lists what "New claim" would take back. If that changes either side of a difference that
  you've already chosen, the choice starts at yours again.
- Spaces at either end of notes or an argument's text are no difference, and nor is an assumption
  that's listed twice.
- A lemma that's left out takes no number. If it's their main theorem, an empty board gets none.
- Escape and Cancel dismiss the review without asking. A review that starts again keeps no choices.

These must always hold:

- A merge invents no check. An argument ends up Checked only if one of the boards had it Checked, for
  the same claim and assuming the same claims, counting those that you called the same.
- A merge removes none of your lemmas, and changes an argument or a mark of yours only as you chose.
  Merging a board's own file changes nothing.
- A merge gives the standings that its review showed, and is one step of Undo. A review that's
  dismissed changes nothing.

Its limits:

- A renamed argument comes as an addition, and so does a lemma with both a new name and a new statement.
- An "L16" in someone's text isn't renumbered.
- A file doesn't say what was deleted or combined, so those cards are offered again.

## Combining

**Duplicate of…** finds the card that stays by name or number, shows both, and asks. Combining says
that they're the same claim, so every argument keeps its stage.

- The card that stays keeps its number, name, statement and place, and is then shown. The duplicate
  goes, and its number isn't reused.
- The duplicate's arguments follow the other's, even if names repeat. So do its notes, after a blank
  line if both have some, unless they're the same. Spaces at either end are no difference.
- The card that stays is accepted, refuted or the main theorem if either was.
- An argument that assumed the duplicate assumes the card that stays, which comes last unless it was
  listed already. A list that changes has each lemma once, and any other list is left as it is.
- An argument that comes to assume its own lemma keeps that assumption, whatever its stage, since
  dropping it would turn "A, because A" into a proof from nothing. It's shown as circular, and the
  question names it beforehand. You can take the assumption off in the argument's form.
- If another tab has changed or deleted either card since you saw it, the page says so and combines
  nothing. What it has done to other cards is kept.

These must always hold:

- Combining removes just the one card, and leaves nothing assuming it. On every other card but the one
  that stays, it changes only that assumption.
- The card that stays stands no higher than the better of the two did.
- Combining is one step of Undo. Cancel, Escape and "Route only" change nothing on the board.

## Limits

These are known, and stay as they are. REVIEWS.md has the steps for most, and a merge's are above.

- A formula with formulas inside its `\text`, such as `$\{p : \text{$p$ and $p+2$ are prime}\}$`, can
  be garbled. Between `$$` it stays as typed.
- Two prices, as in "$500 for a proof and $1000", read as a formula, and `\$500` keeps its backslash.
- A change to the second of two identical arguments is made to the first, and both may be tagged "Best
  route".
- If Undo or another tab replaces the board, "Route only" goes to whichever lemma has the same number.
  Likewise, after you undo a new lemma, the details may jump to the next one that takes its number.
- "Find a lemma" doesn't move a zoomed map.
- "Assumes" minds accents and the kind of apostrophe, and doesn't offer a lemma that's already picked.
  So Enter may pick another, such as L10 for "L1", or make a new one. The form shows that before saving.
- Combining drops the duplicate's statement, even if the card that stays has none. A refuted card that's
  combined with a given one shows as plain Refuted, with no sign of the acceptance.
- A form doesn't follow a combination in another tab, so an assumption that went comes back as a
  conjecture.
- A tab that has missed another's change to an argument, as a frozen one might, can set the stage of
  the old version. That's then added beside the new one, with no warning.
- Taking the window across 1200 pixels wide resets the lanes' scrolling, the map's zoom and the
  divider.

## What's proved

These rules are proved for every board, of the functions that work on it. The proofs don't rule out a
panic or a hang, and they stop short of the page. **What it draws, which function a button or a drag
calls, Undo, storage, files, and keeping two tabs in step are only tested.** REVIEWS.md lists the bugs
that have been found there, and says which are fixed.

The claims are in site/src/rules, where guarantees.stet and merge_guarantees.stet are the places to
start, in site/src/tex/tex.stet, and at the top of site/src/app.stet.

**Standings**

- A lemma that's neither refuted nor given is established exactly when it has a checked argument
  whose assumptions are all established or given.
- Circles establish nothing. If no lemma in some group is given, and each of their checked arguments
  assumes one of the group, then none of them is established.
- A lemma is refuted exactly when it's marked so. Refuting one makes no other refuted, and raises no
  standing.
- Each lemma gets the strongest standing that its arguments earn, and no more. What it takes to earn a
  standing below Established is only tested, since the claim and the code share one definition.

**Gaps**

A lemma's *route* is one argument for it, one for each lemma that this assumes, and so on down.

- A lemma has no gaps exactly when it's established or given.
- Every lemma has a route with no circle, and each argument on it earns its lemma's whole standing.
  For an unproved or refuted lemma, that it has a route is checked on every call.
- The gaps are the lemmas on the route whose argument is unchecked or missing, once each. None is
  established or given already, and the route has only what its goal rests on. A shorter one may exist.
- Closing those gaps leaves every lemma on the route established or given.
- At a lemma that rests on hope or is unproved, the proofs would let a route stop early and ask for a
  new argument. That it goes on down to the conjecture or the break is only tested.
- A lemma that's listed as surviving a refutation has the standing that's shown, and the argument
  that's named earns it. Which lemmas are listed as falling or surviving is only tested.

**Changing the board**

- An argument is saved with its stage and all of its assumptions. Each assumption that's new, or has
  been deleted, becomes a conjecture. So what's saved is a complete proof only if what you entered was.
- Saving replaces the argument that was being edited, or adds one if that has changed or gone. It
  changes no other argument or lemma.
- Deleting an argument removes just one, and leaves the rest of its lemma alone.
- Neither of those two rules tells identical arguments apart, so the change may fall on a twin.
- Saving withdraws a refutation or an acceptance only as part of moving the card. It then withdraws
  even one that another tab made after the move began, so the page has to check for that first.
- The check for another tab's changes passes exactly when a form's lemma is as it was seen, and each
  assumption that's still there has the same name and statement. That the forms and "Which
  argument…?" run it is only tested. An argument's list of stages saves at once, and doesn't run it.
- Moving a card back, or to Refuted or Given, changes no other lemma. Of its own arguments, it changes
  only the stages that were further on.
- No two lemmas share a number, and every assumption is on the board. For a file or a saved board,
  both are checked as it's read.

**Questions**

That a form asks when it should, and that each button gives its own answer, is only tested.

- After "New claim", the lemma is neither established, given nor refuted, and no argument that's for
  it or assumes it is Checked. Nothing is established or given that wasn't before.
- "New claim" saves the edited fields, puts just those arguments back to Written, and withdraws just
  that lemma's acceptance and refutation. It erases no lemma, argument or assumption. "Same claim"
  changes only the edited fields.
- The question's list has exactly what "New claim" would take back. Finding which fields were edited,
  and whether that restates the lemma, is only tested.
- An edit to an argument needs an answer exactly when it was Checked, would stay so, and has lost an
  assumption. The question's list has exactly the assumptions that it lost.
- The page runs its code for deleting a lemma or an argument only after a yes to a question. This one
  proof is about the page, and rests on Stet's experimental model of one. That the question names the
  right thing is only tested. Undo, Redo, combining, merging and replacing the board aren't covered.

**Merging**

- Once every doubt is answered, each Checked argument on the merged board was Checked on one of the
  two, with all the same assumptions. Its lemma and each assumption make the claim that they made
  there, or one that you called the same. That the page won't merge before then is only tested.
- Each of your lemmas keeps its number and its place, and your main theorem stays.
- Answering a doubt changes only the words that lost, and "New claim" takes back just what it does in
  a form. Apart from that, your notes, acceptances, refutations and arguments change only where you
  chose theirs, though a lemma may gain arguments.
- Merging a board with itself finds no doubts, differences or additions, and changes nothing.
- Two lemmas pair only if they share a name or a nonempty statement. None has two partners, and no two
  that could pair are both left over. Which partner a lemma gets, when there's a choice, is only tested.
- The review's list has exactly those of your standings that differ on the merged board.
- The rest of what comes from their board is only tested: that every difference and addition is found,
  that what you picked arrives and what you left out doesn't, the numbers that new lemmas get, and that
  a new lemma is given or refuted only if theirs was.

**Combining**

- Two different cards of a board can always be combined. That removes just the duplicate, leaves nothing
  assuming it, and keeps the other cards' order and the next number.
- The card that stays keeps its number, name and statement. It has its own arguments and then the
  duplicate's, and is accepted, refuted or the main theorem exactly when either was. Its notes are only
  tested.
- An argument that assumed the duplicate assumes the card that stays, and all else that it did, once
  each. Nothing else about any argument changes, or about any other card. The order within a list that
  changes is only tested.
- The card that stays stands no higher than the better of the two did, so a circle between them doesn't
  become a proof. It may stand lower, and other cards may rise or fall with it.
- Nothing is combined unless both cards are as they were seen. That the page remembers what it showed
  is only tested.

**Formulas**

- Reading a text keeps all of it as typed, apart from whole formulas between dollar signs that get
  typeset. Which formulas can be read, and that a typeset one says what was typed, is only tested.

## What's only tested

- On generated boards of six lemmas, against a search of every proof tree: the standings below
  Established, what each argument is worth, the lists of what falls and what survives, and that a
  survivor's argument doesn't lean on the survivor.
- On those boards and by example: where an unproved lemma's route stops, which arguments are called
  circular, that the order of the cards changes no route, the map's layout, and that "Route only" has
  just the route. Combining is tried on them against a slow model.
- In Chromium, against a plain model: when a form asks, what it lists, what each answer saves, that a
  dismissed question changes nothing, and that one Undo takes back an edit with its answer. A lemma's
  form is tried on generated boards, and an argument's with seven kinds of edit, saved at each stage.
- On generated boards of up to four lemmas a side, against a slow model: the pairing, and the board
  that a merge gives for any answers and choices.
- In Chromium: what the review shows, "Take their progress", dismissing it, and its starting again. It's
  tried by keyboard, on three sizes of phone screen, and with 200 lemmas on each side.
- In Chromium: "Duplicate of…" by keyboard, on a phone, beside a second tab and among 200 lemmas; when
  "Route only" stays on and turns off; and that messages keep clear of the review's closing buttons, in
  four sizes of window.
- In Chromium, in eight sizes of window: that each lane in view shows its name however the board is
  scrolled, and where a card lands when it's let go.
- In Chromium: nine answers to questions, each after ten kinds of change in another tab.
- In Chromium: that each form, question and review stays in front through five sizes of window.
- In Chromium, against a plain model: random runs of changes, Undo, Redo, failed saves, reloads and
  another tab's saves.
- In Chromium, by measuring: that each accent spans what it's given, for 23 kinds of formula.
- On generated formulas: one with a mistake anywhere in it stays as typed, and one without is typeset.
- By example: the choice between routes that are as strong, the order of the gaps, and what a formula
  is read as.
- In Chromium: all that the page draws, and what dragging, the forms, undo, saving, files and two
  tabs do to the board. Two tabs that save within a few milliseconds can lose one of the changes,
  since a browser has no lock for that. Dragging is tried by mouse, and by emulated touch at a
  tablet's and a phone's size, and the map's focus in three sizes of window. The largest board tried
  has 200 lemmas, or 399 after a merge.

## The code

In site/src, rules/, map/ and tex/ are plain functions. desk.stet holds the board, moves.stet says
what a drag means, deletions.stet asks before deleting, and views/ draws. A merge goes through
pairings, doubts, comparisons and merges in rules/, and views/review.stet holds its choices. Two cards
are combined by `Board.combine`, once rules/combinations.stet has found them unchanged.

It uses Stet's look, sortable, panes, zoomable, undo, uploads, icons, and the widgets for dialogs,
toasts, tabs, menus, tooltips, shortcuts, Combobox and MultiSelect. It leaves out tree_view, because
lemmas share assumptions and form circles, which a tree would repeat or hide. The review leaves out
diff_view, which can't typeset a formula, and data_table, since its rows are choices and not records
to sort or filter. There's no code to show.
