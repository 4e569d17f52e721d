# Lemma Status Board

This is a board for the lemmas on the way to a big theorem. You record the arguments for each lemma
and what they assume, and the page works out what's established, what rests on hope, and which gaps
are left. It takes your word for the mathematics. It has no server, and keeps one board in your browser.

## Getting started

The page is written in Stet. Run the first of these commands, and open the address that it prints.

    stet run --watch    # serves the page, and needs Node 22.15 or later
    stet prove          # proves the claims
    stet test           # runs the tests, of which the page's need Chromium
    stet release        # writes the site to site/dist

A first visit shows the prime number theorem, half proved. To finish it:

1. Drag L7, the Mertens conjecture, to Refuted. L8 and L9 fall to Unproved. The theorem survives by
   another route, so the banner still says Proof sketched, with three gaps left.
2. Drag L4 to Checked. Two gaps are left.
3. Drag L3 to Checked, and pick "The 3-4-1 trick". The banner says Proof written, with one gap left.
4. Drag L2 to Checked, and pick "Newman's method". The theorem is Established, with no gaps, and is
   still so after a reload.

For a theorem of your own, choose **File → New board** and state it. Then choose **Add an argument**,
and name what it assumes. A name that isn't on the board becomes a new card. Click any card to see its
gaps and its arguments, or to ask "What if it's false?" The **Map** draws every argument, **File**
downloads, opens and merges boards, and `?` lists the keys.

A card's *lane* says how far its furthest argument has got. Its *standing* says what it has earned. An
argument is as strong as the weakest of its own stage and its assumptions, and a lemma is as strong as
its best argument. A lemma's *route* is one argument for it, one for each lemma that this assumes, and
so on down. Its *gaps* are the lemmas on its best route whose argument is unchecked or missing.

| Standing | Meaning |
|-|-|
| Given | You accepted it without proof. |
| Established | A checked argument proves it from what's established or given. |
| Proof written, Proof sketched | Every step of some route to it has got at least that far. |
| Rests on hope | It's a conjecture, or its best route rests on one. |
| Unproved | Every route to it runs into a circle or a refutation. |
| Refuted | You marked it false. |

## How far to trust it

It's proved, for every board, that only checked arguments establish a lemma, that circles establish
nothing, that a refutation makes nothing else false, and that closing the listed gaps is enough. It's
also proved that a merge invents no check, and that a combined card stands no higher than the better of
its two cards did.

The proofs are of the functions that work on a board, and don't rule out a panic or a hang. **What the
page draws, which function a button or a drag calls, Undo, storage, files, and keeping two tabs in step
are only tested.** Stet's pages are experimental, and this one has only been tried in Chromium.

## Rules that must always hold

These are proved, of the functions that work on a board:

1. A lemma that's neither refuted nor given is established exactly when it has a checked argument whose
   assumptions are all established or given.
2. Circles establish nothing. If no lemma in some group is given, and each of their checked arguments
   assumes one of the group, then none of them is established.
3. A lemma is refuted exactly when it's marked so. Refuting one makes no other refuted, and raises no
   standing.
4. A lemma has no gaps exactly when it's established or given. Closing its gaps leaves every lemma on
   its route established or given.
5. No two lemmas share a number, and every assumption is on the board. For a file or a saved board, both
   are checked as it's read.
6. After "New claim", the lemma is neither established, given nor refuted, and no argument that's for it
   or assumes it is Checked. No other stage changes, no lemma, argument or assumption is erased, and
   nothing is established or given that wasn't before.
7. Once every doubt is answered, a merge invents no check. An argument ends up Checked only if one of
   the boards had it Checked, for the same claim and assuming the same claims, counting those that you
   called the same.
8. A merge removes none of your lemmas, and changes your words, notes, marks and arguments only as you
   chose, though a lemma may gain arguments. Merging a board's own file changes nothing.
9. Combining removes just the duplicate, and leaves nothing assuming it. On every other card but the one
   that stays, it changes only that assumption. The card that stays stands no higher than the better of
   the two did.

These are about the page, and are only tested:

10. An edit with its answer, a merge and a combination are each one step of Undo. Dismissing a question
    or a review changes nothing on the board, and nor does "Route only".
11. A merge gives the standings that its review showed.
12. An answer, Undo or Redo never silently erases a change that this tab has heard of from another.
13. A card lands only in a lane whose name is in view.
14. An open form, question or review stays in front at every change of the window's size, with its
    focus, text and choices.
15. A hat, a tilde or a bar spans all that it's given.

## The other rules

### Standings and gaps

- An argument at Conjectured is kept as an idea, and counts for nothing.
- A refutation overrides a proof or an acceptance, and erases neither, so it can be withdrawn. A refuted
  lemma that has a complete proof is flagged as a conflict.
- What an argument is said to be worth leaves out all that its assumptions owe to its own lemma, even if
  that lemma is given, or has another proof.
- A lemma's best route is its strongest. Between routes that are as strong, the page prefers fewer gaps,
  choosing one lemma at a time. The order of the cards makes no difference.
- The banner has a label for each lemma on the main theorem's best route, and a legend for them. The
  givens come first, in a shape of their own.

### Moving and deleting

- A card moves by dragging, or from its menu. One that's held says which lane it would go to. If that
  lane's name is out of view when it's let go, the card stays where it was, and the page says why.
- Only an argument takes a card forward. If the card has none the page asks for one, and if it has
  several it asks which. Moving a card back takes back each argument that was further on, without asking.
- Deleting an argument or a lemma asks first, by name, and says how many arguments go with a lemma.
- A lemma can't be deleted while another assumes it, since that would close a gap by forgetting it.

### Editing

- To *restate* a lemma is to change its statement, or its name if it has no statement. Spaces at either
  end aren't a change. Restating asks a question if the lemma is accepted or refuted, or if a Checked
  argument is for it or assumes it directly. "Same claim" only saves the words. "New claim" also puts
  those arguments back to Written, and withdraws the acceptance and the refutation.
- Taking an assumption off a Checked argument asks too, if it would stay Checked. The answers are "Still
  checked" and "Back to Written". No other edit to an argument asks.
- Whether a form asks, and what goes back, follow the board as it is on saving. A second Enter gives
  neither answer, and Escape goes back to the form.
- An argument's form shows the name and the statement of its lemma.
- Escape and a reload ask before they drop what's in a form. Cancel doesn't.
- Everyday TeX between dollar signs is typeset. A formula that the page can't read stays as typed, and
  so does `\$`.

### Combining

**Duplicate of…,** in a lemma's menu, makes one card of two that are the same claim. It finds the card
that stays by name or number, shows both, and asks. Every argument keeps its stage.

- The card that stays keeps its number, name, statement and place, and is then shown. It's accepted,
  refuted or the main theorem if either card was. The duplicate's number isn't reused.
- The duplicate's arguments follow the other's, even if names repeat. So do its notes, after a blank
  line if both have some, unless they're the same but for spaces at either end.
- An argument that assumed the duplicate assumes the card that stays, which comes last unless it was
  listed already. That list then has each lemma once.
- An argument that comes to assume its own lemma keeps that assumption, whatever its stage, since
  dropping it would turn "A, because A" into a proof from nothing. The question names it beforehand, and
  it's shown as circular until you take the assumption off in its form.

### Merging

**File → Merge…** takes and refuses the same files as Open, and shows a review before anything changes.
It goes by words, and ignores numbers and spaces at either end of a text.

- Two lemmas *pair* if they have the same name and statement. Of the rest, two are *in doubt* if they
  have the same nonempty statement or, failing that, the same name. A lemma has one partner at most, and
  ties go in order of number. Within a pair, arguments pair by name, in order.
- Each doubt needs an answer, and until then the review takes its two lemmas to be one claim. "Keep both"
  leaves them unpaired. "My words" or "Their words" pairs them under that name and statement, and if the
  statements differ you also choose "Same claim" or "New claim". The doubt lists what "New claim" would
  take back, and that acts first on the board whose words lost, as it does in a form.
- A *difference* is in a pair's notes, acceptance, refutation or a paired argument, which is chosen
  whole. The order of its assumptions is no difference, and nor is one that's listed twice. Each choice
  starts at yours, and goes back to yours if a doubt's answer changes either side. "Take their progress"
  chooses theirs for each argument that's at a later stage there, and each refutation that only they have.
- *Additions* are their unpaired lemmas and arguments, which come as they are unless you leave them out.
  Leaving out a lemma leaves out each argument of theirs that's for it or assumes it, and if that has a
  partner, yours stays.
- The lemmas that come take your next numbers, in the order of theirs. Your numbers and your main theorem
  stay. An empty board takes their main theorem, unless you leave that out.
- The review lists each of your lemmas whose standing would change, or says that there's nothing to
  merge. Escape and Cancel dismiss it without asking. Messages keep clear of the buttons at its foot.

### When another tab changes the board

Each question minds only some changes, and the page says so when one stops it. Any other change is kept,
and doesn't stop the answer.

| What's open | What it minds | What happens |
|-|-|-|
| A form, or its question | Its lemma, and the name and statement of each assumption | The form warns, and only "Save anyway" saves it. An answer saves nothing, and the form comes back. |
| "Which argument…?" | The lemma, and the name and statement of all that the picked argument assumes | Nothing is saved. "A new argument" is refused too if the lemma has changed. |
| Deleting | The lemma or the argument that would go, and whether another lemma now assumes that lemma | Nothing is deleted. |
| Combining | Both cards | Nothing is combined. |
| Replacing the board | The whole board | It isn't replaced. |
| A merge's review | The whole board | The review starts again, and keeps no choices. |

If a form's lemma is deleted, the form stays open and can't be saved. An assumption that's deleted comes
back as a conjecture.

### Saving and Undo

- Undo goes back 100 steps. A reload, or a change in another tab, clears Undo and Redo, even after a
  failed save.
- If the browser can't store the board, the page says so, and asks before a reload. It stores the whole
  board at the next change, unless another tab has saved since. Then it keeps showing its own board,
  stores nothing over the other's, and says that the way out is to download, reload and merge. If you
  reverse all that's unsaved by hand, it catches up.
- If the page can't read the board that's stored, **File** offers that text for download.
- A file whose lemmas are numbered past 2^53 is refused.

### The map and the window

- The map draws the best route in bold. A box that the keyboard reaches comes into view, at the same zoom.
- "Route only" draws just the route of the lemma that was shown when it was turned on, and follows that
  route as the board changes. It lasts through a visit to the lanes. It turns off if no lemma has that
  number any more, or you replace the board from **File** in this tab, and Undo doesn't turn it on again.
  Turning it on or off zooms out to fit.
- Each lane's cards scroll under its name. Refuted and Given have half of the last column each, and are
  in view together. In a small window the banner scrolls away to give the lanes more room, and a window
  that's too narrow for five columns shows whole ones and scrolls sideways.
- Under 1200 pixels wide the details are a drawer, which waits until any other dialog has closed.

## Limits

- The list of gaps needn't be the shortest. If the theorem needs A and B, A follows from either P or Q,
  and B follows from Q, it may list both P and Q.
- A Checked argument that's wholly rewritten stays Checked, unless you choose another stage.
- A change to the second of two identical arguments is made to the first, and both may be tagged "Best
  route".
- "Assumes" minds accents and the kind of apostrophe, and doesn't offer a lemma that's already picked. So
  Enter may pick another, such as L10 for "L1", or make a new one. The form shows that before saving.
- A formula with formulas inside its `\text`, such as `$\{p : \text{$p$ and $p+2$ are prime}\}$`, can be
  garbled. Between `$$` it stays as typed.
- Two prices, as in "$500 for a proof and $1000", read as a formula, and `\$500` keeps its backslash.
- Combining drops the duplicate's statement, even if the card that stays has none. A refuted card that's
  combined with a given one shows as plain Refuted, with no sign of the acceptance.
- In a merge, a renamed argument comes as an addition, and so does a lemma with both a new name and a new
  statement. An "L16" in someone's text isn't renumbered. A file doesn't say what was deleted or combined,
  so those cards are offered again.
- Two tabs that save within a few milliseconds can lose one of the changes, since a browser has no lock
  for that.
- A form doesn't follow a combination in another tab, so an assumption that went comes back as a
  conjecture.
- An argument's list of stages saves at once, with no check for another tab's changes. So a tab that has
  missed a change to that argument, as a frozen one might, adds the old version beside the new one, with
  no warning.
- If Undo or another tab replaces the board, "Route only" goes to whichever lemma has the same number.
  Likewise, after you undo a new lemma, the details may jump to the next one that takes its number.
- Under 1200 pixels wide an open lemma covers the switch for "Route only", so there it's for the main
  theorem. Taking the window across that width resets the lanes' scrolling, the map's zoom and the divider.
- "Find a lemma" doesn't move a zoomed map.

## The proofs and tests in detail

Besides rules 1 to 9, these are proved. Each says where its proof stops.

**Standings and gaps**

- Each lemma gets the strongest standing that its arguments earn, and no more. What it takes to earn a
  standing below Established is only tested, since the claim and the code share one definition.
- Every lemma has a route with no circle, and each argument on it earns its lemma's whole standing. For
  an unproved or refuted lemma, that it has a route is checked on every call.
- The route has only what its goal rests on. Each of its gaps is listed once, and none is established or
  given already. At a lemma that rests on hope or is unproved, the proofs would let a route stop early.
  That it goes on down to the conjecture or the break is only tested.
- A lemma that's listed as surviving a refutation has the standing that's shown, and the argument that's
  named earns it. Which lemmas are listed as falling or surviving is only tested.

**Changing the board**

- An argument is saved with its stage and all of its assumptions, and each that's new or deleted becomes
  a conjecture. So what's saved is a complete proof only if what you entered was.
- Saving replaces the argument that was being edited, or adds one if that has changed or gone, and changes
  no other argument or lemma. Deleting removes just one, and leaves the rest of its lemma alone. Neither
  proof tells identical arguments apart.
- Saving withdraws a refutation or an acceptance only as part of moving the card. It then withdraws even
  one that another tab has just made, so the page has to check for that first.
- For a form, "Which argument…?" and combining, the check for another tab's changes passes exactly when
  what they mind is as it was seen, leaving aside an assumption that has gone. Nothing is combined unless
  it passes. The other questions' checks, that the page runs them, and that it remembers what it showed,
  are only tested.
- Moving a card back, or to Refuted or Given, changes no other lemma. Of its own arguments, it changes
  only the stages that were further on.
- "Same claim" changes only the edited fields. "New claim" saves them too, and takes back exactly what
  its question lists. Finding which fields were edited, and whether that restates the lemma, is only tested.
- An edit to an argument needs an answer exactly when it was Checked, would stay so, and has lost an
  assumption, and the question lists exactly those that it lost. That a form asks when it should, and that
  each button gives its own answer, is only tested.
- The page runs its code for deleting a lemma or an argument only after a yes to a question. This one
  proof is about the page, and rests on Stet's experimental model of one. That the question names the
  right thing is only tested. Undo, Redo, combining, merging and replacing the board aren't covered.

**Combining and merging**

- Two different cards can always be combined. The cards' order, the next number, the main theorem, and
  each card's name, statement, marks and arguments are then as "Combining" says. The notes, and the order
  within a list that changes, are only tested. The card that stays may stand lower than the better of the
  two did, and other cards may rise or fall with it.
- In a merge, each of your lemmas keeps its number and its place, and your main theorem stays. Answering
  a doubt changes only the words that lost, and "New claim" takes back just what it does in a form. That
  the page won't merge while a doubt is open is only tested.
- Two lemmas pair only if they share a name or a nonempty statement. None has two partners, and no two
  that could pair are both left over. Which partner a lemma gets, when there's a choice, is only tested.
- A board has no doubts, differences or additions against itself. The review's list has exactly those of
  your standings that differ on the merged board.
- The rest of what comes from their board is only tested: that every difference and addition is found,
  that what you picked arrives and what you left out doesn't, the numbers that new lemmas get, and that a
  new lemma is given or refuted only if theirs was.

**Formulas**

- Reading a text keeps all of it as typed, apart from whole formulas between dollar signs that get
  typeset. Which formulas can be read, and that a typeset one says what was typed, is only tested.

**How the rest is tested**

- Generated boards of six lemmas are compared with a search of every proof tree, for the standings, what
  each argument is worth, and what falls and survives. Routes, circles and the map's layout are tried on
  them too. Combining, and merges of up to four lemmas a side, are compared with slow models.
- Generated formulas have to be typeset exactly when they have no mistake. What a formula is read as, the
  choice between routes that are as strong, and the order of the gaps are tested by example.
- The page's tests use it as a person would, mostly in Chromium, by mouse, keyboard and emulated touch, in
  windows from a small phone's up. The largest board tried has 200 lemmas, or 399 after a merge.
- The forms' questions, and random runs of changes, Undo, failed saves and another tab's saves, are
  compared with plain models. Nine answers are each tried after ten kinds of change in another tab.

## The code

It's all in site/src. The folders rules/, map/ and tex/ have plain functions, and views/ draws. The claims
are in rules/, where guarantees.stet and merge_guarantees.stet are the places to start, in tex/tex.stet,
and at the top of app.stet.

| To learn about | Read |
|-|-|
| Storage, Undo and a failed save | keeper.stet |
| The open board, and each change that the page makes to it | desk.stet |
| The open lemma, "What if it's false?" and "Route only" | selection.stet |
| What a drag means, and what's asked before deleting or replacing | moves.stet, deletions.stet and board_files.stet |
| What a form saves, and what its answer does to a checked proof | rules/edits.stet |
| What each question minds, and how to add one | rules/clashes.stet and refusals.stet |
| A merge | pairings, doubts, comparisons and merges in rules/, and then views/review.stet |
| Combining | rules/combinations.stet and `Board.combine` |

A file's tests are beside it, and a test that spans several files is in one that's named for its subject,
such as unsaved.tests. The helpers that tests share are in helpers/. Keep each spec function and slow model
apart from the code that it checks, however alike they look, or one slip would change both.

The page uses Stet's look, sortable, panes, zoomable, undo, uploads, icons, and the widgets for dialogs,
toasts, tabs, menus, tooltips, shortcuts, Combobox and MultiSelect. It leaves out tree_view, because
lemmas share assumptions and form circles, which a tree would repeat or hide. The review leaves out
diff_view, which can't typeset a formula, and data_table, since its rows are choices and not records to
sort or filter. There's no code to show.
