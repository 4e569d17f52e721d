# Reviews

Bugs 1, 2, 3 and 6 have since been fixed. So have the lane with no name, and the warning in a tab whose
save has failed. The owner has settled that a combined argument keeps assuming its own lemma, and that
the rest stay as they are. README.md gives those as limits.

## 2027-01-08, of d2accf0

Everything here was seen in Chromium, at 1440 by 900 unless it says otherwise.

### Bugs, worst first

1. **After a failed save, Undo erases another tab's work.**
   - Input: have the example in two tabs. In the first, open a board that's too large to store, such
     as the example with 6 MB of notes, so that it says "Your latest changes aren't saved". In the
     second, add a lemma and drag L7 to Refuted. Press Undo in the first. A new lemma that fails to
     save, under the tests' `set_storage_full`, does as well as the large file.
   - Right: the new lemma and the refutation stay. README.md says that a change in another tab clears
     Undo.
   - Seen: Undo is still enabled, and puts the bare example in storage and in both tabs. Neither tab
     says anything, and the second's Undo is cleared, so its work can't be got back.

2. **Answering "Which argument…?" erases a refutation that another tab has just made.**
   - Input: on the finished board (TICKET.md), drag L3 to Written and then to Checked. While the page
     asks "Which argument for L3 is now checked?", refute L3 in a second tab. Pick "The 3-4-1 trick".
   - Right: L3 stays Refuted, or the page warns first. The card wasn't refuted when it was dragged, so
     nobody chose to withdraw anything. The same drag of a card with no argument does warn: "Another
     tab has changed L12 since you saw it."
   - Seen: no warning. The refutation is gone from both tabs, and the banner says "Established" and
     "No gaps ∎". Only the first tab's Undo brings it back. Likewise, if the second tab restates L3 as
     "1 = 2", the argument becomes Checked for that statement with no warning.

3. **`\widehat` and `\widetilde` show a different formula.**
   - Input: the statement `$\widehat{abc}$ and $a\hat{b}c$ and $\widehat{f * g} = \hat f \hat g$`.
   - Right: the accent spans its whole argument, or else the formula stays as typed, as README.md says
     of one that the page can't read.
   - Seen: the accent is one letter wide, and sits on the middle symbol. The first two formulas look
     alike, the third has its hat on the `*`, and `\widetilde{abc}` looks like `a\tilde{b}c`. The only
     math font tried was DejaVu Math TeX Gyre.

4. **A change to the second of two identical arguments is made to the first.**
   - Input: give L1 and L2 each a Written argument with the same name, both assuming L3. Make L2 a
     duplicate of L1. Set the second argument's stage to Checked.
   - Right: Written and then Checked, since that's the one that was changed.
   - Seen: Checked and then Written. Trying again leaves both Checked. Before the change, both are
     tagged "Best route". No standing is wrong.

5. **"Route only" moves to an unrelated lemma when Undo or another tab replaces the board.**
   - Input: on a board of Alpha, Beta and Gamma, load the example. On the map, open L3, turn on "Route
     only", and press Undo. Or, in place of Undo, open another file in a second tab.
   - Right: it turns off. README.md says that it does "if the lemma goes or the board is replaced".
   - Seen: it stays on, and the map draws just Gamma, which is the other board's L3.

### For the owner to decide

- **Combining can erase a claim's only statement.** Make L5 a duplicate of a card that has only a
  name, as a mistyped assumption does. That card is then Established, and `$\psi(x) = O(x)$` is
  nowhere on the board. The ticket asks for this, and the question shows "No statement", but it doesn't
  say that the other's will be lost. Should a card that has no statement take the duplicate's?
- **Combining a Refuted card with a Given one** (L13 into L14) gives a plain Refuted card, with no
  flag and no sign of its acceptance. With an Established one (L5) it's flagged as a conflict.
- **An argument between two combined cards keeps assuming its own lemma,** against the ticket's "other
  lemmas only". I agree with it: otherwise combining L11 into L10 would establish L10 from nothing.
- **A form doesn't follow a combination in another tab.** If it assumes L16, and L16 is combined into
  L5, it shows "L16 (deleted)" and saves a new conjecture, "What was L16". Should it assume L5?
- **A tab that has missed another's change can check an outdated argument.** Another tab makes "Contour
  integral" assume L12, and this one then sets it to Checked. L4 gains a second "Contour integral" that
  assumes nothing, and is Established, with no warning. I could only stage this with the tests'
  `is_heard: false`, which stands for a frozen tab.
- These are all in README.md, and could still hurt:
  - After a merge, a colleague's statement "L16 holds for all x" names my L16, and not theirs.
  - Merging a colleague's older file brings back a card that I've combined, unless I untick it.
  - A Checked argument whose text is wholly rewritten stays Checked, and its theorem Established.
  - In a window 1100 pixels wide, "Route only" can be turned on for the main theorem alone.
  - The gaps can include work that isn't needed, as in README.md's example of P and Q.

### Tried, and found right

- 40 random boards of eight lemmas, with circles, arguments that assume their own lemma, and both
  marks. The standings on the page matched a separate model at the start, after combining two cards
  and after a refutation. Undo and Redo were exact, and each board's own file had nothing to merge.
- Boards of 60 and 200 lemmas, layered or full of circles. The lanes, "What if it's false?", the map
  and "Route only" took three seconds at most.
- Files that are empty, cut short, doubled, not a board or begin with a byte order mark, and one file
  merged twice. Two messages at once kept clear of the review's buttons, in four sizes of window.
- Adding, combining and Undo in one tab while storage is full; Ctrl+Z straight after "Combine"; taking
  a circular assumption off afterwards; and some fifty other formulas.

## 2027-01-08, a second review, of 372a9bd

The code is as it was for the review above, so its five bugs are still open. This one used the
released site, in Chromium, at 1440 by 900 unless it says otherwise.

### Bugs, worst first

6. **Narrowing the window covers an open form, and the next key can erase what's in it.**
   - Input: on the example, open L4, choose "Add an argument", and type a name and a proof. Make the
     window 960 pixels wide, as when it's put beside a paper. Go on typing, with a space.
   - Right: the form stays in front and takes the space. Nothing drops its text unasked but Cancel.
     README.md says that even Escape and a reload ask first.
   - Seen: L4's details open over the form, and take the focus. The space replaces the form with "Edit
     L4". The name and the proof are gone, with no question, and Undo has nothing to bring back.
   - Typing `n` or `a` can do the same. A lemma's form is lost too, and so is a merge's review. Going
     from 1366 by 1024 to 1024 by 1366, as a large tablet does when it's turned, also sets it off.
     It only happens if a card has been opened. Closing the details at once brings the form back whole.

7. **A formula that has two formulas inside its `\text` is garbled.**
   - Input: the statement `$\{p : \text{$p$ and $p+2$ are prime}\}$`, which is ordinary TeX.
   - Right: it's typeset, or else it stays as typed, as README.md says of one that the page can't read.
     It does stay as typed between `$$`, and so does `$\sum_{\text{$p$ prime}} 1/p$`.
   - Seen: `$\{p : \text{$pandp+2$ are prime}\}$`, with "and" set as a formula. Two dollar signs and
     two spaces are missing, on the card and in the preview.

### For the owner to decide

- **On a long board, a card is dropped into a lane that has no name.** The headings scroll away, and
  Refuted is only at the top of the last column. With 60 conjectures, I dragged L55 straight across to
  that column, and it became Given, with no message. That's the opposite of refuting it, and it closes
  a gap. Should the headings, and Refuted, stay in view?
- **"Assumes" offers the wrong thing for a lemma that's already picked.** Type "L1" and Enter twice,
  and the argument assumes L1 and L10. With "L5", it assumes L5 and a new lemma named "L5". The form
  does show both before it's saved.
- **"Assumes" minds accents and apostrophes.** "Cramer", and "Chebyshev’s bound" with a curly
  apostrophe, offer only a new lemma, which would be a duplicate. "Find a lemma" does find Möbius by
  "mobius".
- **A tab whose save has failed stays unable to save, if another tab then saves.** I filled the storage,
  added a lemma in one tab, refuted L7 in another, and freed the storage. The first tab's next change
  still wasn't saved, and it went on showing L7 as a conjecture. That protects the other's work, and
  the tab does say that it isn't saved. Should it also say that it's out of date, and that the way out
  is to download, reload and merge?
- **Prices read as a formula.** "Erdős offered $500 for a proof and $1000 for a disproof" shows as
  "500foraproofand1000", as it would in TeX. But `\$500` keeps its backslash, as README.md says.
  Should `\$` show as a dollar sign?
- **The details can jump to a lemma that wasn't opened.** Add a lemma, and Undo. Then give L1 an
  argument that assumes a new lemma. That takes the number L16, and is shown in place of L1.
- **"Find a lemma" doesn't move a zoomed map** to the lemma that it finds.

### Tried, and found right

- 40 random merges through the review, with clashing names and statements, repeated argument names,
  each answer to a doubt, "Take their progress" and lemmas left out. The forecast and the saved board
  matched a separate model, and Undo was exact.
- Each lemma of 30 random boards of nine. What falls, and each survivor's standing, matched that model,
  and accepting the listed gaps always settled the lemma.
- A double click or a double tap on the card that stays doesn't answer "Combine". In four sizes of
  window, no question that was tried put an answer under the Save or the menu item that raised it.
- Escape eight times in a form; cancelling a drag by keyboard, or a drag's form; and Undo in mid-drag.
- Another tab emptying the board under "Duplicate of…", "Which argument…?" and a review. A tab that was
  frozen, or that came back by the Back button, caught up by itself, so I couldn't bring about the
  missed change that the first review staged.
- Markup, Hebrew and `𝔽` in a lemma, through a download, Windows line endings and a reload; a stored
  board that's cut short; and typing in a proof of 32,000 characters, at under 0.6 seconds a key.
- Negated relations, overlines under bars and roots, primes, and towers of powers and fractions.
