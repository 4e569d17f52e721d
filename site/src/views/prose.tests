// How wide an accent is drawn.
import test_tabs { BoundingBox, BrowserTab, css, open_tab }
import ../helpers/storing { open_board }
import ../rules/boards { Board }
import ../tex/symbols

with test_tabs

// For each accent in this place, its box and the box of what it was given.
fn accents(tab: BrowserTab, place: Str) -> List<(BoundingBox, BoundingBox)> {
  marks = tab.bounding_boxes(css("{place} mover > mo:last-child, {place} mover > mtext > svg"))
  bases = tab.bounding_boxes(css("{place} mover > :first-child"))
  expect marks.size == bases.size
  List.filled_by(marks.size, at => (marks[at], bases[at]))
}

fn spans(mark: BoundingBox, base: BoundingBox) -> Bool {
  mark.x < base.x + 1.0 and mark.x + mark.width > base.x + base.width - 1.0
}

fn expect_wide_accents(tab: BrowserTab, place: Str) {
  found = accents(tab, place)
  expect found.size == 6
  for at in [0, 2, 3] { expect spans(found[at].0, found[at].1) }

  // Over one symbol, the accent is the font's own.
  expect tab.texts(css("{place} mover:has(> mo:last-child) mi")) == ["b", "f", "M"]
  expect tab.texts(css("{place} mover > mo:last-child")) == ["^", "^", "~"]
}

test "a wide accent reaches from its first symbol to its last, wherever it's shown" {
  set_time_limit(2m)
  tab = open_tab("/")
  tab.resize(1440, 900)
  tab.click("Open L12")
  tab.click("Edit lemma")
  tab.type(
    "Statement",
    `$\widehat{abc}$, $a\hat{b}c$, $\widehat{f * g}$, $\widetilde{abc}$, $\widehat{f}$, $\widetilde{M}$`,
  )
  expect_wide_accents(tab, ".preview")
  tab.click("Save")
  for place in ["#card-12", ".details"] { expect_wide_accents(tab, place) }
}

// These are one symbol, however they're dressed.
const single = [
  `x`,
  `{x}`,
  `{{M}}`,
  `\alpha`,
  `2`,
  `{+}`,
  `{\not\ll}`,
  `{\mathbb Z}`,
  `{\mathbf v}`,
  `{\mathrm{d}}`,
]

const several = [
  `{ab}`,
  `{12}`,
  `{{abc}}`,
  `{{a}{b}}`,
  `{f * g}`,
  `{f'}`,
  `{x_1}`,
  `{x^2}`,
  `{\sqrt x}`,
  `{\sqrt[3]x}`,
  `{\frac ab}`,
  `{\binom nk}`,
  `\log`,
  `\bmod`,
  `{\text{if}}`,
  `{\operatorname{Spec}}`,
  `{\mathbf{uv}}`,
  `{\mathbb{RP}}`,
  `{\overline{ab}}`,
  `{\hat{ab}}`,
  `{\pmod p}`,
  `{\left(x\right)}`,
  `{a + b + c + d + e + f}`,
]

test "every accent spans all that it's given, and over one symbol is the font's own" {
  set_time_limit(2m)
  name = each(symbols.accents.keys())
  (before, after) = each(("", ""), (`e^{`, `}`), (`\frac1{`, `}`))
  var board = Board()
  _ = board.add(
    "Several",
    statement: several.map(base => "${before}\\{name} {base}{after}$").join(" "),
  )
  _ = board.add(
    "Single",
    statement: single.map(base => "${before}\\{name} {base}{after}$").join(" "),
  )
  tab = open_board(board)
  expect tab.count(css("#card-2 mover > mo:last-child")) == single.size
  expect tab.count(css("#card-1 .formula")) == several.size
  for (mark, base) in accents(tab, "#card-1") { expect spans(mark, base) }
}

test "so does one in a lemma's name, in the banner and on the map" {
  var board = Board()
  _ = board.add(`Bounding $\widehat{f * g}$ by $\bar{z_1}$`)
  tab = open_board(board)
  tab.click("Map")
  for place in [".banner", ".node"] {
    expect accents(tab, place).map(((mark, base)) => spans(mark, base)) == [true, true]
  }
}
