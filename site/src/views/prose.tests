// How formulas look on the page. What they are read as is tested in tex/tex.tests.
import test_tabs { BoundingBox, BrowserTab, css, open_tab }
import ../helpers/doing { add_lemma, open_example }
import ../helpers/storing { open_board }
import ../rules/boards { Board }
import ../tex/symbols

with test_tabs

// For each accent in this place, its box and the box of what it was given.
fn accents(tab: BrowserTab, place: Str) -> List<(BoundingBox, BoundingBox)> {
  marks = tab.bounding_boxes(css("{place} mover > mo:last-child, {place} mover > mtext > svg"))
  bases = tab.bounding_boxes(css("{place} mover > :first-child"))
  expect marks.size == bases.size
  List.filled_by(marks.size, at => (marks[at], bases[at]))
}

fn spans(mark: BoundingBox, base: BoundingBox) -> Bool {
  mark.x < base.x + 1.0 and mark.x + mark.width > base.x + base.width - 1.0
}

fn expect_wide_accents(tab: BrowserTab, place: Str) {
  found = accents(tab, place)
  expect found.size == 6
  for at in [0, 2, 3] { expect spans(found[at].0, found[at].1) }

  // Over one symbol, the accent is the font's own.
  expect tab.texts(css("{place} mover:has(> mo:last-child) mi")) == ["b", "f", "M"]
  expect tab.texts(css("{place} mover > mo:last-child")) == ["^", "^", "~"]
}

test "a wide accent reaches from its first symbol to its last, wherever it's shown" {
  set_time_limit(2m)
  tab = open_example()
  tab.click("Open L12")
  tab.click("Edit lemma")
  tab.type(
    "Statement",
    `$\widehat{abc}$, $a\hat{b}c$, $\widehat{f * g}$, $\widetilde{abc}$, $\widehat{f}$, $\widetilde{M}$`,
  )
  expect_wide_accents(tab, ".preview")
  tab.click("Save")
  for place in ["#card-12", ".details"] { expect_wide_accents(tab, place) }
}

// These are one symbol, however they're dressed.
const single = [
  `x`,
  `{x}`,
  `{{M}}`,
  `\alpha`,
  `2`,
  `{+}`,
  `{\not\ll}`,
  `{\mathbb Z}`,
  `{\mathbf v}`,
  `{\mathrm{d}}`,
]

const several = [
  `{ab}`,
  `{12}`,
  `{{abc}}`,
  `{{a}{b}}`,
  `{f * g}`,
  `{f'}`,
  `{x_1}`,
  `{x^2}`,
  `{\sqrt x}`,
  `{\sqrt[3]x}`,
  `{\frac ab}`,
  `{\binom nk}`,
  `\log`,
  `\bmod`,
  `{\text{if}}`,
  `{\operatorname{Spec}}`,
  `{\mathbf{uv}}`,
  `{\mathbb{RP}}`,
  `{\overline{ab}}`,
  `{\hat{ab}}`,
  `{\pmod p}`,
  `{\left(x\right)}`,
  `{a + b + c + d + e + f}`,
]

test "every accent spans all that it's given, and over one symbol is the font's own" {
  set_time_limit(2m)
  name = each(symbols.accents.keys())
  (before, after) = each(("", ""), (`e^{`, `}`), (`\frac1{`, `}`))
  var board = Board()
  _ = board.add(
    "Several",
    statement: several.map(base => "${before}\\{name} {base}{after}$").join(" "),
  )
  _ = board.add(
    "Single",
    statement: single.map(base => "${before}\\{name} {base}{after}$").join(" "),
  )
  tab = open_board(board)
  expect tab.count(css("#card-2 mover > mo:last-child")) == single.size
  expect tab.count(css("#card-1 .formula")) == several.size
  for (mark, base) in accents(tab, "#card-1") { expect spans(mark, base) }
}

test "so does one in a lemma's name, in the banner and on the map" {
  var board = Board()
  _ = board.add(`Bounding $\widehat{f * g}$ by $\bar{z_1}$`)
  tab = open_board(board)
  tab.click("Map")
  for place in [".banner", ".node"] {
    expect accents(tab, place).map(((mark, base)) => spans(mark, base)) == [true, true]
  }
}

test "every formula in the example is typeset" {
  tab = open_tab("/")
  expect tab.texts(css("#card-8 mfrac mi")) == ["1", "2"]
  expect not tab.screen().contains("$")
}

test "colleagues' ordinary TeX is typeset, and half a binomial stays as typed" {
  set_time_limit(2m)
  tab = open_tab("/")
  tab.click("Edit lemma")
  tab.type("Statement", `$a \not\equiv b \pmod{p}$`)
  expect tab.texts(css(".preview mo")) == ["≢"] and tab.has_text(css(".preview"), "(mod")
  tab.type("Statement", `$\binom{2n}{n} \leqslant 4^n$`)
  expect tab.texts(css(".preview mo")) == ["(", ")", "⩽"]
  expect tab.texts(css(".preview mfrac[linethickness='0'] mi")) == ["2", "n", "n"]
  tab.type("Statement", `$\lVert \mathbf{v} \rVert \lesssim \sqrt[3]{x}$`)
  expect tab.texts(css(".preview mi, .preview mo")) == ["‖", "𝐯", "‖", "≲", "x", "3"]
  expect tab.texts(css(".preview mroot > :last-child")) == ["3"]
  tab.type("Statement", `$\mathfrak{p} \ne \varnothing$`)
  expect tab.texts(css(".preview mi, .preview mo")) == ["𝔭", "≠", "∅"]
  tab.type("Statement", `$\binom{n}$`)
  expect tab.texts(css(".preview")) == [`$\binom{n}$`]
}

test "blackboard and script take only capitals, while bold and fraktur take scripts too" {
  set_time_limit(2m)
  tab = open_example()
  tab.click("Edit lemma")
  tab.type("Statement", `$\mathcal{O}$ $\mathbb{R}^n$ $\mathbf{x^2}$ $\mathfrak{p1}$`)
  expect tab.texts(css(".preview mi")) == ["𝒪", "ℝ", "n", "𝐱", "𝟐", "𝔭", "1"]
  expect tab.texts(css(".preview msubsup > :last-child")) == ["n", "𝟐"]
  unread = `$\mathbb{R^n}$ $\mathbb{1}$ $\mathbb{\hat Z}$ $\mathcal{o}$ $\mathbf{\frac12}$`
  tab.type("Statement", unread)
  expect tab.texts(css(".preview")) == [unread]
}

test "a formula that can't be read is on the card as it was typed" {
  tab = open_tab("/")
  add_lemma(tab, `Is $$\binom{n}$$ <b>even</b>?`)
  expect tab.texts(css("#card-16 h3")) == [`Is $$\binom{n}$$ <b>even</b>?`]
}

test "an overline covers all that it's over" {
  tab = open_tab("/")
  add_lemma(tab, `$\overline{A \cup B}$`)
  bar = tab.bounding_box(css("#card-16 :is(mover > mo, .overlined)"))
  expect bar.width > 0.9 * tab.bounding_box(css("#card-16 math")).width
}

test "a long formula in a name stays inside its card and the details" {
  set_time_limit(2m)
  tab = open_tab("/")
  formula = "${"a + ".repeat(30)}b$"
  add_lemma(tab, formula)
  tab.click("Add an argument")
  tab.type("Name", formula)
  tab.click("Save")
  tab.click("More for this lemma")
  tab.click("Make it the main theorem")
  for place in ["#card-16", ".details", ".argument", ".lemma-link", ".banner"] {
    expect not tab.overflows_horizontally(css(place))
  }
}
