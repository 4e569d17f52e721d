test "a formula is cut out of its sentence, and after each relation" {
  expect read(`If $x \le 2$, stop.`)
    == [:prose("If "), :formula([:italic("x"), :relation("≤"), :upright("2")]), :prose(", stop.")]
  expect clauses([:italic("x"), :relation("≤"), :upright("2")]).map(it => it.size) == [2, 1]
}

test "a script takes one symbol or a group, in either order" {
  expect read(`$x_1^{n}y$`)
    == [:formula([:scripted(:italic("x"), :upright("1"), :row([:italic("n")])), :italic("y")])]
  expect read(`$x^{n}_1 y$`) == read(`$x_1^{n}y$`)
}

expect read(`$\frac12$`) == [:formula([:fraction(:upright("1"), :upright("2"))])]
expect read(`$$x$$`) == read(`$x$`)
expect read(`$\mathbb Z$`) == [:formula([:upright("ℤ")])]
expect Font.all.map(font => font.glyphs.char_count()) == [26, 26, 72, 52]

test "what can't be read is left as it was typed" {
  text = each(`$\unknown x$`, `$x^$`, `${x$`, `$x}$`, `$\sqrt[3{x}$`, `$\mathbb{k}$`, `costs $5`)
  expect read(text) == [:prose(text)]
}

test "so is a formula that's nested too deeply" {
  text = "${`{`.repeat(500)}{`}`.repeat(500)}$"
  expect read(text) == [:prose(text)]
}

test "no text makes it panic" (source: Text) { _ = read("${source}$") }

// The text that's shown, with ▯ for each formula that's typeset.
fn shown(text: Str) -> Text {
  read(text).map(piece => if piece is :prose(words) { words } else { "▯" }).join("")
}

test "doubled dollar signs stay as they were typed too" {
  text = each(`$$\unknown x$$`, `costs $$5`, `$$`, `$$x$`, `$$x \text{ if $y$}$$`)
  expect shown(text) == text
}

expect shown(`$a$$b$, $$c$$$d$`) == "▯▯, ▯▯"

test "a dollar sign that's escaped neither opens nor closes a formula" {
  expect shown(`Pay \$5 if $x$ and $y$.`) == `Pay \$5 if ▯ and ▯.`
  expect read(`$\$5$`) == [:formula([:upright("$"), :upright("5")])]
}

test "a tie is a space, and not the sign for being asymptotic" {
  expect read(`$f~g$`) == read(`$f\ g$`)
  expect read(`$\text{if~so}$`) == read(`$\text{if so}$`)
}

test "TeX inside a command that takes plain words isn't passed off as words" {
  text = each(`$\mathrm{\pi}$`, `$\mathrm{d^2}$`, `$\operatorname{SL_2}$`, `${\text{a{b}}$`)
  expect shown(text) == text
}

test "each of these commands stands for one symbol" {
  expect read(`$\leqslant \geqslant \lesssim \gtrsim$`)
    == [:formula([:relation("⩽"), :relation("⩾"), :relation("≲"), :relation("≳")])]
  expect read(`$\lvert x \rvert \lVert y \rVert \varnothing$`) == read(`$|x| \|y\| \emptyset$`)
}

test "a root can have an index, and a binomial has two parts" {
  expect read(`$\sqrt[3]{x}$`)
    == [:formula([:nth_root(:row([:italic("x")]), :row([:upright("3")]))])]
  expect read(`$\sqrt [ 3 ] {x}$`) == read(`$\sqrt[3]{x}$`)
  expect read(`$\binom n2$`) == [:formula([:binomial(:italic("n"), :upright("2"))])]
  expect shown(`$\binom{n}$`) == `$\binom{n}$`
}

expect read(`$\pmod p$`)
  == [:formula([:row([:words("\u{a0}(mod\u{a0}"), :italic("p"), :words(")")])])]

test "a font sets its letters, and leaves what it doesn't have" {
  expect read(`$\mathbf{Az0\Omega}$`) == read(`${𝐀𝐳𝟎𝛀}$`)
  expect read(`$\mathbf{\hat v_1 + \mu}$`) == read(`${\hat 𝐯_𝟏 + \mu}$`)
  expect read(`$\mathfrak{sl_2} \mathfrak C \mathfrak z$`) == read(`${𝔰𝔩_2} ℭ 𝔷$`)
}

test "a strict font sets capitals, and can't be given anything else" {
  expect read(`$\mathbb{A{Z}} \mathcal{AZ}$`) == read(`${𝔸{ℤ}} {𝒜𝒵}$`)
  (font, inside) =
    (each("mathbb", "mathcal"), each("a", "1", `\Gamma`, "A+B", "A^B", `\hat A`, "ℝ"))
  text = "$\\{font}\{{inside}}$"
  expect shown(text) == text
}

test "any relation can be negated, but only once" {
  expect read(`$\not= \not\in \not{\mid}$`) == read(`$\ne \notin \nmid$`)
  expect read(`$\not\equiv \not\ll$`) == [:formula([:relation("≢"), :relation("≪\u{338}")])]
  for name, _ in symbols.relations {
    is_negative = ["ne", "neq", "notin", "nmid"].has(name)
    expect (shown("$\\not\\{name}$") == "▯") == not is_negative
    expect shown("$\\not\\not\\{name}$") != "▯"
  }
}

// Random text is seldom a formula, so these tests build one from parts.
table Simple | tex: Str {
  letter     | `x`
  digit      | `2`
  greek      | `\alpha `
  relation   | `\le `
  wide       | `é`
  brace      | `\{`
  dollar     | `\$`
  blackboard | `\mathbb{R}`
  words      | `\text{ if }`
  bold       | `\mathbf{v}`
  fraktur    | `\mathfrak p`
  negation   | `\not\equiv `
}

table Wrapper | before: Str | after: Str {
  group       | `{`         | `}`
  root        | `\sqrt{`    | `}`
  numerator   | `\frac{`    | `}{2}`
  denominator | `\frac{1}{` | `}`
  power       | `e^{`       | `}`
  index       | `a_{`       | `}^2`
  accent      | `\hat{`     | `}`
  fence       | `\left(`    | `\right)`
  cube_root   | `\sqrt[3]{` | `}`
  root_index  | `\sqrt[`    | `]{2}`
  binomial    | `\binom{`   | `}{k}`
  modulus     | `\pmod{`    | `}`
  norm        | `\lVert `   | `\rVert `
}

// Each of these makes a formula unreadable, wherever it stands.
table Mistake      | tex: Str {
  unknown          | `\unknown `
  unknown_in_words | `\text{a \unknown b}`
  unknown_in_name  | `\operatorname{\unknown}`
  unopened         | `}`
  unclosed         | `{`
  bare_script      | `{x^}`
  double_script    | `x^1^2`
  half_fraction    | `{\frac1}`
  half_root        | `{\sqrt[3]}`
  unclosed_index   | `{\sqrt[3{x}}`
  half_binomial    | `{\binom{n}}`
  bare_modulus     | `{\pmod}`
  negated_letter   | `\not x`
  negated_twice    | `\not\not=`
  small_blackboard | `\mathbb{k}`
  line_break       | `\\`
}

type Layer = before(Simple) | after(Simple) | around(Wrapper)

// More would pass the limit on nesting, which has its own test.
type Layers = List<Layer> where it.size <= 16

data Sample { lead: Text, layers: Layers, mistake: Mistake?, is_displayed: Bool }

fn Sample.formula(self) -> Text {
  var source = Text(@mistake?.tex else "y")
  for layer in @layers {
    source = match layer {
      :before(simple) => "{simple.tex}{source}"
      :after(simple) => "{source}{simple.tex}"
      :around(wrapper) => "{wrapper.before}{source}{wrapper.after}"
    }
  }

  if @is_displayed { "$${source}$$" } else { "${source}$" }
}

test "just the formulas without a mistake are typeset, and all else stays as typed" (
  samples: List<Sample>,
) {
  var typed = "", expected = ""
  for sample in samples {
    lead = sample.lead.replace(`\`, `\\`).replace("$", `\$`)
    typed += lead + sample.formula()
    expected += lead + if sample.mistake is none { "▯" } else { sample.formula() }
  }

  expect shown(typed) == expected
}
