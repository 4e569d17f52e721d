test "a formula is cut out of its sentence, and after each relation" {
  expect read(`If $x \le 2$, stop.`)
    == [:prose("If "), :formula([:italic("x"), :relation("≤"), :upright("2")]), :prose(", stop.")]
  expect clauses([:italic("x"), :relation("≤"), :upright("2")]).map(it => it.size) == [2, 1]
}

test "a script takes one symbol or a group, in either order" {
  expect read(`$x_1^{n}y$`)
    == [:formula([:scripted(:italic("x"), :upright("1"), :row([:italic("n")])), :italic("y")])]
  expect read(`$x^{n}_1 y$`) == read(`$x_1^{n}y$`)
}

expect read(`$\frac12$`) == [:formula([:fraction(:upright("1"), :upright("2"))])]
expect read(`$$x$$`) == read(`$x$`)
expect read(`$\mathbb Z$`) == [:formula([:upright("ℤ")])]
expect symbols.alphabets.all((_, capitals) => capitals.char_count() == 26)

test "what can't be read is left as it was typed" {
  text = each(`$\unknown x$`, `$x^$`, `${x$`, `$x}$`, `$\sqrt[3]{x}$`, `$\mathbb{k}$`, `costs $5`)
  expect read(text) == [:prose(text)]
}

test "so is a formula that's nested too deeply" {
  text = "${`{`.repeat(500)}{`}`.repeat(500)}$"
  expect read(text) == [:prose(text)]
}

test "no text makes it panic" (source: Text) { _ = read("${source}$") }
