import test_tabs { css, open_tab }
import ./helpers/reading { banner, lane, rows, verdict }

with test_tabs

test "each card is in the lane of its furthest argument" {
  tab = open_tab("/")
  expect lane(tab, "Conjectured") == "L7 L12"
  expect lane(tab, "Sketched") == "L3 L9 L11"
  expect lane(tab, "Written") == "L2 L4 L6"
  expect lane(tab, "Checked") == "L1 L5 L8 L10"
  expect lane(tab, "Refuted") == "L13"
  expect lane(tab, "Given") == "L14 L15"
  expect tab.texts(css(".lane .count")) == ["2", "3", "3", "4", "1", "2"]
}

test "cards in one lane can have quite different standings" {
  tab = open_tab("/")
  expect verdict(tab, 1) == "Proof sketched: Waits on L2"
  expect verdict(tab, 5) == "Established: By “Central binomials”"
  expect verdict(tab, 8) == "Rests on hope: Waits on L7"
  expect verdict(tab, 10) == "Unproved: Circular through L11"
}

test "every formula in the example is typeset" {
  tab = open_tab("/")
  expect tab.texts(css("#card-8 mfrac mi")) == ["1", "2"]
  expect not tab.screen().contains("$")
}

test "colleagues' ordinary TeX is typeset, and half a binomial stays as typed" {
  set_time_limit(2m)
  tab = open_tab("/")
  tab.click("Edit lemma")
  tab.type("Statement", `$a \not\equiv b \pmod{p}$`)
  expect tab.texts(css(".preview mo")) == ["≢"] and tab.has_text(css(".preview"), "(mod")
  tab.type("Statement", `$\binom{2n}{n} \leqslant 4^n$`)
  expect tab.texts(css(".preview mo")) == ["(", ")", "⩽"]
  expect tab.texts(css(".preview mfrac[linethickness='0'] mi")) == ["2", "n", "n"]
  tab.type("Statement", `$\lVert \mathbf{v} \rVert \lesssim \sqrt[3]{x}$`)
  expect tab.texts(css(".preview mi, .preview mo")) == ["‖", "𝐯", "‖", "≲", "x", "3"]
  expect tab.texts(css(".preview mroot > :last-child")) == ["3"]
  tab.type("Statement", `$\mathfrak{p} \ne \varnothing$`)
  expect tab.texts(css(".preview mi, .preview mo")) == ["𝔭", "≠", "∅"]
  tab.type("Statement", `$\binom{n}$`)
  expect tab.texts(css(".preview")) == [`$\binom{n}$`]
}

test "the main theorem lists its gaps, widest first" {
  tab = open_tab("/")
  expect banner(tab) == "Prime number theorem, Proof sketched, 3 gaps left"
  expect tab.texts(css(".plank[data-kind=given]")).sorted() == ["L14", "L15"]
  expect tab.texts(css(".plank[data-kind=established]")) == ["L5"]
  expect tab.count(css(".plank")) == 7
  expect rows(tab, ".gaps") == [
    "L3: Write out and check “The 3-4-1 trick”",
    "L4: Check “Contour integral”",
    "L2: Check “Newman's method”",
  ]
}

test "a card opens to show what each argument is worth, and leads on to its assumptions" {
  tab = open_tab("/")
  tab.click("Open L8")
  expect tab.texts(css(".worth"))
    == ["Rests on hope: waits on L7", "Assumes refuted L13", "Circular through L9"]
  expect tab.texts(css(".argument:has(.best) h4")) == ["Stieltjes' route"]
  expect tab.texts(css(".users .label")) == ["L3", "L9"]
  expect rows(tab, ".gaps") == ["L7: Find an argument"]
  tab.click(css(".gaps button"))
  expect tab.texts(css(".details h2")) == ["Mertens conjecture"]
  tab.click("Close")
  expect tab.texts(css(".details h2")) == ["Prime number theorem"]
}

test "a gap on a circle says where the circle can be broken" {
  tab = open_tab("/")
  tab.click("Open L10")
  expect rows(tab, ".gaps") == ["L10: Find a new argument, or break the circle through L11"]
}

test "every lane is in view on a tablet or a small laptop" {
  tab = open_tab("/")
  tab.resize(each(1024, 1200), 700)
  expect not tab.overflows_horizontally(css(".lanes"))
}

test "on a phone the page fits, and the details open over it" {
  tab = open_tab("/")
  tab.resize(390, 800)
  expect not tab.overflows_horizontally(css("html")) and tab.count(css(".details")) == 0
  tab.click(css(".banner"))
  expect tab.texts(css(".gaps .label")) == ["L3", "L4", "L2"]
  tab.click("Edit lemma")
  tab.type("Name", "PNT")
  tab.click("Save")
  tab.click("Close")
  expect tab.count(css(".details")) == 0 and banner(tab).starts_with("PNT")
}

test "clicking and typing at random breaks nothing" {
  set_time_limit(2m)
  tab = open_tab("/")
  tab.run_random_steps(150)
}
