// The TeX commands that stand for one symbol.

// Each row lists names, each followed by its symbol.
fn by_name(rows: [Str]) -> Map<Text, Text> {
  var found = Map<Text, Text>()
  for row in rows {
    words = row.words().list()
    for pair in words.chunks(2) { found[pair[0]] = pair[1] }
  }

  found
}

pub const italic_letters = by_name([
  "alpha α  beta β  gamma γ  delta δ  epsilon ϵ  varepsilon ε  zeta ζ  eta η  theta θ  vartheta ϑ",
  "iota ι  kappa κ  lambda λ  mu μ  nu ν  xi ξ  pi π  rho ρ  sigma σ  tau τ  upsilon υ  phi ϕ",
  "varphi φ  chi χ  psi ψ  omega ω  ell ℓ  partial ∂",
])

pub const upright_letters = by_name([
  "Gamma Γ  Delta Δ  Theta Θ  Lambda Λ  Xi Ξ  Pi Π  Sigma Σ  Phi Φ  Psi Ψ  Omega Ω  aleph ℵ",
  "infty ∞  nabla ∇  emptyset ∅  forall ∀  exists ∃  neg ¬  dots …  ldots …  cdots ⋯  # #  % %  $ $",
  `langle ⟨  rangle ⟩  lfloor ⌊  rfloor ⌋  lceil ⌈  rceil ⌉  { {  } }  | ‖`,
])

pub const operators = by_name([
  "sum ∑  prod ∏  int ∫  oint ∮  bigcup ⋃  bigcap ⋂  bigoplus ⨁  pm ±  times ×  cdot ⋅  circ ∘",
  "cup ∪  cap ∩  setminus \u{2216}  oplus ⊕  otimes ⊗  wedge ∧  land ∧  vee ∨  lor ∨  colon :  bmod mod",
])

pub const relations = by_name([
  "le ≤  leq ≤  ge ≥  geq ≥  ne ≠  neq ≠  sim ∼  simeq ≃  approx ≈  cong ≅  equiv ≡  asymp ≍",
  "ll ≪  gg ≫  in ∈  notin ∉  subset ⊂  subseteq ⊆  supset ⊃  supseteq ⊇  mid ∣  nmid ∤  perp ⊥",
  "to →  rightarrow →  mapsto ↦  hookrightarrow ↪  Rightarrow ⇒  implies ⟹  iff ⟺",
])

pub const functions: List<Text> =
  "log ln exp sin cos tan lim limsup liminf sup inf max min gcd det dim deg ker arg Re Im".words()
    .list()
    .map(name => Text(name))

// The capitals from A to Z, for each command that has its own.
pub const alphabets =
  by_name(["mathbb 𝔸𝔹ℂ𝔻𝔼𝔽𝔾ℍ𝕀𝕁𝕂𝕃𝕄ℕ𝕆ℙℚℝ𝕊𝕋𝕌𝕍𝕎𝕏𝕐ℤ", "mathcal 𝒜ℬ𝒞𝒟ℰℱ𝒢ℋℐ𝒥𝒦ℒℳ𝒩𝒪𝒫𝒬ℛ𝒮𝒯𝒰𝒱𝒲𝒳𝒴𝒵"])

pub const accents = by_name(["hat ^  widehat ^  bar ¯  tilde ~  widetilde ~"])
