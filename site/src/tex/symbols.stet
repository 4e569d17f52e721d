// The TeX commands that stand for one symbol.

// Each row lists names, each followed by its symbol.
fn by_name(rows: [Str]) -> Map<Text, Text> {
  var found = Map<Text, Text>()
  for row in rows {
    words = row.words().list()
    for pair in words.chunks(2) { found[pair[0]] = pair[1] }
  }

  found
}

pub const italic_letters = by_name([
  "alpha α  beta β  gamma γ  delta δ  epsilon ϵ  varepsilon ε  zeta ζ  eta η  theta θ  vartheta ϑ",
  "iota ι  kappa κ  lambda λ  mu μ  nu ν  xi ξ  pi π  rho ρ  sigma σ  tau τ  upsilon υ  phi ϕ",
  "varphi φ  chi χ  psi ψ  omega ω  ell ℓ  partial ∂",
])

pub const upright_letters = by_name([
  "Gamma Γ  Delta Δ  Theta Θ  Lambda Λ  Xi Ξ  Pi Π  Sigma Σ  Phi Φ  Psi Ψ  Omega Ω  aleph ℵ",
  "infty ∞  nabla ∇  emptyset ∅  forall ∀  exists ∃  neg ¬  dots …  ldots …  cdots ⋯  # #  % %  $ $",
  `langle ⟨  rangle ⟩  lfloor ⌊  rfloor ⌋  lceil ⌈  rceil ⌉  { {  } }  | ‖`,
  "lvert |  rvert |  lVert ‖  rVert ‖  varnothing ∅",
])

pub const operators = by_name([
  "sum ∑  prod ∏  int ∫  oint ∮  bigcup ⋃  bigcap ⋂  bigoplus ⨁  pm ±  times ×  cdot ⋅  circ ∘",
  "cup ∪  cap ∩  setminus \u{2216}  oplus ⊕  otimes ⊗  wedge ∧  land ∧  vee ∨  lor ∨  colon :  bmod mod",
])

pub const relations = by_name([
  "le ≤  leq ≤  ge ≥  geq ≥  ne ≠  neq ≠  sim ∼  simeq ≃  approx ≈  cong ≅  equiv ≡  asymp ≍",
  "ll ≪  gg ≫  in ∈  notin ∉  subset ⊂  subseteq ⊆  supset ⊃  supseteq ⊇  mid ∣  nmid ∤  perp ⊥",
  "to →  rightarrow →  mapsto ↦  hookrightarrow ↪  Rightarrow ⇒  implies ⟹  iff ⟺",
  "leqslant ⩽  geqslant ⩾  lesssim ≲  gtrsim ≳",
])

// The relations that have a character of their own when they're struck through.
pub const negations = by_name([
  "= ≠  < ≮  > ≯  ≤ ≰  ≥ ≱  ∼ ≁  ≃ ≄  ≈ ≉  ≅ ≇  ≡ ≢  ≍ ≭  ≲ ≴  ≳ ≵",
  "∈ ∉  ⊂ ⊄  ⊆ ⊈  ⊃ ⊅  ⊇ ⊉  ∣ ∤  → ↛  ⇒ ⇏",
])

pub const functions: List<Text> =
  "log ln exp sin cos tan lim limsup liminf sup inf max min gcd det dim deg ker arg Re Im".words()
    .list()
    .map(name => Text(name))

const plain_glyphs: List<Text> =
  "ABCDEFGHIJKLMNOPQRSTUVWXYZabcdefghijklmnopqrstuvwxyz0123456789ΓΔΘΛΞΠΣΦΨΩ".chars.list()
    .map(plain => "{plain}")

// A font has a glyph for each of the first so many plain ones. A strict font can't be given
// anything else, while the others leave a symbol that they don't have as it is, as TeX does.
pub table Font | is_strict: Bool | glyphs: Str {
  mathbb       | true            | "𝔸𝔹ℂ𝔻𝔼𝔽𝔾ℍ𝕀𝕁𝕂𝕃𝕄ℕ𝕆ℙℚℝ𝕊𝕋𝕌𝕍𝕎𝕏𝕐ℤ"
  mathcal      | true            | "𝒜ℬ𝒞𝒟ℰℱ𝒢ℋℐ𝒥𝒦ℒℳ𝒩𝒪𝒫𝒬ℛ𝒮𝒯𝒰𝒱𝒲𝒳𝒴𝒵"
  mathbf       | false           | "𝐀𝐁𝐂𝐃𝐄𝐅𝐆𝐇𝐈𝐉𝐊𝐋𝐌𝐍𝐎𝐏𝐐𝐑𝐒𝐓𝐔𝐕𝐖𝐗𝐘𝐙𝐚𝐛𝐜𝐝𝐞𝐟𝐠𝐡𝐢𝐣𝐤𝐥𝐦𝐧𝐨𝐩𝐪𝐫𝐬𝐭𝐮𝐯𝐰𝐱𝐲𝐳𝟎𝟏𝟐𝟑𝟒𝟓𝟔𝟕𝟖𝟗𝚪𝚫𝚯𝚲𝚵𝚷𝚺𝚽𝚿𝛀"
  mathfrak     | false           | "𝔄𝔅ℭ𝔇𝔈𝔉𝔊ℌℑ𝔍𝔎𝔏𝔐𝔑𝔒𝔓𝔔ℜ𝔖𝔗𝔘𝔙𝔚𝔛𝔜ℨ𝔞𝔟𝔠𝔡𝔢𝔣𝔤𝔥𝔦𝔧𝔨𝔩𝔪𝔫𝔬𝔭𝔮𝔯𝔰𝔱𝔲𝔳𝔴𝔵𝔶𝔷"
}

pub fn Font.glyph(self, symbol: Str) -> Text? {
  at = try plain_glyphs.find(symbol)
  "{try @glyphs.chars.list().get(at)}"
}

pub table Accent | mark: Str {
  hat            | "^"
  bar            | "¯"
  tilde          | "~"
}

pub const accents = Map.of(
  [("hat", Accent.hat), ("widehat", :hat), ("bar", :bar), ("tilde", :tilde), ("widetilde", :tilde)],
  ((name, accent)) => (Text(name), accent),
)
