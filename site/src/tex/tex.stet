// Reads the everyday part of TeX, between dollar signs. A formula that it can't read is left as it
// was typed, since a guess could change what a statement says.
import scan { Scanner }
import ./symbols { Accent, Font }

pub type Node =
  | italic(Text)
  | upright(Text)
  | function(Text)
  | operator(Text)
  | relation(Text)
  | words(Text)
  | row(List<Node>)
  | root(Node)
  | nth_root(base: Node, index: Node)
  | fraction(Node, Node)
  | binomial(Node, Node)
  | accented(Node, Accent)
  | overlined(Node)
  | scripted(base: Node, below: Node, above: Node)

pub type Piece = prose(Text) | formula(List<Node>)

type Unreadable {}

// MathML trims an ordinary space.
const space = "\u{a0}"

// It strikes through the character before it.
const slash = "\u{338}"

const letters = ascii_set_where(c => c is 'a'..='z' | 'A'..='Z')
const markup = ascii_set(`\{^_$`)

// A stretch of the text. If it's a formula, `source` is what's between its dollar signs.
data Span { typed: Str, source: Str? = none }

spec fn is_fenced(span: Span) -> Bool {
  source = span.source else return true
  span.typed == "${source}$" or span.typed == "$${source}$$"
}

// The spans add up to the text, and each is either typeset or shown as it was typed.
pub fn read(text: Str) -> List<Piece> {
  claim if spans(text) returns all {
    result.size == all.size and every at, span in all {
      result[at] == :prose(span.typed) or (result[at] is :formula(_) and span.source is not none)
    }
  }

  spans(text).map(read_span)
}

fn spans(text: Str) -> List<Span> {
  claim result.flat_map(span => span.typed.bytes) == text.bytes
  claim every span in result { is_fenced(span) }

  var found = List<Span>(), rest = text
  while not rest.is_empty() {
    // What's been cut off and what's left always make up the text.
    invariant found.flat_map(it => it.typed.bytes) + rest.bytes == text.bytes

    span = first_span(rest)
    rest = rest[span.typed.size..]
    found.push(span)
  }

  found
}

fn first_span(text: Str) -> Span {
  claim result.typed.bytes.is_prefix_of(text.bytes)
  claim is_fenced(result)

  start = find_fence(text, "$") else return Span { typed: text }

  // There's no room on a card for a displayed formula, so it's set in the line like any other.
  fence: Str = if text[start..].starts_with("$$") { "$$" } else { "$" }
  inside = text[start + fence.size..]
  end = find_fence(inside, fence) else return Span { typed: text }
  if start > 0 { return Span { typed: text[..start] } }
  Span { typed: text[..end + 2 * fence.size], source: inside[..end] }
}

// A backslash takes the next character for itself, so `\$` is no fence.
fn find_fence(text: [u8], fence: [u8]) -> Size? {
  claim if result is some(at) { at < text.size and text[at..].starts_with(fence) }

  var at = 0
  while at < text.size {
    if text[at..].starts_with(fence) { return at }
    at += if text[at] == '\\' { 2 } else { 1 }
  }

  none
}

fn read_span(span: Span) -> Piece {
  source = span.source else return :prose(span.typed)
  read_formula(source) catch _ { :prose(span.typed) }
}

// Cuts a formula after each relation, which is where a line may break.
pub fn clauses(nodes: [Node]) -> List<List<Node>> {
  var found = List<List<Node>>(), clause = List<Node>()
  for node in nodes {
    clause.push(node)
    if node is :relation(_) { found.push(replace(edit clause, [])) }
  }

  found.push(clause)
  found
}

// Whether an accent that's one letter wide covers all of it.
pub fn is_one_symbol(node: Node) -> Bool {
  match node {
    :italic(_) | :upright(_) | :relation(_) | :row([]) => true
    :operator(text) | :function(text) | :words(text) => text.char_count() <= 1
    :row([only]) | :accented(only, _) | :overlined(only) => is_one_symbol(only)
    else => false
  }
}

fn read_formula(source: Str) -> Piece {
  claim if succeeds { result is :formula(_) }

  var input = scan.new(source)
  nodes = read_row(edit input)
  if not input.is_at_end() { fail Unreadable {} }
  :formula(nodes)
}

// Reads up to `closer`, or the end.
fn read_row(edit input: Scanner, closer: u8 = '}') -> List<Node> {
  var nodes = List<Node>()
  while input.skip_to_token() is some(next) and next != closer {
    base = read_atom(edit input)
    var below = read_script(edit input, "_")
    above = read_script(edit input, "^")
    if below is none { below = read_script(edit input, "_") }
    is_plain = below is none and above is none
    nodes.push(
      if is_plain { base } else { :scripted(base, below else :row([]), above else :row([])) }
    )
  }

  nodes
}

fn read_script(edit input: Scanner, sign: Str) -> Node? {
  if input.eat_token(sign) { read_atom(edit input) } else { none }
}

fn read_atom(edit input: Scanner) -> Node {
  max_depth 40

  _ = input.skip_to_token()
  first = input.next() else fail Unreadable {}
  match first {
    '{' => {
      nodes = read_row(edit input)
      if not input.eat("}") { fail Unreadable {} }
      :row(nodes)
    }
    '\\' => read_command(edit input)
    '}' | '^' | '_' | '$' => fail Unreadable {}
    '=' | '<' | '>' => :relation("{first}")
    '+' | ',' | ';' | ':' => :operator("{first}")
    '-' => :operator("−")
    '~' => :words(space)
    '\'' => :upright("′")
    'a'..='z' | 'A'..='Z' | 'α'..='ω' => :italic("{first}")
    else => :upright("{first}")
  }
}

fn read_command(edit input: Scanner) -> Node {
  var name = Text(input.eat_while(letters))
  if name.is_empty() { name.push_char(input.next() else fail Unreadable {}) }
  if symbols.italic_letters.get(name) is some(symbol) { return :italic(symbol) }
  if symbols.upright_letters.get(name) is some(symbol) { return :upright(symbol) }
  if symbols.operators.get(name) is some(symbol) { return :operator(symbol) }
  if symbols.relations.get(name) is some(symbol) { return :relation(symbol) }
  if symbols.functions.has(name) { return :function(name) }
  if symbols.accents.get(name) is some(accent) { return :accented(read_atom(edit input), accent) }
  if Font.from_name(name) is some(font) { return in_font(read_atom(edit input), font) }

  match name {
    "frac" | "tfrac" | "dfrac" => {
      numerator = read_atom(edit input)
      :fraction(numerator, read_atom(edit input))
    }
    "binom" => {
      top = read_atom(edit input)
      :binomial(top, read_atom(edit input))
    }
    "sqrt" => read_root(edit input)
    "pmod" => :row([:words("{space}(mod{space}"), read_atom(edit input), :words(")")])
    "not" => negated(read_atom(edit input))
    "overline" => :overlined(read_atom(edit input))
    "text" | "mathrm" => :words(read_braced(edit input).replace(" ", space))
    "operatorname" => :function(read_braced(edit input))
    "left" | "right" => if input.eat_token(".") { :row([]) } else { read_atom(edit input) }
    "," | ";" | " " | "quad" => :words(space)
    else => fail Unreadable {}
  }
}

fn read_root(edit input: Scanner) -> Node {
  if not input.eat_token("[") { return :root(read_atom(edit input)) }
  index = read_row(edit input, closer: ']')
  if not input.eat("]") { fail Unreadable {} }
  :nth_root(read_atom(edit input), :row(index))
}

// A second stroke would fall on the first and be lost, so a relation can only be negated once.
fn negated(node: Node) -> Node {
  match node {
    :row([only]) => negated(only)
    :relation(sign) if not sign.ends_with(slash) and not symbols.negations.values().has(sign) =>
      :relation(symbols.negations.get(sign) else "{sign}{slash}")
    else => fail Unreadable {}
  }
}

// Reads plain words, and so fails if there's TeX among them.
fn read_braced(edit input: Scanner) -> Text {
  if not input.eat_token("\{") { fail Unreadable {} }
  inside = Text(input.eat_until('}'))
  if not input.eat("}") or inside.bytes.find_in(markup) is not none { fail Unreadable {} }
  inside.replace("~", space)
}

fn in_font(node: Node, font: Font) -> Node {
  match node {
    :row(nodes) => :row(nodes.map(inner => in_font(inner, font)))
    :italic(symbol) | :upright(symbol) if font.glyph(symbol) is some(glyph) => :upright(glyph)
    _ if font.is_strict => fail Unreadable {}
    :italic(_) | :upright(_) | :operator(_) | :relation(_) | :function(_) | :words(_) => node
    :accented(base, accent) => :accented(in_font(base, font), accent)
    :scripted(base, below, above) =>
      :scripted(in_font(base, font), in_font(below, font), in_font(above, font))
    else => fail Unreadable {}
  }
}
