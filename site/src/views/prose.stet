// Text with formulas in it, which the browser sets as MathML.
import ../tex/symbols { Accent }
import ../tex/tex { Node }

pub view Prose(text: Str) {
  for at, piece in tex.read(text) key at {
    match piece {
      :prose(words) => "{words}"
      :formula(nodes) => <Formula nodes={nodes}/>
    }
  }
}

view Formula(nodes: [Node]) {
  <span class="formula">
    for at, clause in tex.clauses(nodes) key at { <math><Row nodes={clause}/></math> }
  </span>
}

view Row(nodes: [Node]) {
  <mrow>
    for at, node in nodes key at { <Term node={node}/> }
  </mrow>
}

view Term(node: Node) {
  match node {
    :italic(letter) => <mi>{letter}</mi>
    :upright(symbol) => <mi mathvariant="normal">{symbol}</mi>
    :function(name) => <mo lspace="0.15em" rspace="0.15em">{name}</mo>
    :operator(symbol) | :relation(symbol) => <mo>{symbol}</mo>
    :words(words) => <mtext>{words}</mtext>
    :row(nodes) => <Row nodes={nodes}/>
    :root(inner) => <msqrt><Term node={inner}/></msqrt>
    :nth_root(base, index) => <mroot><Term node={base}/><Term node={index}/></mroot>
    :fraction(top, bottom) => <mfrac><Term node={top}/><Term node={bottom}/></mfrac>
    :binomial(top, bottom) => <mrow>
      <mo>"("</mo>
      <mfrac linethickness="0"><Term node={top}/><Term node={bottom}/></mfrac>
      <mo>")"</mo>
    </mrow>
    :accented(base, accent) if tex.is_one_symbol(base) => <mover accent="true">
      <Term node={base}/><mo>{accent.mark}</mo>
    </mover>
    :accented(base, accent) => <WideAccent base={base} accent={accent}/>
    :overlined(inner) => <mrow class="overlined"><Term node={inner}/></mrow>
    :scripted(base, below, above) => <msubsup>
      <Term node={base}/><Term node={below}/><Term node={above}/>
    </msubsup>
  }
}

// Few fonts can stretch an accent, so over several symbols it's drawn.
view WideAccent(base: Node, accent: Accent) {
  <mover class="wide-accent">
    <Term node={base}/>
    <mtext>
      <svg viewBox="0 0 12 4" preserveAspectRatio="none" role="img" aria-label={accent.name}>
        <path d={stroke(accent)}/>
      </svg>
    </mtext>
  </mover>
}

table stroke(accent: Accent) -> Str {
  :hat   => "M0 4 L6 0 L12 4"
  :bar   => "M0 3 H12"
  :tilde => "M0 3.5 C4 -5 8 9 12 0.5"
}
