// The board that a first visit shows. The mathematics is real, and the stages are made up.
import ./rules/boards { Board }
import ./rules/lemmas { Argument, Id, Stage }

pub fn prime_number_theorem() -> Board {
  var board = Board()
  theorem = board.add(
    "Prime number theorem",
    statement: `The number of primes up to $x$ satisfies $\pi(x) \sim x / \log x$ as $x \to \infty$.`,
  )
  psi = board.add("Weighted prime count", statement: `$\psi(x) = \sum_{n \le x} \Lambda(n) \sim x$`)
  line =
    board.add("No zeros on the 1-line", statement: `$\zeta(1 + it) \ne 0$ for all real $t \ne 0$.`)
  tauberian = board.add(
    "Newman's Tauberian theorem",
    statement: `If $f$ is bounded and $\mathcal{L}f$ is holomorphic on $\Re z \ge 0$, then $\int_0^\infty f$ converges.`,
  )
  chebyshev = board.add("Chebyshev's bound", statement: `$\psi(x) = O(x)$`)
  moebius = board.add("Möbius cancellation", statement: `$M(x) = \sum_{n \le x} \mu(n) = o(x)$`)
  mertens = board.add(
    "Mertens conjecture",
    statement: `$|M(x)| < \sqrt{x}$ for all $x > 1$.`,
    notes: "Odlyzko and te Riele disproved this in 1985. Refute it here, and see what goes with it.",
  )
  riemann = board.add(
    "Riemann hypothesis",
    statement: `Every nontrivial zero of $\zeta$ has real part $\frac{1}{2}$.`,
  )
  koch = board.add("Von Koch's error term", statement: `$\psi(x) = x + O(\sqrt{x} \log^2 x)$`)
  lindeloef =
    board.add("Lindelöf hypothesis", statement: `$\zeta(\frac{1}{2} + it) \ll t^\varepsilon$`)
  moments = board.add(
    "Moment bounds",
    statement: `$\int_0^T |\zeta(\frac{1}{2} + it)|^{2k} dt \ll T^{1 + \varepsilon}$ for all $k \in \mathbb{N}$.`,
  )
  _ = board.add("Cramér's conjecture", statement: `$p_{n+1} - p_n = O(\log^2 p_n)$`)
  polya = board.add(
    "Pólya's conjecture",
    statement: `$\sum_{n \le x} \lambda(n) \le 0$ for all $x \ge 2$.`,
    notes: `Haselgrove disproved this in 1958. It first fails at $x = 906150257$.`,
  )
  euler =
    board.add("Euler product", statement: `$\zeta(s) = \prod_p (1 - p^{-s})^{-1}$ for $\Re s > 1$.`)
  pole = board.add("Continuation of zeta", statement: `$\zeta(s) - \frac{1}{s - 1}$ is entire.`)

  argue(
    edit board,
    theorem,
    "Partial summation",
    :checked,
    [psi],
    notes: `Prime powers add only $O(\sqrt{x} \log x)$ to $\psi(x)$, and nearly every prime up to $x$ has $\log p \sim \log x$.`,
  )
  argue(
    edit board,
    psi,
    "Newman's method",
    :written,
    [line, tauberian, chebyshev, euler, pole],
    notes: `Apply the Tauberian theorem to $f(t) = \psi(e^t) e^{-t} - 1$.`,
  )
  argue(edit board, psi, "Hyperbola method", :sketched, [moebius])
  argue(
    edit board,
    line,
    "The 3-4-1 trick",
    :sketched,
    [euler, pole],
    notes: `Since $3 + 4 \cos \theta + \cos 2\theta \ge 0$, a zero at $1 + it$ would outweigh the pole at $1$.`,
  )
  argue(edit board, line, "From Riemann", :sketched, [riemann])
  argue(edit board, tauberian, "Contour integral", :written, [])
  argue(edit board, chebyshev, "Central binomials", :checked, [])
  argue(edit board, moebius, "Landau's equivalence", :sketched, [psi])
  argue(edit board, moebius, "From Mertens", :written, [mertens])
  argue(
    edit board,
    riemann,
    "Stieltjes' route",
    :checked,
    [mertens],
    notes: `The bound makes $1 / \zeta(s) = s \int_1^\infty M(x) x^{-s-1} dx$ converge for $\Re s > \frac{1}{2}$.`,
  )
  argue(edit board, riemann, "Pólya's route", :checked, [polya])
  argue(edit board, riemann, "From the error term", :written, [koch])
  argue(edit board, koch, "Explicit formula", :sketched, [riemann])
  argue(edit board, lindeloef, "Hardy and Littlewood", :checked, [moments])
  argue(edit board, moments, "Integrate the bound", :sketched, [lindeloef])

  board.change(polya, it => it.move_to(:refuted))
  for id in [euler, pole] { board.change(id, it => it.move_to(:given)) }
  board
}

fn argue(edit board: Board, id: Id, title: Str, stage: Stage, assumes: [Id], notes: Str = "") {
  board.change(id, lemma => lemma.record(Argument { title, stage, assumes, notes }))
}
