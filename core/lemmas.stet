// Facts about lists that several modules' proofs need.

pub proof fn count_at_most<A: Exact, B: Exact>(
  xs: [A],
  f: fn(A) -> Bool,
  ys: [B],
  g: fn(B) -> Bool,
) {
  require xs.size == ys.size,
    every i in 0..xs.size {
      if f(xs[i]) { g(ys[i]) }
    }

  claim xs.count(f) <= ys.count(g)

  if not xs.is_empty() { count_at_most(xs[..xs.size - 1], f, ys[..ys.size - 1], g) }
}
