// Polynomials over bytes, as lists of coefficients from the lowest. This is only for proofs.
import ./field { times }
import ./vectors { entry }

spec fn rest(p: [u8]) -> [u8] {
  if p.is_empty() { [] } else { p[1..] }
}

pub spec fn value(p: [u8], x: u8) -> u8 {
  if p.is_empty() { 0 } else { p[0] ^ times(x, value(p[1..], x)) }
}

// a + factor * b
pub spec fn plus_multiple(a: [u8], factor: u8, b: [u8]) -> [u8] {
  decreases a.size + b.size
  claim result.size == max(a.size, b.size)

  if a.is_empty() and b.is_empty() { return [] }
  [entry(a, 0) ^ times(factor, entry(b, 0))] + plus_multiple(rest(a), factor, rest(b))
}

pub proof fn values_add(a: [u8], factor: u8, b: [u8], x: u8) {
  decreases a.size + b.size
  claim value(plus_multiple(a, factor, b), x) == value(a, x) ^ times(factor, value(b, x))

  if a.is_empty() and b.is_empty() { return }
  values_add(rest(a), factor, rest(b), x)
  prove plus_multiple(a, factor, b)[1..] == plus_multiple(rest(a), factor, rest(b))
  prove value(a, x) == entry(a, 0) ^ times(x, value(rest(a), x))
  prove value(b, x) == entry(b, 0) ^ times(x, value(rest(b), x))
  prove value(plus_multiple(a, factor, b), x)
    == (entry(a, 0) ^ times(factor, entry(b, 0)))
      ^ times(x, value(rest(a), x) ^ times(factor, value(rest(b), x)))
  sum_step(entry(a, 0), value(rest(a), x), entry(b, 0), value(rest(b), x), factor, x)
}

proof fn sum_step(a: u8, a_rest: u8, b: u8, b_rest: u8, factor: u8, x: u8) {
  claim (a ^ times(factor, b)) ^ times(x, a_rest ^ times(factor, b_rest))
    == (a ^ times(x, a_rest)) ^ times(factor, b ^ times(x, b_rest))

  field.distributes(x, a_rest, times(factor, b_rest))
  field.distributes(factor, b, times(x, b_rest))
  field.regroups(x, factor, b_rest)
}

// p * (x - root)
pub spec fn with_root(p: [u8], root: u8) -> [u8] { plus_multiple([0] + p, root, p) }

pub proof fn value_with_root(p: [u8], root: u8, x: u8) {
  claim value(with_root(p, root), x) == times(x ^ root, value(p, x))

  values_add([0] + p, root, p, x)
  field.distributes(value(p, x), x, root)
}

// p / (x - root), without the remainder.
spec fn quotient(p: [u8], root: u8) -> [u8] {
  claim result.size == max(p.size - 1, 0)

  if p.is_empty() { [] } else { plus_multiple(p[1..], root, quotient(p[1..], root)) }
}

proof fn divides(p: [u8], root: u8, x: u8) {
  claim value(p, x) ^ value(p, root) == times(x ^ root, value(quotient(p, root), x))

  if p.is_empty() { return }
  divides(p[1..], root, x)
  values_add(p[1..], root, quotient(p[1..], root), x)
  division_step(
    p[0],
    value(p[1..], x),
    value(p[1..], root),
    value(quotient(p[1..], root), x),
    root,
    x,
  )
}

proof fn division_step(first: u8, at_x: u8, at_root: u8, divided: u8, root: u8, x: u8) {
  require at_x ^ at_root == times(x ^ root, divided)
  claim (first ^ times(x, at_x)) ^ (first ^ times(root, at_root))
    == times(x ^ root, at_x ^ times(root, divided))

  field.distributes(x ^ root, at_x, times(root, divided))
  field.distributes(at_x, x, root)
  field.regroups(x ^ root, root, divided)
  field.distributes(root, at_x, at_root)
}

// A polynomial that has as many different roots as coefficients is zero everywhere.
pub proof fn has_few_roots(p: [u8], roots: [u8], x: u8) {
  require p.size <= roots.size, every root in roots { value(p, root) == 0 }
  require every at, root in roots {
    every earlier in 0..at { roots[earlier] != root }
  }

  decreases roots.size
  claim value(p, x) == 0

  if p.is_empty() { return }
  (others, last) = (roots[..roots.size - 1], roots[roots.size - 1])
  prove every root in others { value(quotient(p, last), root) == 0 } by { divides(p, last, root) }
  has_few_roots(quotient(p, last), others, x)
  divides(p, last, x)
}
