part of code

// A library's weights times a column is the value of one polynomial at that library's number. If
// it's zero for enough libraries, then that polynomial is zero, and so is the column.

// Any `helpers` libraries' weights are independent.
pub proof fn helpers_are_independent(code: Code, helpers: [Int], rows: [Row]) {
  require code.are_libraries(helpers), helpers.size == code.helpers, rows.size == code.helpers
  require every at, helper in helpers { rows[at] == code.weights(helper) }
  claim matrix.are_independent(rows)

  prove every x: Row {
    if x.size == rows.size and is_zero(applied(rows, x)) { is_zero(x) }
  } by {
    only_zero_vanishes(code, helpers, x)
  }
}

// So are any `needed` libraries' weights, together with the unit rows from there on.
pub proof fn shares_are_independent(code: Code, chosen: [Int], rows: [Row]) {
  require code.are_libraries(chosen), chosen.size == code.needed, rows.size == code.helpers
  require every at, library in chosen { rows[at] == code.weights(library) }
  require every at in code.needed..code.helpers { matrix.is_unit_row(rows[at], code.helpers, at) }
  claim matrix.are_independent(rows)

  (k, d) = (code.needed, code.helpers)
  prove every x: Row {
    if x.size == rows.size and is_zero(applied(rows, x)) { is_zero(x) }
  } by {
    prove every at in k..d { x[at] == applied(rows, x)[at] } by {
      vectors.one_term(rows[at], x, d, at)
    }

    prove every at, library in chosen {
      dot(code.weights(library), x, k) == applied(rows, x)[at]
    } by {
      vectors.zero_tail(code.weights(library), x, k, d)
    }

    only_zero_vanishes(code, chosen, x)
  }
}

proof fn only_zero_vanishes(code: Code, libraries: [Int], column: [u8]) {
  spec count = libraries.size

  require code.are_libraries(libraries), count == code.needed or count == code.helpers
  require every library in libraries { dot(code.weights(library), column, count) == 0 }

  claim every at in 0..count { entry(column, at) == 0 }

  p = polynomial_of(code, column, count)
  roots = libraries.map(library => point(library))
  prove every at, library in libraries { value(p, roots[at]) == 0 } by {
    is_value(code, column, count, library)
  }

  prove every at in 0..count { dot(code.weights(at), column, count) == 0 } by {
    polynomials.has_few_roots(p, roots, point(at))
    is_value(code, column, count, at)
  }

  // The first k entries are the polynomial's first k values. Once they're zero, so are the rest.
  prove every at in 0..code.needed { entry(column, at) == 0 } by {
    weights_at_node(code, at)
    vectors.one_term(code.weights(at), column, count, at)
  }

  prove every at in code.needed..count { entry(column, at) == 0 } by {
    weights_at_node(code, at)
    vectors.one_term(code.weights(at), column, count, at)
  }
}

proof fn weights_at_node(code: Code, library: Int) {
  require 0 <= library < code.helpers
  claim code.weights(library)[library] == 1
  claim every node in 0..code.helpers {
    if node != library and library < code.nodes(node) { code.weights(library)[node] == 0 }
  }

  field.inverts(gaps(code.nodes(library), library, point(library)))
}

spec fn gaps_polynomial(nodes: Int, node: Int) -> [u8] {
  claim result.size == if 0 <= node < nodes { nodes } else { max(nodes, 0) + 1 }

  if nodes <= 0 { return [1] }
  earlier = gaps_polynomial(nodes - 1, node)
  if nodes - 1 == node { earlier } else { polynomials.with_root(earlier, point(nodes - 1)) }
}

proof fn gaps_are_a_polynomial(nodes: Int, node: Int, x: u8) {
  claim value(gaps_polynomial(nodes, node), x) == gaps(nodes, node, x)

  if nodes <= 0 { return }
  gaps_are_a_polynomial(nodes - 1, node, x)
  polynomials.value_with_root(gaps_polynomial(nodes - 1, node), point(nodes - 1), x)
}

// The sum of the first `count` weights' polynomials, each times its entry of the column.
spec fn polynomial_of(code: Code, column: [u8], count: Int) -> [u8] {
  require count <= code.helpers
  claim result.size <= code.nodes(count - 1)

  if count <= 0 { return [] }
  node = count - 1
  factor = times(entry(column, node), basis_scale(code.nodes(node), node))
  polynomials.plus_multiple(
    polynomial_of(code, column, node),
    factor,
    gaps_polynomial(code.nodes(node), node),
  )
}

proof fn is_value(code: Code, column: [u8], count: Int, library: Int) {
  require count <= code.helpers
  claim value(polynomial_of(code, column, count), point(library))
    == dot(code.weights(library), column, count)

  if count <= 0 { return }
  (node, x) = (count - 1, point(library))
  nodes = code.nodes(node)
  is_value(code, column, node, library)
  gaps_are_a_polynomial(nodes, node, x)
  factor = times(entry(column, node), basis_scale(nodes, node))
  polynomials.values_add(polynomial_of(code, column, node), factor, gaps_polynomial(nodes, node), x)
  field.regroups(entry(column, node), basis_scale(nodes, node), gaps(nodes, node, x))
}
