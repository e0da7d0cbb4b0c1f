// Why the table's counts add up to all of the solutions, though its loops stop at square roots.
part of tunnell

// The solutions of y² + 8z² = n for one z, with y in from..to.
spec fn row(n: Int, parity: Int, z: Int, from: Int, to: Int) -> Int {
  range_list(from, to).count(y => y * y + 8 * z * z == n and z.floor_mod(2) == parity)
}

// Those with y within reach, and z in -reach..to.
spec fn pairs(n: Int, parity: Int, reach: Int, to: Int) -> Int {
  range_list(-reach, to).sum(z => row(n, parity, z, -reach, reach + 1))
}

// The solutions of the core's equation for one x.
spec fn plane(core: Int, parity: Int, x: Int) -> Int {
  opaque
  all = range_list(-core, core + 1)
  all.sum(z => all.count(y => solves(core, x, y, z) and z.floor_mod(2) == parity))
}

spec fn planes(core: Int, parity: Int, from: Int, to: Int) -> Int {
  range_list(from, to).sum(x => plane(core, parity, x))
}

// What the core's equation leaves for y² + 8z².
spec fn rest_for(core: Int, x: Int) -> Int {
  if core % 2 == 1 { core - 2 * x * x } else { core / 2 - 4 * x * x }
}

proof fn far_terms_add_nothing(near: Int, far: Int, term: fn(Int) -> Int) {
  require 0 <= near <= far, every i in -far..far + 1 { -near <= i <= near or term(i) == 0 }
  claim range_list(-far, far + 1).sum(term) == range_list(-near, near + 1).sum(term)

  range_list_join(-far, -near, far + 1)
  range_list_join(-near, near + 1, far + 1)
}

proof fn row_widens(n: Int, parity: Int, z: Int, reach: Int) {
  require reach > 0, n < reach * reach
  claim row(n, parity, z, -reach, reach + 1) == row(n, parity, z, 1 - reach, reach)
}

proof fn row_is_near(n: Int, parity: Int, z: Int, near: Int, far: Int) {
  require 0 <= near <= far, n < (near + 1) * (near + 1)
  decreases far
  claim row(n, parity, z, -far, far + 1) == row(n, parity, z, -near, near + 1)
  claim -near <= z <= near or row(n, parity, z, -near, near + 1) == 0

  if far > near {
    row_widens(n, parity, z, far)
    row_is_near(n, parity, z, near, far - 1)
  }
}

proof fn pairs_are_near(n: Int, parity: Int, near: Int, far: Int) {
  require 0 <= near <= far, n < (near + 1) * (near + 1)
  claim pairs(n, parity, far, far + 1) == pairs(n, parity, near, near + 1)

  prove every z in -far..far + 1 {
    row(n, parity, z, -far, far + 1) == row(n, parity, z, -near, near + 1)
      and (-near <= z <= near or row(n, parity, z, -near, near + 1) == 0)
  } by {
    row_is_near(n, parity, z, near, far)
  }

  far_terms_add_nothing(near, far, z => row(n, parity, z, -near, near + 1))
}

proof fn plane_is_pairs(core: Int, parity: Int, x: Int) {
  claim plane(core, parity, x) == pairs(rest_for(core, x), parity, core, core + 1)
}

proof fn plane_is_in_table(core: Int, parity: Int, x: Int, n: Int, reach: Int) {
  require core >= 1, reach >= 0, n == rest_for(core, x), n < (reach + 1) * (reach + 1)
  claim plane(core, parity, x) == pairs(n, parity, reach, reach + 1)

  plane_is_pairs(core, parity, x)
  pairs_are_near(n, parity, min(core, reach), max(core, reach))
}

proof fn planes_are_all(core: Int, parity: Int, reach: Int) {
  require 0 <= reach <= core, core >= 1, rest_for(core, reach + 1) < 0
  claim solutions(core, parity) == planes(core, parity, -reach, reach + 1)

  prove every x in -core..core + 1 { -reach <= x <= reach or plane(core, parity, x) == 0 }

  far_terms_add_nothing(reach, core, x => plane(core, parity, x))
}
