// Which twig catches a kite, and where the kite then hangs.
part of tree

// A twig holds one kite.
pub fn Tree.can_snag(self, branch: Branch) -> Bool { @is_twig(branch) and branch.snag is none }

// This spells out the rule's four years, so that a change to `twig_years` can't pass unnoticed.
pub spec fn is_free_twig(tree: Tree, number: Number) -> Bool {
  tree.branches.get(number) is some(branch)
    and number != trunk
    and tree.age - branch.born < 4
    and branch.snag is none
}

pub spec fn has_no_free_twig_at(tree: Tree, cell: Cell) -> Bool {
  every number: Number, at: Int {
    not (is_free_twig(tree, number) and is_cell_of(tree.branches, number, at, point_of(cell)))
  }
}

// Of two twigs in one cell, the older catches first, or the lower number if they're of one age.
pub spec fn catches_before(tree: Tree, one: Number, other: Number) -> Bool {
  tree.branches.get(one) is some(a)
    and tree.branches.get(other) is some(b)
    and (a.born < b.born or (a.born == b.born and one < other))
}

spec fn is_first_twig_at(tree: Tree, twig: Number, cell: Cell) -> Bool {
  every other: Number, at: Int {
    if is_free_twig(tree, other) and is_cell_of(tree.branches, other, at, point_of(cell)) {
      not catches_before(tree, other, twig)
    }
  }
}

// One of a branch's cells, counted from its foot.
data Spot { branch: Number, at: Int }

fn Tree.free_twig_at(self, cell: Cell) -> Spot? {
  claim if result is some(spot) {
    is_free_twig(self, spot.branch)
      and is_cell_of(@branches, spot.branch, spot.at, point_of(cell))
      and is_first_twig_at(self, spot.branch, cell)
  } else {
    has_no_free_twig_at(self, cell)
  }

  spots = @branches.filter_map((number, branch) => {
    if not @can_snag(branch) { return none }
    Spot { branch: number, at: try @cells_of(number).find(cell) }
  })

  spots.min_by(spot => (@branches[spot.branch].born, spot.branch))
}

// Hangs the kite on the first free twig in its path, and returns that twig's number.
pub fn Tree.fly(edit self, flight: Flight) -> Number? {
  // A kite is caught only on a free twig, at the first cell of its path that one fills. If several
  // fill it, the oldest catches.
  claim if result is some(twig) {
    is_free_twig(old self, twig)
      and @branches.get(twig)?.snag is some(snag)
      and snag.kite == flight.kite
      and @branches[twig] == Branch { ..(old @branches)[twig], snag }
      and any flown, cell in flight.path {
        is_cell_of(old @branches, twig, snag.at, point_of(cell))
          and is_first_twig_at(old self, twig, cell)
          and every earlier in flight.path[..flown] { has_no_free_twig_at(old self, earlier) }
      }
  }

  // It gets away only if its path meets no free twig.
  claim if result is none {
    every cell in flight.path { has_no_free_twig_at(old self, cell) }
  }

  claim @buds == old @buds and @age == old @age
  claim every other: Number {
    result == other or @branches.get(other) == (old @branches).get(other)
  }

  for flown, cell in flight.path {
    invariant every earlier in flight.path[..flown] { has_no_free_twig_at(old self, earlier) }

    spot = @free_twig_at(cell) else continue
    @branches[spot.branch].snag = Snag { kite: flight.kite, at: spot.at }
    return spot.branch
  }

  none
}

// Returns where a branch's kite hangs. A tie can change how many cells a branch fills, so the kite
// may have slid to the last of them.
pub fn Tree.kite_cell(self, number: Number, snag: Snag) -> Cell {
  cells = @cells_of(number)
  cells[min(snag.at, cells.size - 1)]
}

pub fn Tree.kites(self) -> List<Kite> { @branches.filter_map((_, branch) => branch.snag?.kite) }

// Says that two trees have the same branches, apart from what hangs on them.
pub spec fn has_same_wood(one: Tree, other: Tree) -> Bool {
  every number: Number {
    match (one.branches.get(number), other.branches.get(number)) {
      (none, none) => true
      (some(a), some(b)) => a == Branch { ..b, snag: a.snag }
      else => false
    }
  }
}

pub proof fn kites_move_no_joint(one: Tree, other: Tree, joint: Joint) {
  require has_same_wood(one, other)
  claim place_of(one.branches, joint) == place_of(other.branches, joint)
  decreases one.branches.get(joint.branch)?.born else 0

  if one.branches.get(joint.branch)?.base is some(base) { kites_move_no_joint(one, other, base) }
}
