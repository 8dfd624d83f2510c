// Takes a whole limb off the tree, by the player's cut or by the wind.
part of tree

// What came down with a limb.
pub data Fallen { branches: List<Number>, kites: List<Kite> }

pub data Cut { fallen: Fallen, woken: List<Joint> }

// Says that `fallen` names the limb that started at `root`, and the kites that hung on it.
pub spec fn is_limb(fallen: Fallen, tree: Tree, root: Number) -> Bool {
  (every number: Number {
    fallen.branches.has(number) == grows_from(tree, number, root)
  }) and fallen.kites == fallen.branches.filter_map(number => tree.branches.get(number)?.snag?.kite)
}

// Says that `after` is `before` without the limb that starts at `root`. The other branches are just
// as they were, with their kites, there are no new ones, and no time has passed.
pub spec fn is_without_limb(after: Tree, before: Tree, root: Number) -> Bool {
  after.age == before.age and every number: Number {
    after.branches.get(number)
      == if grows_from(before, number, root) { none } else { before.branches.get(number) }
  }
}

// Says that the buds on a limb went with it, and that no others came or went.
pub spec fn keeps_other_buds(after: Tree, before: Tree, root: Number) -> Bool {
  every joint: Joint {
    has_bud(after.buds, joint)
      == (has_bud(before.buds, joint) and not grows_from(before, joint.branch, root))
  }
}

pub fn Tree.cut(edit self, number: Number) -> Cut {
  claim fails == (number == trunk or not (old @branches).has(number))
  claim if fails { identical(self, old self) } else { is_without_limb(self, old self, number) }
  claim if succeeds { is_limb(result.fallen, old self, number) }

  claim if succeeds { keeps_other_buds(self, old self, number) }
  claim if succeeds and (old @branches)[number].base is some(wound) {
    has_woken(self, old self, wound, result.woken)
  }

  wound = @base_of(number)
  fallen = @remove_limb(number)
  prove every bud in old @buds {
    if is_below(@branches, bud.joint, wound) { @buds.has(bud) }
  }

  woken = @wake_below(wound)
  Cut { fallen, woken }
}

// The wind takes a limb just as a cut does, but its ragged break wakes no buds.
pub fn Tree.snap(edit self, number: Number) -> Fallen {
  require number != trunk
  claim is_without_limb(self, old self, number) and is_limb(result, old self, number)
  claim every bud: Bud {
    @buds.has(bud) == ((old @buds).has(bud) and not grows_from(old self, bud.joint.branch, number))
  }

  @remove_limb(number)
}

fn Tree.remove_limb(edit self, number: Number) -> Fallen {
  proved require number != trunk
  claim keeps_other_buds(self, old self, number)
  claim is_without_limb(self, old self, number) and is_limb(result, old self, number)
  claim every bud: Bud {
    @buds.has(bud) == ((old @buds).has(bud) and not grows_from(old self, bud.joint.branch, number))
  }

  limb = @limb(number)
  prove not grows_from(self, trunk, number)
  prove every other, branch in @branches {
    if branch.base is some(base) and limb.has(base.branch) { limb.has(other) }
  } by {
    unfold grows_from(self, other, number) 1
  }

  kites = limb.filter_map(other => @branches[other].snag?.kite)
  @branches.retain((other, _) => not limb.has(other))
  @buds.retain(bud => not limb.has(bud.joint.branch))
  prove every other: Number {
    @branches.get(other) == if limb.has(other) { none } else { (old @branches).get(other) }
  }

  prove every _, branch in @branches {
    if branch.base is some(base) {
      not limb.has(base.branch) and (old @branches).has(base.branch)
    }
  }

  Fallen { branches: limb, kites }
}
