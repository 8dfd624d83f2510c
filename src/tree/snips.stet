// Takes the last step off a branch.
part of tree

// The kite that came down with a branch's last step, if any, and the buds that woke.
pub data Snip { kite: Kite?, woken: List<Joint> }

// Any branch but the trunk can be snipped, if it has a step to spare and none grows from its last.
pub spec fn can_snip(tree: Tree, number: Number) -> Bool {
  tree.branches.get(number) is some(branch)
    and number != trunk
    and branch.length >= 2
    and every _, other in tree.branches {
      other.base != Joint { branch: number, step: branch.length }
    }
}

pub spec fn grows_from_last_step(tree: Tree, other: Number, number: Number) -> Bool {
  tree.branches.get(number) is some(branch)
    and tree.branches.get(other)?.base == Joint { branch: number, step: branch.length }
}

// Says that `after` is `before` without one branch's last step, and any bud or kite on that step.
// The other branches are just as they were, there are no new ones, and no time has passed.
pub spec fn is_snipped(after: Tree, before: Tree, number: Number) -> Bool {
  whole = before.branches.get(number) else return false
  rest = after.branches.get(number) else return false
  keeps_kite = whole.snag is some(snag) and snag.at < cells_in(whole.heading, whole.length - 1)
  after.age == before.age
    and rest == Branch { ..whole, length: rest.length, snag: rest.snag }
    and rest.length == whole.length - 1
    and rest.snag == (if keeps_kite { whole.snag } else { none })
    and (every other: Number {
      other == number or after.branches.get(other) == before.branches.get(other)
    })
    and every joint: Joint {
      has_bud(after.buds, joint)
        == (has_bud(before.buds, joint) and joint != Joint { branch: number, step: whole.length })
    }
}

// Says that `snip` names the kite that the branch lost, and the buds that woke from its new end
// down.
pub spec fn is_outcome_of_snip(snip: Snip, after: Tree, before: Tree, number: Number) -> Bool {
  after.branches.get(number) is some(rest)
    and snip.kite
      == (if rest.snag is none { before.branches.get(number)?.snag?.kite } else { none })
    and has_woken(after, before, Joint { branch: number, step: rest.length }, snip.woken)
}

proof fn snip_moves_no_joint(after: Tree, before: Tree, number: Number, joint: Joint) {
  require is_snipped(after, before, number)
  claim place_of(after.branches, joint) == place_of(before.branches, joint)
  decreases before.branches.get(joint.branch)?.born else 0

  if before.branches.get(joint.branch)?.base is some(base) {
    snip_moves_no_joint(after, before, number, base)
  }
}

// Takes the last step off a branch, unless that would leave another branch floating.
pub fn Tree.snip(edit self, number: Number) -> Snip {
  claim succeeds == can_snip(old self, number)
  claim if fails { identical(self, old self) } else { is_snipped(self, old self, number) }
  claim if succeeds { is_outcome_of_snip(result, self, old self, number) }
  claim if fails :end_bears_branch(other) { grows_from_last_step(old self, other, number) }

  // The tree loses just one step of wood, and none of the rest moves.
  claim if succeeds { total_length(@branches) == total_length(old @branches) - 1 }
  claim every joint: Joint { place_of(@branches, joint) == place_of(old @branches, joint) } by {
    if succeeds { snip_moves_no_joint(self, old self, number, joint) }
  }

  @refuse_if_trunk_or_missing(number)
  end = Joint { branch: number, step: @branches[number].length }
  if end.step == 1 { fail Refusal.too_short }
  in_the_way = @branches.keys().first_where(other => @branches[other].base == end)
  if in_the_way is some(other) { fail Refusal.end_bears_branch(other) }

  @branches[number].length -= 1
  @buds.retain(bud => bud.joint != end)
  kite = @drop_kite_past_end(number)
  wound = Joint { ..end, step: end.step - 1 }
  prove every bud: Bud {
    @buds.has(bud) == ((old @buds).has(bud) and bud.joint != end)
  }

  prove not is_below(@branches, end, wound)

  woken = @wake_below(wound)
  Snip { kite, woken }
}

fn Tree.drop_kite_past_end(edit self, number: Number) -> Kite? {
  snag = try @branches[number].snag
  if snag.at < @cells_of(number).size { return none }
  @branches[number].snag = none
  snag.kite
}
