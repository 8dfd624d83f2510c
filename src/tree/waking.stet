// The buds that wake below a wound, whether a cut or a snip made it.
part of tree

const buds_woken_by_a_wound = 2

// Says that a bud below the wound is awake, and that unless they all were already, it's one of
// `woken`. Those were asleep below the wound, and no other bud has woken or fallen asleep.
pub spec fn has_woken(after: Tree, before: Tree, wound: Joint, woken: [Joint]) -> Bool {
  had_sleeper = any bud in before.buds {
    not bud.is_awake and is_below(after.branches, bud.joint, wound)
  }

  (any bud in after.buds { bud.is_awake and is_below(after.branches, bud.joint, wound) })
    and (if had_sleeper { not woken.is_empty() })
    and are_nearest_two(after, wound, woken)
    and (every joint in woken {
      is_below(after.branches, joint, wound)
        and before.buds.has(Bud { joint, is_awake: false })
        and after.buds.has(Bud { joint, is_awake: true })
    })
    and every bud in after.buds {
      if woken.has(bud.joint) { bud.is_awake } else { before.buds.has(bud) }
    }
}

// Says that a cut or a snip woke at most two buds, and left one asleep below the wound only if it
// woke two nearer ones.
spec fn are_nearest_two(after: Tree, wound: Joint, woken: [Joint]) -> Bool {
  woken.size <= 2 and every bud in after.buds {
    if not bud.is_awake and is_below(after.branches, bud.joint, wound) {
      woken.size == 2
        and is_lower(after.branches, woken[1], woken[0])
        and is_lower(after.branches, bud.joint, woken[1])
    }
  }
}

// Wakes the nearest sleeping buds between the wound and the ground.
fn Tree.wake_below(edit self, wound: Joint) -> List<Joint> {
  require @branches.has(wound.branch)
  claim identical(@branches, old @branches) and @age == old @age
  claim every joint: Joint { has_bud(@buds, joint) == has_bud(old @buds, joint) }
  claim if wound.step >= 1 { has_woken(self, old self, wound, result) }

  sleeping = @joints_below(wound).filter(joint => @buds.has(Bud { joint, is_awake: false }))
  woken = copy sleeping.first_items(buds_woken_by_a_wound)
  @buds = @buds.map(bud => Bud { ..bud, is_awake: bud.is_awake or woken.has(bud.joint) })

  // If no other bud is below the wound, the lowest one on its branch is.
  spec lowest = Joint { ..wound, step: 1 }
  prove has_bud(@buds, lowest) and if wound.step >= 1 { is_below(@branches, lowest, wound) }
  prove if woken.size > 0 { @buds.has(Bud { joint: woken[0], is_awake: true }) }
  woken
}
