// Adds a summer's shoots to the tree. summer.stet chooses them.
part of tree

pub data Shoot { from: Joint, heading: Heading, length: Int }

// Says that the branches of `before` are just as they were, and that each new one is bare and grows
// from a bud that `before` had.
pub spec fn has_only_sprouted(after: Tree, before: Tree) -> Bool {
  (every number, branch in before.branches { after.branches.get(number) == branch })
    and every number, branch in after.branches {
      before.branches.has(number)
        or (branch.snag is none and branch.base is some(base) and has_bud(before.buds, base))
    }
}

// Says that old wood has the buds that it had, less those that the shoots used up, and that new
// wood has one at each joint. All of them are asleep.
pub spec fn has_budded(after: Tree, before: Tree, shoots: [Shoot]) -> Bool {
  (every bud in after.buds { not bud.is_awake }) and every joint: Joint {
    has_bud(after.buds, joint)
      == if before.branches.has(joint.branch) {
        has_bud(before.buds, joint)
          and (joint.step == 1 or every shoot in shoots { shoot.from != joint })
      } else {
        has_joint(after.branches, joint)
      }
  }
}

// Says that the new branches are these shoots, with as much wood as they have.
pub spec fn has_shoots(after: Tree, before: Tree, shoots: [Shoot]) -> Bool {
  after.branches.size == before.branches.size + shoots.size
    and total_length(after.branches)
      == total_length(before.branches) + shoots.sum(shoot => shoot.length)
    and every number, branch in after.branches {
      before.branches.has(number) or any shoot in shoots { is_grown(branch, shoot, after.age) }
    }
}

spec fn is_grown(branch: Branch, shoot: Shoot, born: Int) -> Bool {
  branch.base == shoot.from
    and branch.heading == shoot.heading
    and branch.length == shoot.length
    and branch.born == born
    and branch.snag is none
}

// Ends a summer: the shoots grow, the tree ages, and the buds that didn't sprout fall asleep.
pub fn Tree.grow(edit self, shoots: [Shoot]) {
  proved require every shoot in shoots { has_bud(@buds, shoot.from) and shoot.length >= 1 }
  claim @age == old @age + 1
  claim has_only_sprouted(self, old self)
  claim has_shoots(self, old self, shoots)
  claim has_budded(self, old self, shoots)

  @age += 1
  for edit bud in @buds { bud.is_awake = false }
  for done, shoot in shoots {
    invariant has_only_sprouted(self, old self)
    invariant has_shoots(self, old self, shoots[..done])
    invariant has_budded(self, old self, shoots[..done])
    invariant every other in shoots {
      has_joint(@branches, other.from) and @branches[other.from.branch].born < @age
    }

    @sprout(shoot)
  }
}

fn Tree.sprout(edit self, shoot: Shoot) {
  proved require has_joint(@branches, shoot.from) and @branches[shoot.from.branch].born < @age
  proved require shoot.length >= 1
  claim @age == old @age
  claim every number, branch in old @branches { @branches.get(number) == branch }
  claim every number, branch in @branches {
    (old @branches).has(number) or is_grown(branch, shoot, @age)
  }

  claim @branches.size == (old @branches).size + 1
  claim total_length(@branches) == total_length(old @branches) + shoot.length
  claim every bud in @buds { not bud.is_awake or (old @buds).has(bud) }
  claim every joint: Joint {
    has_bud(@buds, joint)
      == if (old @branches).has(joint.branch) {
        has_bud(old @buds, joint) and (joint.step == 1 or shoot.from != joint)
      } else {
        has_joint(@branches, joint)
      }
  }

  // A shoot uses up its bud, but the lowest bud of a branch always leaves a spare. So however old
  // the wood is, a cut has a bud below it to wake.
  if shoot.from.step > 1 { @buds.retain(bud => bud.joint != shoot.from) }

  number = @unused_number()
  @branches[number] = Branch {
    base: shoot.from,
    heading: shoot.heading,
    length: shoot.length,
    born: @age,
  }

  @buds.append(buds_along(number, shoot.length))
}

// Numbers are used again, so that they stay short enough to fit in the picture.
fn Tree.unused_number(self) -> Number {
  claim not @branches.has(result)

  var number = trunk + 1
  while @branches.has(number) { number += 1 }
  number
}

fn buds_along(branch: Number, length: Int) -> List<Bud> {
  claim every bud in result { not bud.is_awake }
  claim every joint: Joint {
    has_bud(result, joint) == (joint.branch == branch and 1 <= joint.step <= length)
  }

  List.filled_by(length, at => Bud { joint: Joint { branch, step: at + 1 } })
}
