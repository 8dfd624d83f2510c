// Bends a branch, if its limb has room.
part of tree

// Says that all of a branch is above the ground and inside the picture.
pub spec fn is_branch_in_picture(branches: Map<Number, Branch>, number: Number) -> Bool {
  branches.get(number) is some(branch) and every at in 0..cells_in(branch.heading, branch.length) {
    is_in_picture(along(place_of(branches, Joint { branch: number, step: 0 }), branch.heading, at))
  }
}

pub spec fn is_limb_in_picture(tree: Tree, root: Number) -> Bool {
  every number: Number {
    if grows_from(tree, number, root) { is_branch_in_picture(tree.branches, number) }
  }
}

// Says that `after` is `before` with one branch pointing a new way, and nothing else changed.
pub spec fn is_bent(after: Tree, before: Tree, number: Number, heading: Heading) -> Bool {
  after.age == before.age
    and after.buds == before.buds
    and before.branches.get(number) is some(branch)
    and after.branches.get(number) == Branch { ..branch, heading }
    and every other: Number {
      other == number or after.branches.get(other) == before.branches.get(other)
    }
}

// Says that `after` is `before` with one branch a notch nearer the pull, and its limb still in
// the picture.
pub spec fn is_tied(after: Tree, before: Tree, number: Number, pull: Pull) -> Bool {
  before.branches.get(number)?.heading.pulled(pull) is some(heading)
    and is_bent(after, before, number, heading)
    and is_limb_in_picture(after, number)
}

// Wood that's under ten years old can be tied, if it will bend that way and its limb has room.
pub spec fn can_tie(tree: Tree, number: Number, pull: Pull) -> Bool {
  tree.branches.get(number) is some(branch)
    and number != trunk
    and tree.age - branch.born < 10
    and branch.heading.pulled(pull) is some(heading)
    and is_limb_in_picture(tree.bent(number, heading), number)
}

// Bends a branch by one notch. What grows from it is carried along, and keeps its own heading.
pub fn Tree.tie(edit self, number: Number, pull: Pull) {
  claim succeeds == can_tie(old self, number, pull)
  claim if fails { identical(self, old self) } else { is_tied(self, old self, number, pull) }

  @refuse_if_trunk_or_missing(number)
  if not @is_supple(@branches[number]) { fail Refusal.too_stiff }

  heading = @branches[number].heading.pulled(pull) else fail Refusal.wont_bend
  bent = @bent(number, heading)
  if not bent.is_limb_in_picture(number) { fail Refusal.out_of_picture }
  self = bent
}

fn Tree.bent(self, number: Number, heading: Heading) -> Tree {
  require @branches.has(number)
  claim is_bent(result, self, number, heading)

  var bent = copy self
  bent.branches[number].heading = heading
  bent
}

fn Tree.is_limb_in_picture(self, root: Number) -> Bool {
  claim result == is_limb_in_picture(self, root)

  @limb(root).all(number => @is_branch_in_picture(number))
}

fn Tree.is_branch_in_picture(self, number: Number) -> Bool {
  claim result == is_branch_in_picture(@branches, number)

  @cells_of(number).all(cell => cell.is_in_picture())
}
