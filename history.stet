// Records how a key got its status, so that the branches responsible can be named on request.
//
// A join links to the histories that it merges, and doesn't list their branches. Lists would be
// copied again at each decision that touches the key, which takes quadratic time in a long script.

// Branches are numbered in the order that they're entered. Several may have the same label.
pub data Branch<Label: Owned> { number: Size, label: Label }

pub type History<Label: Owned> =
  | outside_branches
  | set_in(Frozen<Branch<Label>>)
  | unset_in(Frozen<Branch<Label>>)
  | joined(Frozen<Join<Label>>)

// How one key came through one join.
pub data Join<Label: Owned> {
  // The finishing branches. There's at least one, and all of the join's keys share the list.
  branches: Frozen<List<Frozen<Branch<Label>>>>,
  // The positions in that list of those that touched the key.
  touched_by: List<Size>,
  // Whether the others may be without the key, since it wasn't definitely set at the fork.
  are_others_missing: Bool,
  // The histories that were merged.
  sources: List<History<Label>>,
}

// The branches that are responsible for a key's status. Each list is in the order that its branches
// were entered, and has no label twice.
pub data Blame<Label: Owned> {
  // The branches that set a value which the key may still have.
  set_by: List<Label>,
  // The branches that the key may be missing because of. Each of them either unset it, or went
  // without it while another branch of the same fork touched it.
  missing_in: List<Label>,
}

pub fn History.blame<Label: Key + Copy + Owned>(self) -> Blame<Label> {
  claim terminates
  claim every role: Role {
    every label in labels(result, role) { @names(role, label) }
  }

  var found = Found<Label> {}

  // A history is as deep as its script is long, so this doesn't recurse. A join can be reached
  // through several branches, and its first branch's number tells it from the key's other joins.
  var pending: List<History<Label>> = [self], visited = Set<Size>()
  while pending.pop() is some(history) {
    decreases pending.sum(other => other.weight())
    invariant every role: Role {
      every label: Label {
        if found.has(role, label) or any other in pending { other.names(role, label) } {
          @names(role, label)
        }
      }
    }

    if history is :joined(join) {
      if not visited.add(join.branches.value[0].number) { continue }
      pending.extend(join.sources)
    }

    found.add(history)
  }

  Blame { set_by: labels_in_order(found.set_by), missing_in: labels_in_order(found.missing_in) }
}

// The branches that a search of a history has found so far.
type Found<Label: Owned> {
  set_by: List<Frozen<Branch<Label>>> = [],
  missing_in: List<Frozen<Branch<Label>>> = [],
}

// Adds the branches that a history names itself, apart from those in its sources.
fn Found.add<Label: Key + Copy + Owned>(edit self, history: History<Label>) {
  claim every role: Role {
    every label: Label {
      @has(role, label) == ((old self).has(role, label) or history.names_itself(role, label))
    }
  }

  match history {
    :outside_branches => {}
    :set_in(branch) => @set_by.push(branch)
    :unset_in(branch) => @missing_in.push(branch)
    :joined(join) => if join.are_others_missing {
      touched_by = Set.of(join.touched_by)
      for at, branch in join.branches.value {
        invariant every label: Label {
          has_label(@missing_in, label)
            == (has_label(old @missing_in, label) or any i in 0..at {
              join.branches.value[i].label == label and not join.touched_by.has(i)
            })
        }

        if not touched_by.has(at) { @missing_in.push(branch) }
      }
    }
  }
}

fn labels_in_order<Label: Key + Copy + Owned>(
  take branches: List<Frozen<Branch<Label>>>,
) -> List<Label> {
  claim every label: Label { result.has(label) == has_label(old branches, label) }

  branches.sort_by_int(branch => branch.number)
  Set.of(branches.map(branch => branch.label)).keys()
}

// Stands for one of a Blame's two lists.
pub spec type Role = set_by | missing_in

pub spec fn labels<Label: Owned>(blame: Blame<Label>, role: Role) -> [Label] {
  if role is :set_by { blame.set_by } else { blame.missing_in }
}

// Whether the history holds a branch with this label responsible.
pub spec fn History.names<Label: Key + Copy + Owned>(self, role: Role, label: Label) -> Bool {
  @names_itself(role, label)
    or (self is :joined(join) and any source in join.sources { source.names(role, label) })
}

spec fn History.names_itself<Label: Key + Copy + Owned>(self, role: Role, label: Label) -> Bool {
  match self {
    :outside_branches => false
    :set_in(branch) => role is :set_by and branch.label == label
    :unset_in(branch) => role is :missing_in and branch.label == label
    :joined(join) => role is :missing_in
      and join.are_others_missing
      and any at, branch in join.branches.value {
        branch.label == label and not join.touched_by.has(at)
      }
  }
}

// The number of histories in this one, counting a shared one each time that it's reached.
spec fn History.weight(self) -> Int {
  claim result > 0

  if self is :joined(join) { 1 + join.sources.sum(source => source.weight()) } else { 1 }
}

spec fn Found.has<Label: Key + Copy + Owned>(self, role: Role, label: Label) -> Bool {
  has_label(if role is :set_by { @set_by } else { @missing_in }, label)
}

spec fn has_label<Label: Key + Copy + Owned>(
  branches: [Frozen<Branch<Label>>],
  label: Label,
) -> Bool {
  any branch in branches { branch.label == label }
}
