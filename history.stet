// Records how a key got its status, so that the branches responsible can be named on request.
//
// A join links to the histories that it merges, and doesn't list their branches. Lists would be
// copied again at each decision that touches the key, which takes quadratic time in a long script.

// Branches are numbered in the order that they're entered. Several may have the same label.
pub data Branch<Label: Owned> { number: Size, label: Label }

pub type History<Label: Owned> =
  | outside_branches
  | set_in(Frozen<Branch<Label>>)
  | unset_in(Frozen<Branch<Label>>)
  | joined(Frozen<Join<Label>>)

// How one key came through one join.
pub data Join<Label: Owned> {
  // The finishing branches. There's at least one, and all of the join's keys share the list.
  branches: Frozen<List<Frozen<Branch<Label>>>>,
  // The numbers of those that touched the key.
  touched_by: List<Size>,
  // Whether the others may be without the key, since it wasn't definitely set at the fork.
  are_others_missing: Bool,
  // The histories that were merged.
  sources: List<History<Label>>,
}

// The branches that are responsible for a key's status. Each list is in the order that its branches
// were entered, and has no label twice.
pub data Blame<Label: Owned> {
  // The branches that set a value which the key may still have.
  set_by: List<Label>,
  // The branches that the key may be missing because of. Each of them either unset it, or went
  // without it while another branch of the same fork touched it.
  missing_in: List<Label>,
}

pub fn History.blame<Label: Key + Copy + Owned>(self) -> Blame<Label> {
  var set_by = List<Frozen<Branch<Label>>>(), missing_in = List<Frozen<Branch<Label>>>()

  // A history is as deep as its script is long, so this doesn't recurse. A join can be reached
  // through several branches, and its first branch's number tells it from the key's other joins.
  var pending: List<History<Label>> = [self], visited = Set<Size>()
  while pending.pop() is some(history) {
    match history {
      :outside_branches => {}
      :set_in(branch) => set_by.push(branch)
      :unset_in(branch) => missing_in.push(branch)
      :joined(join) => if visited.add(join.branches.value[0].number) {
        pending.extend(join.sources)
        if join.are_others_missing {
          touched_by = Set.of(join.touched_by)
          missing_in.append(join.branches.value.filter(branch => not touched_by.has(branch.number)))
        }
      }
    }
  }

  Blame { set_by: labels_in_order(set_by), missing_in: labels_in_order(missing_in) }
}

fn labels_in_order<Label: Key + Copy + Owned>(
  take branches: List<Frozen<Branch<Label>>>,
) -> List<Label> {
  branches.sort_by_int(branch => branch.number)
  Set.of(branches.map(branch => branch.label)).keys()
}
