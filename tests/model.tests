// Compares the package with a model that never joins anything: it follows every way through the
// script separately, and a key's status is whatever those runs have in common.
import forkmap { ForkMap, Status }
import random

// With so few names and types, branches often touch the same key.
type Name = a | b | c
type Kind = number | text | date

type Step =
  | set(Name, Kind)
  | unset(Name)
  | fork
  | next_branch
  | mark_dead
  | jump(u8)  // The number picks one of the open forks.
  | join
  | join_pass
  | refused_join  // These two have a rule that always fails.
  | refused_pass

// A value is the kinds that a name may have, with a bit for each.
type Kinds = u8

fn only(kind: Kind) -> Kinds { u8(1 << Int(kind)) }

// The kind of each name, on one way through the script.
type Run = [Kinds?; 3]

// That the branch with this label is responsible for a name being set, or being missing.
data Reason { name: Name, is_set: Bool, label: Int }

// One of a script's branches, as far as it has got. No run gets through a dead one.
data Branch {
  label: Int? = none,
  runs: Set<Run>,
  reasons: Set<Reason> = Set(),
  touched: Set<Name> = Set(),
}

data Decision { before: Branch, finished: List<Branch> = [] }

data Model { branch: Branch, decisions: List<Decision> = [] }

fn Model.assign(edit self, name: Name, kinds: Kinds?) {
  @branch.touched.add(name)
  @branch.reasons.retain(reason => reason.name != name)
  if @branch.label is some(label) {
    @branch.reasons.add(Reason { name, is_set: kinds is not none, label })
  }

  @branch.runs = Set.of(@branch.runs.map(run => {
    var changed = run
    changed[Int(name)] = kinds
    changed
  }))
}

fn Model.fork(edit self, label: Int) {
  @decisions.push(Decision { before: @branch })
  @branch = Branch { ..@branch, label, touched: Set() }
}

fn Model.next_branch(edit self, label: Int?) {
  edit decision = @decisions[@decisions.size - 1]
  if not @branch.runs.is_empty() { decision.finished.push(@branch) }
  @branch = Branch { ..decision.before, label, touched: Set() }
}

fn Model.jump(edit self, depth: Int, label: Int) {
  var jumper = Branch { ..@branch, label }
  for decision in @decisions[depth..] { jumper.touched.add_all(decision.before.touched) }
  if not jumper.runs.is_empty() { @decisions[depth - 1].finished.push(jumper) }
  @branch.runs = Set()
}

// Returns the names that the finishing branches touched.
fn Model.join(edit self) -> Set<Name> {
  @next_branch(none)
  decision = @decisions.remove(@decisions.size - 1)
  touched = Set.of(decision.finished.flat_map(branch => branch.touched.keys()))

  var reasons = Set<Reason>()
  for branch in decision.finished {
    reasons.add_all(branch.reasons)
    for name in touched.difference(branch.touched) {
      if branch.label is some(label) and branch.runs.any(run => run[Int(name)] is none) {
        reasons.add(Reason { name, is_set: false, label })
      }
    }
  }

  @branch = Branch {
    label: decision.before.label,
    reasons,
    runs: Set.of(decision.finished.flat_map(branch => branch.runs.keys())),
    touched: decision.before.touched.union(touched),
  }

  touched
}

// Joins with a rule that always fails, and returns whether the rule was needed. If so, the script
// goes on from before the fork, and the outer decisions keep the branches that jumped to them.
fn Model.refuse(edit self) -> Bool {
  var ended = copy self
  ended.next_branch(none)
  decision = ended.decisions.remove(ended.decisions.size - 1)
  has_two_values = Name.all.any(name => {
    holders = decision.finished.filter(branch => branch.runs.any(run => run[Int(name)] is not none))
    touched_count = holders.count(branch => branch.touched.has(name))
    touched_count + min(holders.size - touched_count, 1) > 1
  })

  if has_two_values {
    self = Model { branch: decision.before, decisions: ended.decisions }
  } else {
    _ = @join()
  }

  has_two_values
}

fn Model.status(self, name: Name) -> Status<Kinds> {
  found = @branch.runs.filter_map(run => run[Int(name)])
  if found.is_empty() { return :unset }

  var kinds: Kinds = 0
  for kind in found { kinds |= kind }
  if found.size == @branch.runs.size { :definitely_set(kinds) } else { :possibly_set(kinds) }
}

fn Model.labels(self, name: Name, is_set: Bool) -> List<Int> {
  reasons = @branch.reasons.keys().filter(reason => reason.name == name and reason.is_set == is_set)
  reasons.map(reason => reason.label).sorted()
}

type Checked = ForkMap<Name, Kinds, Int>

data Refused {}

fn refuse(_name: Name, _a: Kinds, _b: Kinds) -> Kinds { fail Refused {} }

// A branch's label is the number of the step that enters it.
fn take_step(edit map: Checked, edit model: Model, label: Int, step: Step) {
  match step {
    :set(name, kind) => {
      map.set(name, only(kind))
      model.assign(name, only(kind))
    }
    :unset(name) => {
      map.unset(name)
      model.assign(name, none)
    }
    :fork => {
      map.fork(label)
      model.fork(label)
    }
    :next_branch => if map.depth() > 0 {
      map.next_branch(label)
      model.next_branch(label)
    }
    // Outside any fork, this would leave nothing to compare for the rest of the script.
    :mark_dead => if map.depth() > 0 {
      map.mark_dead()
      model.branch.runs = Set()
    }
    :jump(pick) => if map.depth() > 0 {
      depth = Int(pick) % map.depth() + 1
      map.jump_to_join(depth, label)
      model.jump(depth, label)
    }
    :join => if map.depth() > 0 {
      touched = model.join()
      examined = map.join((name, a, b) => {
        expect touched.has(name)
        a | b
      })

      expect Set.of(examined) == touched and examined.size == touched.size
    }
    :join_pass => if map.depth() > 0 {
      model.next_branch(label)
      before = Name.all.map(name => model.status(name))
      touched = model.join()
      has_changed = map.join_pass(label, (name, a, b) => {
        expect touched.has(name)
        a | b
      })

      expect has_changed == (Name.all.map(name => model.status(name)) != before)
    }
    :refused_join => if map.depth() > 0 {
      var has_failed = false
      _ = map.join(refuse) catch _ { has_failed = true }
      expect has_failed == model.refuse()
    }
    :refused_pass => if map.depth() > 0 {
      var has_failed = false
      _ = map.join_pass(label, refuse) catch _ { has_failed = true }
      model.next_branch(label)
      expect has_failed == model.refuse()
    }
  }
}

fn compare(steps: [Step]) {
  var map = Checked.new(), model = Model { branch: Branch { runs: Set.of([[none; 3]]) } }
  for label, step in steps + List.filled(steps.count(step => step is :fork), Step.join) {
    take_step(edit map, edit model, label, step)
    expect map.depth() == model.decisions.size
    expect map.is_dead == model.branch.runs.is_empty()
    if map.is_dead { continue }

    for name in Name.all {
      expect map.get(name) == model.status(name)
      expect map.keys().has(name) == (model.status(name) is not :unset)

      blame = map.blame(name)
      expect blame.set_by == model.labels(name, is_set: true)
      expect blame.missing_in == model.labels(name, is_set: false)
      match map.get(name) {
        :definitely_set(_) => expect blame.missing_in.is_empty()
        :possibly_set(_) => expect not blame.missing_in.is_empty()
        :unset => expect blame.set_by.is_empty()
      }
    }
  }
}

test "it agrees with following every way through a script" (steps: List<Step>) { compare(steps) }

// Generated lists are short, and many of their branches are dead.
test "it agrees on long scripts whose branches mostly finish" (seed: u32) {
  var rng = random.new(seed)
  compare(List.filled_by(150, _ => {
    name = Name.all[rng.below(3)]
    match rng.below(28) {
      0..=4 => Step.set(name, Kind.all[rng.below(3)])
      5..=7 => :unset(name)
      8..=12 => :fork
      13..=17 => :next_branch
      18 => :mark_dead
      19 => :join_pass
      20 => :jump(u8(rng.below(256)))
      21 => :refused_join
      22 => :refused_pass
      else => :join
    }
  }))
}
