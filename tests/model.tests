// Compares the package with a model that never joins anything: it follows every way through the
// script separately, and a key's status is whatever those runs have in common.
import forkmap { ForkMap, Status }
import random

// With so few names and types, branches often touch the same key.
type Name = a | b | c
type Kind = number | text | date

type Step =
  | set(Name, Kind)
  | unset(Name)
  | copy_key(Name, Name)
  | fork
  | next_branch
  | mark_dead
  | jump(u8)  // The number picks one of the open forks.
  | join
  | join_pass
  | shared_pass(Bool)  // Its skip has one of two labels, which other passes have too.
  | refused_join       // These two have a rule that always fails.
  | refused_pass
  | begin_block(Bool, Bool)  // Whether it has handlers, and a cleanup.
  | may_fail
  | must_fail
  | next_handler(Bool)  // These three say whether the rule always fails.
  | next_cleanup(Bool)
  | end_block(Bool)

// A value is the kinds that a name may have, with a bit for each.
type Kinds = u8

fn only(kind: Kind) -> Kinds { u8(1 << Int(kind)) }

// The kind of each name, on one way through the script.
type Run = [Kinds?; 3]

// That the branch which this step entered is responsible for a name being set, or being missing.
// If it skips a loop, it goes by the label `skipped`.
data Reason { name: Name, is_set: Bool, label: Int, skipped: Int? = none }

// One of a script's branches, as far as it has got. No run gets through a dead one.
data Branch {
  label: Int? = none,
  runs: Set<Run>,
  reasons: Set<Reason> = Set(),
  touched: Set<Name> = Set(),
  // The labels of the points or jumps that a walk of a cleanup is for.
  carried: List<Int> = [],
  // Tells each name's latest edit from its others. A join of several values counts as one.
  edits: [Int; 3] = [0; 3],
  // The skip's label, for each name that was last touched by a loop that it was set before.
  spared: [Int?; 3] = [none; 3],
}

type Destination = past_block | failure | jump(Int)
type Part = body | handler | walk(Destination) | no_more_walks

data Block {
  has_handlers: Bool,
  has_cleanup: Bool,
  part: Part = :body,
  points: List<Branch> = [],
  // The edits that every handler starts with, once the first has.
  caught: [Int; 3]? = none,
  // The ways out that are waiting for the cleanup.
  exits: Map<Destination, List<Branch>> = Map(),
}

data Decision {
  before: Branch,
  finished: List<Branch> = [],
  block: Block? = none,
  branch_count: Int = 1,
  // The targets of the copies that have been made anywhere inside it, outside dead branches.
  copied_to: Set<Name> = Set(),
}

data Model { branch: Branch, decisions: List<Decision> = [], edit_count: Int = 0 }

fn Model.touch(edit self, name: Name) {
  @branch.touched.add(name)
  @edit_count += 1
  @branch.edits[Int(name)] = @edit_count
  @branch.spared[Int(name)] = none
}

fn Model.assign(edit self, name: Name, kinds: Kinds?) {
  @touch(name)
  @branch.reasons.retain(reason => reason.name != name)
  if @branch.label is some(label) {
    @branch.reasons.add(Reason { name, is_set: kinds is not none, label })
  }

  @branch.runs = Set.of(@branch.runs.map(run => {
    var changed = run
    changed[Int(name)] = kinds
    changed
  }))
}

fn Model.copy_key(edit self, source: Name, target: Name) {
  if source == target { return }
  if not @branch.runs.is_empty() {
    for edit decision in @decisions { decision.copied_to.add(target) }
  }

  reasons = @branch.reasons.keys().filter(reason => reason.name == source)
  if reasons.is_empty() and @status(source) is :unset { return @assign(target, none) }

  @touch(target)
  @branch.reasons.retain(reason => reason.name != target)
  for reason in reasons { @branch.reasons.add(Reason { ..reason, name: target }) }
  @branch.runs = Set.of(@branch.runs.map(run => {
    var changed = run
    changed[Int(target)] = run[Int(source)]
    changed
  }))
}

fn Model.fork(edit self, label: Int) {
  @decisions.push(Decision { before: @branch })
  @branch = Branch { ..@branch, label, touched: Set(), carried: [] }
}

fn Model.next_branch(edit self, label: Int?) {
  edit decision = @decisions[@decisions.size - 1]
  if not @branch.runs.is_empty() { decision.finished.push(@branch) }
  decision.branch_count += 1
  @branch = Branch { ..decision.before, label, touched: Set(), carried: [] }
}

// Sends a copy of the current branch outward, until it meets its destination or a part of a block
// that has to see it.
fn Model.send(edit self, destination: Destination, label: Int?, carried: List<Int> = []) {
  if @branch.runs.is_empty() { return }
  var way = Branch { ..@branch, label, carried }
  for level in reverse 0..@decisions.size {
    edit decision = @decisions[level]
    if destination == :jump(level + 1) { return decision.finished.push(way) }
    if edit decision.block is some(block) {
      if destination is :failure and block.has_handlers and block.part is :body {
        return block.points.push(way)
      }

      if block.has_cleanup and block.part is :body | :handler {
        return block.exits.get_or_insert(destination, []).push(way)
      }
    }

    way.touched.add_all(decision.before.touched)
  }
}

fn touched_by(ways: [Branch]) -> Set<Name> { Set.of(ways.flat_map(way => way.touched.keys())) }

fn answerable(way: Branch) -> List<Int> {
  if way.carried.is_empty() and way.label is some(label) { [label] } else { way.carried }
}

// Has the current branch go on from wherever any of these ways left off.
fn Model.merge(edit self, ways: [Branch], are_points: Bool = false) {
  touched = touched_by(ways)
  var reasons = Set<Reason>()
  for way in ways {
    reasons.add_all(way.reasons)
    for name in touched.difference(way.touched) {
      if way.runs.any(run => run[Int(name)] is none) {
        for label in answerable(way) { reasons.add(Reason { name, is_set: false, label }) }
      }
    }
  }

  @branch.reasons = reasons
  @branch.runs = Set.of(ways.flat_map(way => way.runs.keys()))
  for name in touched {
    @touch(name)
    if offers(ways, name, are_points) is [only] { @branch.edits[Int(name)] = only.edits[Int(name)] }
  }
}

// Drops the innermost decision, and returns it.
fn Model.leave(edit self) -> Decision {
  decision = @decisions.remove(@decisions.size - 1)
  @branch = decision.before
  decision
}

// Returns the names that the finishing branches touched.
fn Model.join(edit self) -> Set<Name> {
  @next_branch(none)
  decision = @leave()
  @merge(decision.finished)
  touched_by(decision.finished)
}

// Joins a loop's body with the branch that skips it, and returns the names that the body touched.
fn Model.join_pass(edit self, label: Int, skipped: Int) -> Set<Name> {
  body = @branch.label
  @next_branch(label)
  decision = copy @decisions[@decisions.size - 1]
  touched = @join()
  for name in touched {
    skip = Reason { name, is_set: false, label }
    if @branch.reasons.swap_remove(skip) and decision.before.spared[Int(name)] != skipped {
      @branch.reasons.add(Reason { ..skip, skipped })
      continue
    }

    // The name was definitely set before the loop, so no copy may bring it the skip's blame.
    @branch.spared[Int(name)] = skipped
    if not decision.copied_to.has(name) { continue }
    @branch.reasons.retain(reason => reason.name != name or reason.skipped != skipped)
    if @status(name) is :definitely_set(_) or not @labels(name, is_set: false).is_empty() {
      continue
    }

    way = decision.finished.first_where(way => way.runs.any(run => run[Int(name)] is none))
      else panic("the body left it missing")
    culprits = if decision.branch_count == 2 and body is some(only) {
      [only]
    } else {
      answerable(way)
    }

    for culprit in culprits {
      @branch.reasons.add(Reason { name, is_set: false, label: culprit })
    }
  }

  touched
}

// One call of the rule.
data Call { name: Name, a: Kinds, b: Kinds }

fn kinds_in(way: Branch, name: Name) -> Kinds? {
  var kinds: Kinds = 0
  for run in way.runs { kinds |= run[Int(name)] else 0 }
  if kinds == 0 { none } else { kinds }
}

// The ways whose values of a name the rule is given. The first stands for all that left it alone,
// and points in a row that have the same edit count as one way.
fn offers(ways: [Branch], name: Name, are_points: Bool) -> List<Branch> {
  rows = if are_points {
    ways.chunks_by(way => way.edits[Int(name)])
  } else {
    ways.chunks(1).list()
  }

  var found = rows.filter(row => row.all(way => way.touched.has(name))).map(row => row[0])
  if ways.first_where(way => not way.touched.has(name)) is some(way) { found.insert(0, way) }
  found.filter(way => kinds_in(way, name) is not none)
}

// The calls that joining these ways takes.
fn calls_to_join(ways: [Branch], are_points: Bool = false) -> List<Call> {
  var calls = List<Call>()
  for name in Name.all {
    values = offers(ways, name, are_points).filter_map(way => kinds_in(way, name))
    var a = values.first() else continue
    for b in values[1..] {
      calls.push(Call { name, a, b })
      a |= b
    }
  }

  calls
}

fn Model.block(self) -> read Block? { (try @decisions.last()).block }

// These three take a block to its next part, and return the calls of the rule that that needs.

fn Model.next_handler(edit self, label: Int) -> List<Call> {
  @next_branch(label)
  edit block = @decisions[@decisions.size - 1].block else panic("it's in a block")
  calls = if block.part is :body { calls_to_join(block.points, are_points: true) } else { [] }
  block.part = :handler
  points = copy block.points
  @merge(points, are_points: true)
  edit merged = @decisions[@decisions.size - 1].block else panic("it's in a block")
  if merged.caught is some(edits) { @branch.edits = edits } else { merged.caught = @branch.edits }
  calls
}

fn Model.next_cleanup(edit self, label: Int) -> List<Call> {
  var block = copy (@block() else panic("it's in a block")), calls = List<Call>()
  if block.part is :walk(destination) {
    if destination is not :past_block {
      @send(destination, none, carried: @branch.carried)
      @branch.runs = Set()
    }
  } else {
    @next_branch(none)
    @branch.runs = Set()
    going_on = replace(edit @decisions[@decisions.size - 1].finished, [])
    var exits = block.exits.entry_list().sorted_by(exit => exit.key is :failure)
    block.exits = Map.of(exits, exit => (exit.key, exit.value))
    if not going_on.is_empty() { block.exits[:past_block] = going_on }
    for destination, ways in block.exits { calls += calls_to_join(ways, destination is :failure) }
  }

  block.part = :no_more_walks
  if block.exits.entry_list().first() is some(exit) {
    block.exits.retain((destination, _) => destination != exit.key)
    block.part = :walk(exit.key)
    @next_branch(label)
    @merge(exit.value, are_points: exit.key is :failure)
    @branch.carried = exit.value.flat_map(answerable)
  }

  @decisions[@decisions.size - 1].block = block
  calls
}

// If the rule is refused, this stops short of the join.
fn Model.end_block(edit self, is_refused: Bool) -> List<Call> {
  var ended = copy self
  ended.next_branch(none)
  calls = calls_to_join(ended.leave().finished)
  if calls.is_empty() or not is_refused { _ = @join() }
  calls
}

fn Model.is_fork(self, depth: Int) -> Bool {
  @decisions.get(depth - 1) is some(decision) and decision.block is none
}

// Whether the step is one that ends a part of a block, and may come next.
fn Model.allows(self, step: Step) -> Bool {
  block = @block() else return false
  has_had_handlers = not block.has_handlers or block.part is not :body
  match step {
    :next_handler(_) => block.has_handlers and block.part is :body | :handler
    :next_cleanup(_) => has_had_handlers and block.has_cleanup and block.part is not :no_more_walks
    :end_block(_) => has_had_handlers and (not block.has_cleanup or block.part is :no_more_walks)
    else => false
  }
}

// Joins with a rule that always fails, and returns whether the rule was needed. If so, the script
// goes on from before the fork, and the outer decisions keep the branches that jumped to them.
fn Model.refuse(edit self) -> Bool {
  var ended = copy self
  ended.next_branch(none)
  decision = ended.decisions.remove(ended.decisions.size - 1)
  has_two_values = Name.all.any(name => {
    holders = decision.finished.filter(branch => branch.runs.any(run => run[Int(name)] is not none))
    touched_count = holders.count(branch => branch.touched.has(name))
    touched_count + min(holders.size - touched_count, 1) > 1
  })

  if has_two_values { self = Model { ..ended, branch: decision.before } } else { _ = @join() }

  has_two_values
}

fn Model.status(self, name: Name) -> Status<Kinds> {
  found = @branch.runs.filter_map(run => run[Int(name)])
  if found.is_empty() { return :unset }

  var kinds: Kinds = 0
  for kind in found { kinds |= kind }
  if found.size == @branch.runs.size { :definitely_set(kinds) } else { :possibly_set(kinds) }
}

fn Model.labels(self, name: Name, is_set: Bool) -> List<Int> {
  reasons = @branch.reasons.keys().filter(reason => reason.name == name and reason.is_set == is_set)
  Set.of(reasons.sorted_by(reason => reason.label).map(reason => reason.skipped else reason.label))
    .keys()
}

type Checked = ForkMap<Name, Kinds, Int>

data Refused {}

fn refuse(_name: Name, _a: Kinds, _b: Kinds) -> Kinds { fail Refused {} }

// Takes a step that ends a part of a block, and compares each call of the rule with the model's.
fn end_part(edit map: Checked, edit model: Model, label: Int, step: Step, is_refused: Bool) {
  var calls = List<Call>(), has_failed = false, expected = List<Call>()
  {
    if step is :next_handler(_) {
      expected = model.next_handler(label)
      map.next_handler(label, (name, a, b) => record(edit calls, Call { name, a, b }, is_refused))
    } else if step is :next_cleanup(_) {
      expected = model.next_cleanup(label)
      is_due =
        map.next_cleanup(label, (name, a, b) => record(edit calls, Call { name, a, b }, is_refused))
      expect is_due == (model.block()?.part is some(:walk(_)))
    } else {
      expected = model.end_block(is_refused)
      map.end_block((name, a, b) => record(edit calls, Call { name, a, b }, is_refused))
    }
  } catch Refused(_) {
    has_failed = true
  }

  expect has_failed == (is_refused and not expected.is_empty())
  if has_failed {
    _ = model.leave()
  } else {
    expect calls.sorted_by(call => Int(call.name)) == expected.sorted_by(call => Int(call.name))
  }
}

fn record(edit calls: List<Call>, call: Call, is_refused: Bool) -> Kinds {
  if is_refused { fail Refused {} }
  calls.push(call)
  call.a | call.b
}

// A branch's label is the number of the step that enters it.
fn take_step(edit map: Checked, edit model: Model, label: Int, step: Step) {
  is_in_fork = model.is_fork(map.depth())
  match step {
    :set(name, kind) => {
      map.set(name, only(kind))
      model.assign(name, only(kind))
    }
    :unset(name) => {
      map.unset(name)
      model.assign(name, none)
    }
    :copy_key(source, target) => {
      map.copy_key(source, target)
      model.copy_key(source, target)
    }
    :fork => {
      map.fork(label)
      model.fork(label)
    }
    :next_branch => if is_in_fork {
      map.next_branch(label)
      model.next_branch(label)
    }
    // Outside any fork, this would leave nothing to compare for the rest of the script.
    :mark_dead => if map.depth() > 0 {
      map.mark_dead()
      model.branch.runs = Set()
    }
    :jump(pick) => if map.depth() > 0 {
      depth = Int(pick) % map.depth() + 1
      expect map.is_fork(depth) == model.is_fork(depth)
      if not model.is_fork(depth) { return }
      map.jump_to_join(depth, label)
      model.send(:jump(depth), label)
      model.branch.runs = Set()
    }
    :join => if is_in_fork {
      touched = model.join()
      examined = map.join((name, a, b) => {
        expect touched.has(name)
        a | b
      })

      expect Set.of(examined) == touched and examined.size == touched.size
    }
    :join_pass | :shared_pass(_) => if is_in_fork {
      skipped = if step is :shared_pass(is_first) {
        if is_first { -1 } else { -2 }
      } else {
        label
      }

      at_fork = Model { branch: model.decisions[map.depth() - 1].before }
      before = Name.all.map(name => at_fork.status(name))
      has_copied = not model.decisions[map.depth() - 1].copied_to.is_empty()
      touched = model.join_pass(label, skipped)
      has_changed = map.join_pass(skipped, (name, a, b) => {
        expect touched.has(name)
        a | b
      })

      // loops.tests checks the answer of a pass that copies, and may have changed only blame.
      are_statuses_same = Name.all.map(name => model.status(name)) == before
      if not (has_copied and are_statuses_same) { expect has_changed == not are_statuses_same }
    }
    :refused_join => if is_in_fork {
      var has_failed = false
      _ = map.join(refuse) catch _ { has_failed = true }
      expect has_failed == model.refuse()
    }
    :refused_pass => if is_in_fork {
      var has_failed = false
      _ = map.join_pass(label, refuse) catch _ { has_failed = true }
      model.next_branch(label)
      expect has_failed == model.refuse()
    }
    :begin_block(has_handlers, has_cleanup) => {
      map.begin_block(label, has_handlers, has_cleanup)
      model.fork(label)
      model.decisions[model.decisions.size - 1].block = Block { has_handlers, has_cleanup }
    }
    :may_fail => {
      map.may_fail(label)
      model.send(:failure, label)
    }
    :must_fail => if map.depth() > 0 {
      map.must_fail(label)
      model.send(:failure, label)
      model.branch.runs = Set()
    }
    :next_handler(is_refused) | :next_cleanup(is_refused) | :end_block(is_refused) => {
      if model.allows(step) { end_part(edit map, edit model, label, step, is_refused) }
    }
  }
}

// The step that comes closest to ending the innermost fork or block.
fn Model.closing_step(self) -> Step {
  steps: List<Step> = [:end_block(false), :next_cleanup(false), :next_handler(false)]
  steps.first_where(step => @allows(step)) else :join
}

fn compare(steps: [Step]) {
  var map = Checked.new(), model = Model { branch: Branch { runs: Set.of([[none; 3]]) } }
  var label = 0
  while label < steps.size or map.depth() > 0 {
    // In a block, a `join` stands for whichever step comes next, so that blocks often end.
    step = steps.get(label) else :join
    take_step(edit map, edit model, label, if step is :join { model.closing_step() } else { step })
    label += 1
    expect map.depth() == model.decisions.size
    expect map.can_start_handler() == model.allows(:next_handler(false))
    expect map.can_start_cleanup() == model.allows(:next_cleanup(false))
    expect map.can_end_block() == model.allows(:end_block(false))
    expect map.is_dead == model.branch.runs.is_empty()
    if map.is_dead { continue }

    for name in Name.all {
      expect map.get(name) == model.status(name)
      expect map.keys().has(name) == (model.status(name) is not :unset)

      blame = map.blame(name)
      expect blame.set_by == model.labels(name, is_set: true)
      expect blame.missing_in == model.labels(name, is_set: false)
      match map.get(name) {
        :definitely_set(_) => expect blame.missing_in.is_empty()
        :possibly_set(_) => expect not blame.missing_in.is_empty()
        :unset => expect blame.set_by.is_empty()
      }
    }
  }
}

test "it agrees with following every way through a script" (steps: List<Step>) { compare(steps) }

// Generated lists are short, and many of their branches are dead.
test "it agrees on long scripts whose branches mostly finish" (seed: u32) {
  var rng = random.new(seed)
  compare(List.filled_by(150, _ => {
    name = Name.all[rng.below(3)]
    match rng.below(28) {
      0..=4 => Step.set(name, Kind.all[rng.below(3)])
      5..=7 => :unset(name)
      8..=12 => :fork
      13..=17 => :next_branch
      18 => :mark_dead
      19 => :join_pass
      20 => :jump(u8(rng.below(256)))
      21 => :refused_join
      22 => :refused_pass
      else => :join
    }
  }))
}

fn draw_guarded_step(edit rng: random.Rng) -> Step {
  name = Name.all[rng.below(3)]
  match rng.below(60) {
    0..=9 => Step.set(name, Kind.all[rng.below(3)])
    10..=13 => :unset(name)
    14..=17 => :fork
    18..=22 => :next_branch
    23 => :mark_dead
    24..=26 => :jump(u8(rng.below(256)))
    27 => :join_pass
    28 => :refused_join
    29..=32 => :begin_block(rng.below(2) == 0, rng.below(2) == 0)
    33..=40 => :may_fail
    41 => :must_fail
    42..=43 => :next_handler(rng.below(4) == 0)
    44 => :next_cleanup(true)
    45 => :end_block(true)
    else => :join
  }
}

test "it agrees on long scripts with blocks" (seed: u32) {
  var rng = random.new(seed)
  for _ in 0..5 {
    compare(List.filled_by(150, _ => draw_guarded_step(edit rng)))
  }
}

test "it agrees on long scripts with copies" (seed: u32) {
  var rng = random.new(seed)
  for _ in 0..5 {
    compare(List.filled_by(150, _ => if rng.below(4) == 0 {
      Step.copy_key(Name.all[rng.below(3)], Name.all[rng.below(3)])
    } else {
      draw_guarded_step(edit rng)
    }))
  }
}

// With one name and few edits, points in a row often see the same one.
test "it agrees on scripts whose points have mostly joins between them" (seed: u32) {
  var rng = random.new(seed)
  for _ in 0..5 {
    compare(
      [:set(:a, :date), :begin_block(true, true)] + List.filled_by(40, _ => match rng.below(20) {
        0 => Step.set(:a, Kind.all[rng.below(3)])
        1..=2 => :unset(:a)
        3..=5 => :fork
        6..=7 => :next_branch
        8 => :must_fail
        9 => :begin_block(rng.below(2) == 0, rng.below(2) == 0)
        10 => :next_handler(false)
        11..=15 => :may_fail
        else => :join
      })
    )
  }
}

test "it agrees on scripts whose loops copy keys and share their skips' labels" (seed: u32) {
  var rng = random.new(seed)
  for _ in 0..5 {
    compare(List.filled_by(80, _ => match rng.below(20) {
      0..=3 => Step.set(Name.all[rng.below(3)], :number)
      4..=7 => :copy_key(Name.all[rng.below(3)], Name.all[rng.below(3)])
      8..=12 => :fork
      13..=18 => :shared_pass(rng.below(2) == 0)
      else => draw_guarded_step(edit rng)
    }))
  }
}
