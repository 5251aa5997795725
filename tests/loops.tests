// Checks whole scripts, whose loops are walked until they settle as README.md says, against a model
// that follows every way through them. model.tests only compares one pass at a time.
import forkmap { Blame, ForkMap, Status }
import random

type Name = a | b

// A value is the kinds that a name may have, with a bit for each.
type Kinds = u8

type Step =
  | set(Name, Kinds)
  | unset(Name)
  | stop
  | leave_script
  | leave_loop  // These two do nothing outside a loop.
  | repeat_loop
  | choose(List<Step>, List<Step>)
  | repeat(List<Step>)

type Checked = ForkMap<Name, Kinds, Text>

// What the map says of a name, for each name in turn, just before a step.
data Answer { status: Status<Kinds>, blame: Blame<Text> }

type Answers = Map<Text, List<Answer>>

fn either(_name: Name, a: Kinds, b: Kinds) -> Kinds { a | b }

fn answer(map: Checked) -> List<Answer> {
  Name.all.map(name => Answer { status: map.get(name), blame: map.blame(name) })
}

// A step is known by its place, which is the label of its branch and its position there.
fn walk(steps: [Step], branch: Str, loop_depth: Size?, edit map: Checked, edit answers: Answers) {
  for at, step in steps {
    place = "{branch} {at}"
    if not map.is_dead { answers[place] = answer(map) }
    match step {
      :set(name, kinds) => map.set(name, kinds)
      :unset(name) => map.unset(name)
      :stop => map.mark_dead()
      :leave_script => map.jump_to_join(1, place)
      :leave_loop => if loop_depth is some(depth) { map.jump_to_join(depth, place) }
      :repeat_loop => if loop_depth is some(depth) { map.jump_to_join(depth + 1, place) }
      :choose(if_so, if_not) => {
        map.fork("{place} if")
        walk(if_so, "{place} if", loop_depth, edit map, edit answers)
        map.next_branch("{place} else")
        walk(if_not, "{place} else", loop_depth, edit map, edit answers)
        map.join(either)
      }
      :repeat(body) => {
        map.fork("{place} loop")
        while walk_pass(body, place, edit map, edit answers) {}
        _ = walk_pass(body, place, edit map, edit answers)
        map.join(either)
      }
    }
  }
}

// Returns whether the pass changed anything.
fn walk_pass(body: [Step], place: Str, edit map: Checked, edit answers: Answers) -> Bool {
  loop_depth = map.depth()
  map.fork("{place} body")
  walk(body, "{place} body", loop_depth, edit map, edit answers)
  map.join_pass("{place} skipped", either)
}

// What became of one name on one way through the script.
data Way {
  name: Name,
  kinds: Kinds? = none,
  edited_in: Text? = none,
  // Any one of the branches that it has entered since then. There's a Way for each.
  entered: Text? = none,
}

type Ways = Set<Way>

fn enter(ways: Ways, branch: Text) -> Ways {
  ways.union(Set.of(ways.map(way => Way { ..way, entered: branch })))
}

fn assign(ways: Ways, name: Name, kinds: Kinds?, branch: Text) -> Ways {
  Set.of(ways.map(way => if way.name == name {
    Way { name, kinds, edited_in: branch }
  } else {
    way
  }))
}

// The ways that have jumped out of a loop's body.
data Jumps { left: Ways = Set(), repeated: Ways = Set() }

data Model { reached: Map<Text, Ways> = Map(), left_script: Ways = Set(), loops: List<Jumps> = [] }

// Returns the ways that get to the end of the steps.
fn Model.follow(edit self, steps: [Step], branch: Text, start: Ways) -> Ways {
  var ways = enter(start, branch)
  for at, step in steps {
    if ways.is_empty() { break }
    place = "{branch} {at}"
    @reached.get_or_insert(place, Set()).add_all(ways)
    match step {
      :set(name, kinds) => ways = assign(ways, name, kinds, branch)
      :unset(name) => ways = assign(ways, name, none, branch)
      :stop => return Set()
      :leave_script => {
        @left_script.add_all(enter(ways, place))
        return Set()
      }
      :leave_loop => if edit @loops.last() is some(jumps) {
        jumps.left.add_all(enter(ways, place))
        return Set()
      }
      :repeat_loop => if edit @loops.last() is some(jumps) {
        jumps.repeated.add_all(enter(ways, place))
        return Set()
      }
      :choose(if_so, if_not) => {
        first = @follow(if_so, "{place} if", ways)
        ways = first.union(@follow(if_not, "{place} else", ways))
      }
      :repeat(body) => ways = @follow_loop(body, place, ways)
    }
  }

  ways
}

// Only a way that hasn't been through the body has skipped it.
fn Model.follow_loop(edit self, body: [Step], place: Str, start: Ways) -> Ways {
  var at_top = enter(start, "{place} skipped")
  loop {
    @loops.push(Jumps {})
    finished = @follow(body, "{place} body", at_top)
    jumps = @loops.remove(@loops.size - 1)
    came_around = finished.union(jumps.repeated)
    if at_top.has_all(came_around) { return enter(at_top, "{place} loop").union(jumps.left) }
    at_top.add_all(came_around)
  }
}

fn expect_to_agree(answer: Answer, ways: [Way]) {
  with_it = ways.filter(way => way.kinds is not none)
  without_it = ways.filter(way => way.kinds is none)

  var kinds: Kinds = 0
  for way in with_it { kinds |= way.kinds else 0 }
  if with_it.is_empty() {
    expect answer.status == :unset
  } else if without_it.is_empty() {
    expect answer.status == :definitely_set(kinds)
  } else {
    expect answer.status == :possibly_set(kinds)
  }

  // Nobody is blamed unless there's really such a way through their branch.
  for label in answer.blame.set_by { expect with_it.any(way => way.edited_in == label) }
  for label in answer.blame.missing_in {
    expect without_it.any(way => way.edited_in == label or way.entered == label)
  }

  // No branch is left out if its edit is the last one on some way.
  for way in ways {
    labels = if way.kinds is none { answer.blame.missing_in } else { answer.blame.set_by }
    if way.edited_in is some(label) { expect labels.has(label) }
  }
}

fn compare(steps: [Step]) {
  var map = Checked.new(), answers: Answers = Map()
  map.fork("script")
  walk(steps, "script", none, edit map, edit answers)
  map.join(either)
  if not map.is_dead { answers["end"] = answer(map) }

  var model = Model {}
  finished = model.follow(steps, "script", Set.of(Name.all.map(name => Way { name })))
  at_end = finished.union(model.left_script)
  if not at_end.is_empty() { model.reached["end"] = at_end }

  expect Set.of(answers.keys()) == Set.of(model.reached.keys())
  for place, ways in model.reached {
    for at, name in Name.all {
      expect_to_agree(answers[place][at], ways.keys().filter(way => way.name == name))
    }
  }
}

fn draw_steps(edit rng: random.Rng, levels: Size) -> List<Step> {
  List.filled_by(rng.below(5), _ => {
    name = Name.all[rng.below(2)]
    match rng.below(if levels > 0 { 20 } else { 13 }) {
      0..=5 => Step.set(name, u8(1 << rng.below(2)))
      6..=8 => :unset(name)
      9 => :stop
      10 => :leave_script
      11 => :leave_loop
      12 => :repeat_loop
      13..=16 => :choose(draw_steps(edit rng, levels - 1), draw_steps(edit rng, levels - 1))
      else => :repeat(draw_steps(edit rng, levels - 1))
    }
  })
}

test "statuses and blame agree with every way through a script with loops" (seed: u32) {
  var rng = random.new(seed)
  for _ in 0..10 { compare(draw_steps(edit rng, 3) + draw_steps(edit rng, 3)) }
}
