// Checks whole scripts, whose loops are walked until they settle as README.md says, against a model
// that follows every way through them. model.tests only compares one pass at a time.
import forkmap { Blame, ForkMap, Status }
import random

type Name = a | b | c

// A value is the kinds that a name may have, with a bit for each.
type Kinds = u8

type Step =
  | set(Name, Kinds)
  | unset(Name)
  | copy_key(Name, Name)
  | stop
  | leave_script
  | leave_loop  // These two do nothing outside a loop.
  | repeat_loop
  | choose(List<Step>, List<Step>)
  | repeat(List<Step>)
  | may_fail
  | must_fail
  | guard(Block)

data Block { body: List<Step>, handlers: List<List<Step>>, cleanup: List<Step>? }

type Checked = ForkMap<Name, Kinds, Text>

// What the map says of a name, for each name in turn, just before a step.
data Answer { status: Status<Kinds>, blame: Blame<Text> }

type Answers = Map<Text, List<Answer>>

fn either(_name: Name, a: Kinds, b: Kinds) -> Kinds { a | b }

fn answer(map: Checked) -> List<Answer> {
  Name.all.map(name => Answer { status: map.get(name), blame: map.blame(name) })
}

// A cleanup's walks each pass the same steps, so their answers are put together.
fn combine(first: Answer, second: Answer) -> Answer {
  kinds = (first.status.value() else 0) | (second.status.value() else 0)
  Answer {
    status: match (first.status, second.status) {
      (:definitely_set(_), :definitely_set(_)) => :definitely_set(kinds)
      (:unset, :unset) => :unset
      else => :possibly_set(kinds)
    },
    blame: Blame {
      set_by: first.blame.set_by + second.blame.set_by,
      missing_in: first.blame.missing_in + second.blame.missing_in,
    },
  }
}

fn note(edit answers: Answers, place: Text, latest: List<Answer>) {
  edit noted = answers.get_or_insert(place, latest)
  for at, answer in latest { noted[at] = combine(noted[at], answer) }
}

// A step is known by its place, which is the label of its branch and its position there.
fn walk(steps: [Step], branch: Str, loop_depth: Size?, edit map: Checked, edit answers: Answers) {
  for at, step in steps {
    place = "{branch} {at}"
    if not map.is_dead { note(edit answers, place, answer(map)) }
    match step {
      :set(name, kinds) => map.set(name, kinds)
      :unset(name) => map.unset(name)
      :copy_key(source, target) => map.copy_key(source, target)
      :stop => map.mark_dead()
      :leave_script => map.jump_to_join(1, place)
      :leave_loop => if loop_depth is some(depth) { map.jump_to_join(depth, place) }
      :repeat_loop => if loop_depth is some(depth) { map.jump_to_join(depth + 1, place) }
      :choose(if_so, if_not) => {
        map.fork("{place} if")
        walk(if_so, "{place} if", loop_depth, edit map, edit answers)
        map.next_branch("{place} else")
        walk(if_not, "{place} else", loop_depth, edit map, edit answers)
        map.join(either)
      }
      :repeat(body) => {
        map.fork("{place} loop")
        walk_loop(body, place, edit map, edit answers)
        map.join(either)
      }
      :may_fail => map.may_fail(place)
      :must_fail => map.must_fail(place)
      :guard(block) => {
        map.begin_block("{place} try", not block.handlers.is_empty(), block.cleanup is not none)
        walk(block.body, "{place} try", loop_depth, edit map, edit answers)
        for number, handler in block.handlers {
          map.next_handler("{place} catch {number}", either)
          walk(handler, "{place} catch {number}", loop_depth, edit map, edit answers)
        }

        while block.cleanup is some(cleanup) and map.next_cleanup("{place} finally", either) {
          walk(cleanup, "{place} finally", loop_depth, edit map, edit answers)
        }

        map.end_block(either)
      }
    }
  }
}

// The pass that's reported comes after one that found no change, so it has to leave all as it was.
fn walk_loop(body: [Step], place: Str, edit map: Checked, edit answers: Answers) {
  set_before = Name.all.filter(name => map.get(name) is :definitely_set(_))
  var unsettled: Answers = Map()
  while walk_pass(body, place, set_before, edit map, edit unsettled) {}
  settled = answer(map)
  _ = walk_pass(body, place, set_before, edit map, edit answers)
  for at, latest in answer(map) {
    expect latest.status == settled[at].status
    expect Set.of(latest.blame.set_by) == Set.of(settled[at].blame.set_by)
    expect Set.of(latest.blame.missing_in) == Set.of(settled[at].blame.missing_in)
  }
}

// Returns whether the pass changed anything. `set_before` has the names that were definitely set
// before the loop, so that skipping it is safe for them.
fn walk_pass(
  body: [Step],
  place: Str,
  set_before: [Name],
  edit map: Checked,
  edit answers: Answers,
) -> Bool {
  loop_depth = map.depth()
  map.fork("{place} body")
  walk(body, "{place} body", loop_depth, edit map, edit answers)
  has_changed = map.join_pass("{place} skipped", either)
  for name in set_before {
    missing_in = map.blame(name).missing_in
    expect not missing_in.has("{place} skipped")
    expect missing_in.is_empty() == (map.get(name) is :definitely_set(_))
  }

  has_changed
}

// What became of one name on one way through the script.
data Way {
  name: Name,
  kinds: Kinds? = none,
  edited_in: Text? = none,
  // Any one of the branches that it has entered since then. There's a Way for each.
  entered: Text? = none,
}

type Ways = Set<Way>

fn enter(ways: Ways, branch: Text) -> Ways {
  ways.union(Set.of(ways.map(way => Way { ..way, entered: branch })))
}

fn assign(ways: Ways, name: Name, kinds: Kinds?, branch: Text) -> Ways {
  Set.of(ways.map(way => if way.name == name {
    Way { name, kinds, edited_in: branch }
  } else {
    way
  }))
}

// The target takes over its source's past. If that has no edit, the copy is what leaves it missing.
fn copy_key(ways: Ways, source: Name, target: Name, branch: Text) -> Ways {
  var copied = Set.of(ways.keys().filter(way => way.name != target))
  for way in ways.keys().filter(way => way.name == source) {
    copied.add(Way { ..way, name: target })
    if way.edited_in is none and source != target {
      copied.add(Way { name: target, entered: branch })
    }
  }

  copied
}

type Exit = leave_script | leave_loop | repeat_loop | failure

// `left` has the ways that have jumped or failed, and haven't arrived yet.
data Model { reached: Map<Text, Ways> = Map(), left: Map<Exit, Ways> = Map(), loop_count: Int = 0 }

fn Model.leave(edit self, exit: Exit, ways: Ways) { @left.get_or_insert(exit, Set()).add_all(ways) }

fn Model.arrive(edit self, exit: Exit) -> Ways { @left.swap_remove(exit) else Set() }

// Returns the ways that get to the end of the steps.
fn Model.follow(edit self, steps: [Step], branch: Text, start: Ways) -> Ways {
  @go_through(steps, branch, enter(start, branch))
}

// A way doesn't count as entering a cleanup, so that can only be blamed for its own edits.
fn Model.go_through(edit self, steps: [Step], branch: Text, start: Ways) -> Ways {
  var ways = copy start
  for at, step in steps {
    if ways.is_empty() { break }
    place = "{branch} {at}"
    @reached.get_or_insert(place, Set()).add_all(ways)
    match step {
      :set(name, kinds) => ways = assign(ways, name, kinds, branch)
      :unset(name) => ways = assign(ways, name, none, branch)
      :copy_key(source, target) => ways = copy_key(ways, source, target, branch)
      :stop => return Set()
      :leave_script | :must_fail => {
        @leave(if step is :must_fail { :failure } else { :leave_script }, enter(ways, place))
        return Set()
      }
      :leave_loop | :repeat_loop => if @loop_count > 0 {
        @leave(if step is :leave_loop { :leave_loop } else { :repeat_loop }, enter(ways, place))
        return Set()
      }
      :may_fail => @leave(:failure, enter(ways, place))
      :choose(if_so, if_not) => {
        first = @follow(if_so, "{place} if", ways)
        ways = first.union(@follow(if_not, "{place} else", ways))
      }
      :repeat(_) | :guard(_) => {
        // These only see the ways that leave from inside them.
        earlier = replace(edit @left, Map())
        if step is :repeat(body) { ways = @follow_loop(body, place, ways) }
        if step is :guard(block) { ways = @follow_block(block, place, ways) }
        for exit, others in earlier { @leave(exit, others) }
      }
    }
  }

  ways
}

// Only a way that hasn't been through the body has skipped it.
fn Model.follow_loop(edit self, body: [Step], place: Str, start: Ways) -> Ways {
  var at_top = enter(start, "{place} skipped")
  loop {
    @loop_count += 1
    finished = @follow(body, "{place} body", at_top)
    @loop_count -= 1
    came_around = finished.union(@arrive(:repeat_loop))
    if at_top.has_all(came_around) { break }
    at_top.add_all(came_around)
  }

  enter(at_top, "{place} loop").union(@arrive(:leave_loop))
}

fn Model.follow_block(edit self, block: Block, place: Str, start: Ways) -> Ways {
  var going_on = @follow(block.body, "{place} try", start)
  if not block.handlers.is_empty() {
    caught = @arrive(:failure)
    for number, handler in block.handlers {
      going_on.add_all(@follow(handler, "{place} catch {number}", caught))
    }
  }

  cleanup = block.cleanup else return going_on
  for exit, ways in replace(edit @left, Map()) {
    @leave(exit, @go_through(cleanup, "{place} finally", ways))
  }

  @go_through(cleanup, "{place} finally", going_on)
}

fn expect_to_agree(answer: Answer, ways: [Way]) {
  with_it = ways.filter(way => way.kinds is not none)
  without_it = ways.filter(way => way.kinds is none)

  var kinds: Kinds = 0
  for way in with_it { kinds |= way.kinds else 0 }
  if with_it.is_empty() {
    expect answer.status == :unset
  } else if without_it.is_empty() {
    expect answer.status == :definitely_set(kinds)
  } else {
    expect answer.status == :possibly_set(kinds)
  }

  // Nobody is blamed unless there's really such a way through their branch.
  for label in answer.blame.set_by { expect with_it.any(way => way.edited_in == label) }
  for label in answer.blame.missing_in {
    expect without_it.any(way => way.edited_in == label or way.entered == label)
  }

  // No branch is left out if its edit is the last one on some way.
  for way in ways {
    labels = if way.kinds is none { answer.blame.missing_in } else { answer.blame.set_by }
    if way.edited_in is some(label) { expect labels.has(label) }
  }
}

fn compare(steps: [Step]) {
  var map = Checked.new(), answers: Answers = Map()
  map.fork("script")
  walk(steps, "script", none, edit map, edit answers)
  map.join(either)
  if not map.is_dead { answers["end"] = answer(map) }

  var model = Model {}
  finished = model.follow(steps, "script", Set.of(Name.all.map(name => Way { name })))
  at_end = finished.union(model.arrive(:leave_script))
  if not at_end.is_empty() { model.reached["end"] = at_end }

  expect Set.of(answers.keys()) == Set.of(model.reached.keys())
  for place, ways in model.reached {
    for at, name in Name.all {
      expect_to_agree(answers[place][at], ways.keys().filter(way => way.name == name))
    }
  }
}

// The kinds of script that are drawn. Those that copy mostly set one value, so that a loop's
// statuses often settle while blame is still on its way.
table Mix | name_count: Int | max_steps: Int | chance_of_second_value: F64 {
  plain   | 2               | 4              | 0.5
  guarded | 2               | 4              | 0.5
  copying | 3               | 5              | 0.25
}

// The weight of each kind of step in each mix.
table StepKind | is_nested: Bool | plain: Int | guarded: Int | copying: Int {
  set          | false           | 6          | 7            | 20
  unset        | false           | 3          | 3            | 5
  copy_key     | false           | 0          | 0            | 45
  stop         | false           | 1          | 1            | 1
  leave_script | false           | 1          | 1            | 1
  leave_loop   | false           | 1          | 1            | 1
  repeat_loop  | false           | 1          | 1            | 1
  may_fail     | false           | 0          | 5            | 10
  must_fail    | false           | 0          | 1            | 1
  choose       | true            | 4          | 4            | 10
  repeat       | true            | 3          | 3            | 20
  guard        | true            | 0          | 5            | 5
}

fn StepKind.weight(self, mix: Mix, levels: Size) -> Int {
  if @is_nested and levels == 0 { return 0 }
  match mix {
    :plain => @plain
    :guarded => @guarded
    :copying => @copying
  }
}

// `levels` is how deeply the steps may nest.
fn draw_steps(edit rng: random.Rng, mix: Mix, levels: Size) -> List<Step> {
  weights = StepKind.all.map(kind => F64(kind.weight(mix, levels)))
  List.filled_by(rng.between(0, mix.max_steps), _ => {
    name = Name.all[rng.below(mix.name_count)]
    match StepKind.all[rng.weighted(weights) else panic("every mix has some steps")] {
      :set => Step.set(name, if rng.chance(mix.chance_of_second_value) { 2 } else { 1 })
      :unset => :unset(name)
      :copy_key => :copy_key(Name.all[rng.below(mix.name_count)], name)
      :stop => :stop
      :leave_script => :leave_script
      :leave_loop => :leave_loop
      :repeat_loop => :repeat_loop
      :may_fail => :may_fail
      :must_fail => :must_fail
      :choose =>
        :choose(draw_steps(edit rng, mix, levels - 1), draw_steps(edit rng, mix, levels - 1))
      :repeat => :repeat(draw_steps(edit rng, mix, levels - 1))
      :guard => :guard(Block {
        body: draw_steps(edit rng, mix, levels - 1),
        handlers: List.filled_by(rng.below(3), _ => draw_steps(edit rng, mix, levels - 1)),
        cleanup: if rng.below(3) > 0 { draw_steps(edit rng, mix, levels - 1) } else { none },
      })
    }
  })
}

test "statuses and blame agree with every way through a script with loops" (seed: u32) {
  var rng = random.new(seed)
  for _ in 0..10 {
    compare(draw_steps(edit rng, :plain, 3) + draw_steps(edit rng, :plain, 3))
  }
}

test "they also agree where blocks, forks and loops nest in one another" (seed: u32) {
  var rng = random.new(seed)
  for _ in 0..10 {
    compare(draw_steps(edit rng, :guarded, 3) + draw_steps(edit rng, :guarded, 3))
  }
}

test "they also agree where keys are copied" (seed: u32) {
  var rng = random.new(seed)
  for _ in 0..10 {
    compare(draw_steps(edit rng, :copying, 2) + draw_steps(edit rng, :copying, 2))
  }
}

// Here every name starts with the same status and value, so it's mostly blame that changes.
test "they also agree where a loop that copies has only blame left to settle" (seed: u32) {
  var rng = random.new(seed)
  for _ in 0..10 {
    var start = Name.all.map(name => Step.choose([:set(name, 3)], []))
    if rng.below(2) == 0 { start.push(:set(Name.all[rng.below(3)], 3)) }
    compare(start + [:repeat(draw_steps(edit rng, :copying, rng.below(3)))])
  }
}

test "blame gets to the end of a chain of copies, though the first pass changes no value" {
  start = Name.all.map(name => Step.set(name, 1))
  compare(start + [:repeat([:copy_key(:b, :a), :copy_key(:c, :b), :set(:c, 1)])])
}
