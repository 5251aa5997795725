// Guarded blocks, for try, catch and finally.
//
// A block is a fork whose branches are its body, its handlers and then the walks of its cleanup. It
// also holds the failures and jumps that are made in it, until the part that they start is walked.
//
// A call that moves a block on takes it off the list while it does so. A failure or a jump from
// there then goes outward, and if the rule fails, there's only the fork to drop.

part of forkmap

// Where the end of a cleanup's walk goes. A jump's is the fork at that depth.
type Destination = past_block | failure | jump(Size)

// The part of a block that the map is in.
type Stage = body | handler | cleanup(Destination) | cleaned_up

// Where some ways through a block meet.
type Meeting<K: Key + Copy + Owned, V: Copy + Owned, Label: Key + Copy + Owned> {
  ways: List<Frozen<Branch<Label>>>,
  // What the keys that they touched come out as.
  joined: Map<K, Fact<V, Label>>,
}

type Walk<K: Key + Copy + Owned, V: Copy + Owned, Label: Key + Copy + Owned> {
  destination: Destination,
  meeting: Meeting<K, V, Label>,
}

type Block<K: Key + Copy + Owned, V: Copy + Owned, Label: Key + Copy + Owned> {
  // The depth of its fork.
  depth: Size,
  has_handlers: Bool,
  has_cleanup: Bool,
  stage: Stage,
  // The position of the block that a failure goes to once it has left this one.
  outer_holder: Size?,
  // The body's failures, and from the first handler on, the handlers'.
  failures: Points<K, V, Label>,
  // It catches up at each of those failures.
  watch: Watch<K>,
  // The jumps that are waiting for the cleanup, by the depth that they're going to.
  jumps: Map<Size, Finished<K, V, Label>>,
  // What each handler starts from, once the body has ended.
  caught: Meeting<K, V, Label>?,
  // The walks of the cleanup that are still due, with the next one last.
  due: List<Walk<K, V, Label>>,
}

// Starts a guarded block, and enters its body. Say which other parts it has, since that decides
// where its failures and jumps go.
pub fn ForkMap.begin_block(
  edit self,
  take label: Label,
  has_handlers: Bool = false,
  has_cleanup: Bool = false,
) {
  outer_holder = @failure_holder()
  @fork(label)
  @forks[@forks.size - 1].is_block = true
  @blocks.push(Block {
    depth: @depth(),
    has_handlers,
    has_cleanup,
    stage: :body,
    outer_holder,
    failures: Points.new(proof_only(@known.entries)),
    watch: @known.watch(),
    jumps: Map(),
    caught: none,
    due: [],
  })
}

// Says that the current branch may fail here, and may carry on. This takes time for the edits since
// the last such point.
pub fn ForkMap.may_fail(edit self, take label: Label) {
  if not @is_dead { @send_failure(@new_branch(label)) }
}

// Says that the current branch fails here, so it's then dead.
pub fn ForkMap.must_fail(edit self, take label: Label) {
  @may_fail(label)
  @mark_dead()
}

// Ends a block's body or a handler, and enters a handler, which starts from the join of the body's
// failure points. If there were none, it's dead. If `rule` fails, the block is over.
pub fn ForkMap.next_handler<K, V, Label, E>(
  edit self,
  take label: Label,
  rule: fn(K, V, V) -> V fails E,
) fails E {
  require @can_start_handler()

  var block = @blocks.remove(@blocks.size - 1)
  @move_to(@new_branch(label))
  if block.caught is none {
    block.caught = @meet_failures(block.failures, rule) catch e {
      _ = @end_branch()
      fail e
    }

    block.stage = :handler
    block.failures = Points.new(proof_only(@known.entries))
    block.watch = @known.watch()
  }

  if block.caught is some(caught) { @start_from(caught) }
  @blocks.push(block)
}

// Ends a block's body, its last handler or a walk of its cleanup. If a walk is due, this enters it
// and returns true. There's one for each destination that a live way out of the block has.
//
//     while map.next_cleanup("finally", rule) { check(cleanup, edit map) }
//     map.end_block(rule)
//
// The first call joins the ways for all of the walks. If `rule` fails, the block is over, and none
// of those ways arrives anywhere.
pub fn ForkMap.next_cleanup<K, V, Label, E>(
  edit self,
  take label: Label,
  rule: fn(K, V, V) -> V fails E,
) -> Bool fails E {
  require @can_start_cleanup()

  var block = @blocks.remove(@blocks.size - 1)
  if block.stage is :cleanup(destination) {
    @end_walk(destination)
  } else {
    block.due = @plan_walks(block, rule) catch e {
      _ = @end_branch()
      fail e
    }
  }

  if block.due.pop() is some(walk) {
    @move_to(@new_branch(label, carried: Frozen.of(walk.meeting.ways.flat_map(answerable))))
    @start_from(walk.meeting)
    block.stage = :cleanup(walk.destination)
  } else {
    block.stage = :cleaned_up
  }

  is_walk_due = block.stage is :cleanup(_)
  @blocks.push(block)
  is_walk_due
}

// Ends a block, once it has had the parts that `begin_block` named. What goes on past it is the
// join of its body and handlers, or what its cleanup made of that. Returns the keys that those
// touched. If nothing goes on, or `rule` fails, it's the same as for `join`.
pub fn ForkMap.end_block<K, V, Label, E>(
  edit self,
  rule: fn(K, V, V) -> V fails E,
) -> ignorable List<K> fails E {
  require @can_end_block()

  _ = @blocks.pop()
  @forks[@forks.size - 1].is_block = false
  @join(rule)
}

// These three return whether it's in order to call `next_handler`, `next_cleanup` or `end_block`.

pub fn ForkMap.can_start_handler(self) -> Bool {
  @innermost_block() is some(block) and block.has_handlers and block.stage is :body | :handler
}

pub fn ForkMap.can_start_cleanup(self) -> Bool {
  @innermost_block() is some(block)
    and block.has_cleanup
    and not block.awaits_handler()
    and block.stage is not :cleaned_up
}

pub fn ForkMap.can_end_block(self) -> Bool {
  @innermost_block() is some(block)
    and if block.has_cleanup { block.stage is :cleaned_up } else { not block.awaits_handler() }
}

// Returns none if there's no block, or if a fork inside it is still open.
fn ForkMap.innermost_block(self) -> read Block<K, V, Label>? {
  block = try @blocks.last()
  if block.depth == @depth() { block } else { none }
}

fn Block.awaits_handler(self) -> Bool { @has_handlers and @stage is :body }

fn Block.awaits_cleanup(self) -> Bool { @has_cleanup and @stage is :body | :handler }

// Returns the position of the innermost block that has a handler or a cleanup still to come for a
// failure that's made now.
fn ForkMap.failure_holder(self) -> Size? {
  block = try @blocks.last()
  if block.awaits_handler() or block.awaits_cleanup() {
    @blocks.size - 1
  } else {
    block.outer_holder
  }
}

// Returns the position of the innermost block that has a cleanup still to come, if that's inside
// the fork at this depth.
fn ForkMap.jump_holder(self, depth: Size) -> Size? {
  at = try @blocks.find_last_where(block => block.depth <= depth or block.awaits_cleanup())
  if @blocks[at].depth > depth { at } else { none }
}

fn ForkMap.send_failure(edit self, take branch: Frozen<Branch<Label>>) {
  at = @failure_holder() else return
  spec end = End { label: branch.label, facts: @known.entries, touched: [] }
  edit block = @blocks[at]
  block.failures.add(branch, @known.catch_up(edit block.watch), proof_only(end))
}

// Sends the end of a walk where its ways were going, unless it's dead. The one that goes on past
// the block is the last, so it's left for `end_block` to join.
fn ForkMap.end_walk(edit self, destination: Destination) {
  if @is_dead { return }
  walk = @forks[@forks.size - 1].current
  match destination {
    :past_block => {}
    :jump(depth) => @send_jump(depth, walk)
    :failure => {
      @send_failure(walk)
      @mark_dead()
    }
  }
}

// Ends the body or the last handler, and returns a walk for each destination that has any ways,
// with the first one last. The block's fork is left with no finishing branch.
fn ForkMap.plan_walks<K, V, Label, E>(
  edit self,
  block: Block<K, V, Label>,
  rule: fn(K, V, V) -> V fails E,
) -> List<Walk<K, V, Label>> fails E {
  @move_to(@forks[@forks.size - 1].current)
  @mark_dead()
  going_on =
    replace(edit @forks[@forks.size - 1].finished, Finished.new(proof_only(@known.entries)))

  var walks = List<Walk<K, V, Label>>()
  for depth, jumps in block.jumps {
    walks.push(Walk { destination: :jump(depth), meeting: @meet(jumps, rule) })
  }

  walks.push(Walk { destination: :failure, meeting: @meet_failures(block.failures, rule) })
  walks.push(Walk { destination: :past_block, meeting: @meet(going_on, rule) })
  walks.retain(walk => not walk.meeting.ways.is_empty())
  walks.reverse()
  walks
}

// These two are called with the map as it was before the block.

fn ForkMap.meet<K, V, Label, E>(
  edit self,
  finished: Finished<K, V, Label>,
  rule: fn(K, V, V) -> V fails E,
) -> Meeting<K, V, Label> fails E {
  joined = finished.join(@joins.count, @known.entries, rule, is_pass: false)
  @joins.add(proof_only(joined), finished.ends)
  Meeting { ways: finished.branches, joined }
}

fn ForkMap.meet_failures<K, V, Label, E>(
  edit self,
  failures: Points<K, V, Label>,
  rule: fn(K, V, V) -> V fails E,
) -> Meeting<K, V, Label> fails E {
  joined = failures.join(@joins.count, @known.entries, rule)
  @joins.add(proof_only(joined), failures.ends)
  Meeting { ways: failures.branches, joined }
}

// Has the current branch, which has done nothing yet, go on from where these ways meet.
fn ForkMap.start_from(edit self, meeting: Meeting<K, V, Label>) {
  @known.put_all(meeting.joined)
  if meeting.ways.is_empty() { @mark_dead() }
}
