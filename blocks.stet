// Guarded blocks, for try, catch and finally.
//
// A block is a fork whose branches are its body and its handlers. It also holds the failures that
// are made in it, until the part that they start is walked.

part of forkmap

// The part of a block that the map is in.
type Stage = body | handler

// Where some ways through a block meet.
type Meeting<K: Key + Copy + Owned, V: Copy + Owned, Label: Key + Copy + Owned> {
  ways: List<Frozen<Branch<Label>>>,
  // What the keys that they touched come out as.
  joined: Map<K, Fact<V, Label>>,
}

type Block<K: Key + Copy + Owned, V: Copy + Owned, Label: Key + Copy + Owned> {
  // The depth of its fork.
  depth: Size,
  has_handlers: Bool,
  stage: Stage,
  // The position of the block that a failure goes to once it has left this one.
  outer_holder: Size?,
  failures: Points<K, V, Label>,
  // It catches up at each of those failures.
  watch: Watch<K>,
  // What each handler starts from, once the body has ended.
  caught: Meeting<K, V, Label>?,
}

// Starts a guarded block, and enters its body. Say which other parts it has, since that decides
// where its failures go.
pub fn ForkMap.begin_block(edit self, take label: Label, has_handlers: Bool = false) {
  outer_holder = @failure_holder()
  @fork(label)
  @blocks.push(Block {
    depth: @depth(),
    has_handlers,
    stage: :body,
    outer_holder,
    failures: Points.new(proof_only(@known.entries)),
    watch: @known.watch(),
    caught: none,
  })
}

// Says that the current branch may fail here, and may carry on. This takes time for the edits since
// the last such point.
pub fn ForkMap.may_fail(edit self, take label: Label) { @send_failure(@new_branch(label)) }

// Says that the current branch fails here, so it's then dead.
pub fn ForkMap.must_fail(edit self, take label: Label) {
  @may_fail(label)
  @mark_dead()
}

// Ends a block's body or a handler, and enters a handler, which starts from the join of the body's
// failure points. If there were none, it's dead. If `rule` fails, the block is over.
pub fn ForkMap.next_handler<K, V, Label, E>(
  edit self,
  take label: Label,
  rule: fn(K, V, V) -> V fails E,
) fails E {
  require @can_start_handler()

  var block = @blocks.remove(@blocks.size - 1)
  @next_branch(label)
  caught = block.caught.take() else (@meet_failures(block.failures, rule) catch e {
    _ = @end_branch()
    fail e
  })

  @start_from(caught)
  block.stage = :handler
  block.caught = caught
  @blocks.push(block)
}

// Ends a block, and joins the ends of its body and its handlers as `join` does.
pub fn ForkMap.end_block<K, V, Label, E>(
  edit self,
  rule: fn(K, V, V) -> V fails E,
) -> ignorable List<K> fails E {
  require @can_end_block()

  _ = @blocks.pop()
  @join(rule)
}

// These return whether it's in order to call `next_handler` or `end_block`.

pub fn ForkMap.can_start_handler(self) -> Bool {
  @innermost_block() is some(block) and block.has_handlers
}

pub fn ForkMap.can_end_block(self) -> Bool {
  @innermost_block() is some(block) and not block.holds_failures()
}

// Returns none if there's no block, or if a fork inside it is still open.
fn ForkMap.innermost_block(self) -> read Block<K, V, Label>? {
  block = try @blocks.last()
  if block.depth == @depth() { block } else { none }
}

// Whether a part of the block that's still to come starts from the failures that are made now.
fn Block.holds_failures(self) -> Bool { @stage is :body and @has_handlers }

// Returns the position of the innermost block that holds failures.
fn ForkMap.failure_holder(self) -> Size? {
  block = try @blocks.last()
  if block.holds_failures() { @blocks.size - 1 } else { block.outer_holder }
}

fn ForkMap.send_failure(edit self, take branch: Frozen<Branch<Label>>) {
  if @is_dead { return }
  at = @failure_holder() else return
  spec end = End { label: branch.label, facts: @known.entries, touched: [] }
  edit block = @blocks[at]
  block.failures.add(branch, @known.catch_up(edit block.watch), proof_only(end))
}

fn ForkMap.meet_failures<K, V, Label, E>(
  edit self,
  failures: Points<K, V, Label>,
  rule: fn(K, V, V) -> V fails E,
) -> Meeting<K, V, Label> fails E {
  joined = failures.join(@joins.count, @known.entries, rule)
  @joins.add(proof_only(joined), failures.ends)
  Meeting { ways: failures.branches, joined }
}

// Has the current branch, which has done nothing yet, go on from where these ways meet.
fn ForkMap.start_from(edit self, meeting: Meeting<K, V, Label>) {
  @known.put_all(meeting.joined)
  if meeting.ways.is_empty() { @mark_dead() }
}
