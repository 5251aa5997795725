// Guarded blocks, for try, catch and finally.
//
// A block is a fork whose branches are its body, its handlers and then the walks of its cleanup. It
// also holds the failures and jumps that are made in it, until the part that they start is walked.
//
// A call that moves a block on takes it off the list while it does so. A failure or a jump from
// there then goes outward, and if the rule fails, there's only the fork to drop.

part of forkmap

// Where the end of a cleanup's walk goes. A jump's is the fork at that depth.
type Destination = past_block | failure | jump(Size)

// The part of a block that the map is in.
type Stage = body | handler | cleanup(Destination) | cleaned_up

// Where some ways through a block meet.
type Meeting<K: Key + Copy + Owned, V: Copy + Owned, Label: Key + Copy + Owned> {
  ways: Frozen<List<Frozen<Branch<Label>>>>,
  // What the keys that they touched come out as.
  joined: Map<K, Fact<V, Label>>,
  // The whole map as it was before the block, and as each way left it.
  start: ProofOnly<Map<K, Fact<V, Label>>>,
  ends: ProofOnly<List<End<K, V, Label>>>,
}
  claim @ends.size == @ways.size
  claim every key: K {
    @ends.is_empty() or is_join_of(status_of(@facts_for(key), key), @ends, key)
  }
  claim every key, fact in @joined {
    fact.history is :joined(_) and has_joined_blame(fact.history, @ends, key, is_pass: false)
  }

type Block<K: Key + Copy + Owned, V: Copy + Owned, Label: Key + Copy + Owned> {
  // The depth of its fork.
  depth: Size,
  has_handlers: Bool,
  has_cleanup: Bool,
  stage: Stage,
  // The position of the block that a failure goes to once it has left this one.
  outer_holder: Size?,
  // The body's failures, and from the first handler on, the handlers'.
  failures: Points<K, V, Label>,
  // The jumps that are waiting for the cleanup, by the depth that they're going to.
  jumps: Map<Size, Finished<K, V, Label>>,
  // What each handler starts from, once the body has ended.
  caught: Meeting<K, V, Label>?,
  // What each walk of the cleanup starts from, in order, and how many of them have been entered.
  walks: Map<Destination, Meeting<K, V, Label>>,
  walk_count: Size,
}
  claim @depth == @failures.watch.level + 1
  claim every target, jumps in @jumps { 1 <= target < @depth and identical(jumps.start, @start()) }
  claim if @stage is :body | :handler { (@caught is none) == (@stage is :body) }
  claim if @caught is some(meeting) { identical(meeting.start, @start()) }
  claim every destination, meeting in @walks { meeting.is_due(destination, @depth, @start()) }
  claim if @stage is :cleanup(:jump(target)) { 1 <= target < @depth }
  claim if @stage is :body | :handler { @walk_count == 0 }
  claim if @stage is :cleaned_up { @walk_count >= @walks.size }

// Starts a guarded block, and enters its body. Say which other parts it has, since that decides
// where its failures and jumps go.
pub fn ForkMap.begin_block(
  edit self,
  take label: Label,
  has_handlers: Bool = false,
  has_cleanup: Bool = false,
) {
  claim @depth() == (old self).depth() + 1 and @keeps_forks(@depth() - 1, old self)
  claim @is_at_fork() and every key: K { identical(@get(key), (old self).get(key)) }
  claim @is_dead == old @is_dead and @innermost().is_in_dead_branch == @is_dead
  claim @innermost().finished.ends.is_empty() and every key: K { not @will_join(key) }
  claim @keeps_blocks((old @blocks).size, old self) and @blocks.size == (old @blocks).size + 1
  claim @innermost_block() is some(block)
    and block.stage is :body
    and block.has_handlers == has_handlers
    and block.has_cleanup == has_cleanup
    and block.failures.ends.is_empty()
    and block.jumps.is_empty()

  claim @touches_nothing_new(old self)
  claim every target: Size { not @last_block().has_target(target) }

  @fork(label)
  @resume(Block {
    depth: @depth(),
    has_handlers,
    has_cleanup,
    stage: :body,
    outer_holder: failure_holder(@blocks),
    failures: @new_points(),
    jumps: Map(),
    caught: none,
    walks: Map(),
    walk_count: 0,
  })
}

// Says that the current branch may fail here, and may carry on. The map as it stands goes to the
// innermost block that has a handler or a cleanup still to come for it, if any. This takes time for
// the edits since that block's last point.
pub fn ForkMap.may_fail(edit self, take label: Label) {
  claim identical(@known, old @known) and identical(@forks, old @forks) and @is_dead == old @is_dead
  claim if @is_dead {
    identical(self, old self)
  } else {
    have_failure(@blocks, old @blocks, @known.entries)
  }

  claim @touches_nothing_new(old self)

  if not @is_dead { @send_failure(@new_branch(label)) }
}

// Says that the current branch fails here, so it's then dead.
pub fn ForkMap.must_fail(edit self, take label: Label) {
  claim identical(@known, old @known) and identical(@forks, old @forks) and @is_dead
  claim if old @is_dead {
    identical(self, old self)
  } else {
    have_failure(@blocks, old @blocks, @known.entries)
  }

  claim @touches_nothing_new(old self)

  @may_fail(label)
  @mark_dead()
}

// Ends a block's body or a handler, and enters a handler, which starts from the join of the body's
// failure points. If there were none, it's dead. If `rule` fails, the block is over.
pub fn ForkMap.next_handler<K, V, Label, E>(
  edit self,
  take label: Label,
  rule: fn(K, V, V) -> V fails E,
) fails E {
  require @can_start_handler()
  spec before = (old self).last_block()
  spec points = before.points()
  claim @keeps_forks((old self).depth() - 1, old self)
  claim @keeps_blocks((old @blocks).size - 1, old self)
  claim if fails { @has_dropped_block(old self) }
  claim if succeeds {
    @innermost_block() is some(block)
      and block.is_later(before)
      and block.stage is :handler
      and identical(block.points(), points)
      and identical(block.jumps, before.jumps)
      and identical(@innermost().finished.ends, (old self).finishing())
      and @is_dead == ((old self).innermost().is_in_dead_branch or points.is_empty())
  }

  // Each handler starts from the same join of the body's points, whatever the others did.
  claim if succeeds {
    @last_block().caught is some(caught) and @starts_from(caught) and identical(caught.ends, points)
  }

  claim if succeeds and before.stage is :handler { identical(@last_block(), before) }
  claim if succeeds and before.stage is :body { @last_block().failures.ends.is_empty() }
  claim if succeeds and not points.is_empty() {
    every key: K { is_join_of(@get(key), points, key) }
  }

  claim @touches_nothing_new(old self)
  claim if succeeds { @last_block().has_no_new_target(before) }

  var block = @suspend()
  @move_to(@new_branch(label))
  if block.caught is none {
    caught = @meet(block.failures, rule) catch e {
      _ = @end_branch()
      fail e
    }

    block = Block { ..block, stage: :handler, failures: @new_points(), caught }
  }

  if block.caught is some(caught) { @start_from(caught) }
  @resume(block)
}

// Ends a block's body, its last handler or a walk of its cleanup. If a walk is due, this enters it
// and returns true. There's one for each destination that a live way out of the block has.
//
//     while map.next_cleanup("finally", rule) { check(cleanup, edit map) }
//     map.end_block(rule)
//
// The first call joins the ways for all of the walks. If `rule` fails, the block is over, and none
// of those ways arrives anywhere.
pub fn ForkMap.next_cleanup<K, V, Label, E>(
  edit self,
  take label: Label,
  rule: fn(K, V, V) -> V fails E,
) -> Bool fails E {
  require @can_start_cleanup()
  spec before = (old self).last_block()
  claim if fails { @has_dropped_block(old self) }
  claim if succeeds { @innermost_block() is some(block) and block.is_later(before) }
  claim if succeeds { @blocks.size == (old @blocks).size }

  // There's a walk as long as any destination has ways that are waiting for one. It starts from the
  // join of just those, and the other destinations' go on waiting.
  claim if succeeds {
    if @last_block().stage is :cleanup(next) {
      result
        and not (old self).waiting(next).is_empty()
        and @is_dead == (old self).innermost().is_in_dead_branch
        and (every key: K { is_join_of(@get(key), (old self).waiting(next), key) })
        and every other: Destination {
          identical(@waiting(other), if other == next { [] } else { (old self).waiting(other) })
        }
    } else {
      not result
        and @last_block().stage is :cleaned_up
        and every destination: Destination { (old self).waiting(destination).is_empty() }
    }
  }

  // Nothing leaves the block here but the end of a live walk, which goes to that walk's
  // destination.
  spec outer = (old @blocks).size - 1
  spec walked = if before.stage is :cleanup(destination) and not old @is_dead {
    some(destination)
  } else {
    none
  }

  claim if succeeds {
    @has_sent(walked, @blocks[..outer], (old @blocks)[..outer], old self)
  }

  // The end of the walk that goes on past the block is all that `end_block` will join.
  claim if succeeds {
    identical(if result { @innermost().finished.ends } else { @finishing() }, match before.stage {
      :cleanup(:past_block) => (old self).finishing()
      :cleanup(_) => (old self).innermost().finished.ends
      else => []
    })
  }

  claim @touches_nothing_new(old self)
  claim if succeeds { @last_block().has_no_new_target(before) }

  var block = @suspend()
  if block.stage is :cleanup(destination) {
    @end_walk(destination)
  } else {
    block.walks = @plan_walks(block, rule) catch e {
      _ = @end_branch()
      fail e
    }
  }

  prove every destination: Destination {
    identical(block.due(destination), (old self).waiting(destination))
  }

  prove every key: K {
    if block.has_touched(key) { before.has_touched(key) or (old self).will_join(key) }
  }

  prove every count: Size {
    every key: K {
      if (old self).is_untouched_inside(count, key) {
        @is_untouched_inside(count, key) and block.is_untouched_inside(count, key)
      }
    }
  }

  is_walk_due = block.walk_count < block.walks.size
  if is_walk_due { @start_walk(edit block, label) } else { block.stage = :cleaned_up }
  @resume(block)
  is_walk_due
}

// Ends a block, once it has had the parts that `begin_block` named. What goes on past it is the
// join of its body and handlers, or what its cleanup made of that. Returns the keys that those
// touched. If nothing goes on, or `rule` fails, it's the same as for `join`.
pub fn ForkMap.end_block<K, V, Label, E>(
  edit self,
  rule: fn(K, V, V) -> V fails E,
) -> ignorable List<K> fails E {
  require @can_end_block()
  spec finishing = (old self).finishing()
  claim if fails { @has_dropped_block(old self) }
  claim @depth() == (old self).depth() - 1 and @keeps_forks(@depth(), old self)
  claim identical(@blocks, (old @blocks)[..(old @blocks).size - 1])
  claim if succeeds and not finishing.is_empty() {
    every key: K { is_join_of(@get(key), finishing, key) }
  }

  claim if succeeds {
    @is_dead == ((old self).innermost().is_in_dead_branch or finishing.is_empty())
  }

  claim @touches_nothing_new(old self)

  _ = @suspend()
  @join(rule)
}

// These three return whether it's in order to call `next_handler`, `next_cleanup` or `end_block`.

pub fn ForkMap.can_start_handler(self) -> Bool {
  @innermost_block() is some(block) and block.has_handlers and block.stage is :body | :handler
}

pub fn ForkMap.can_start_cleanup(self) -> Bool {
  @innermost_block() is some(block)
    and block.has_cleanup
    and not block.awaits_handler()
    and block.stage is not :cleaned_up
}

pub fn ForkMap.can_end_block(self) -> Bool {
  // A block can't end while any way is still waiting for its cleanup.
  claim if result and @last_block().has_cleanup {
    every destination: Destination { @waiting(destination).is_empty() }
  }

  @innermost_block() is some(block)
    and if block.has_cleanup { block.stage is :cleaned_up } else { not block.awaits_handler() }
}

// Returns none if there's no block, or if a fork inside it is still open.
fn ForkMap.innermost_block(self) -> read Block<K, V, Label>? {
  block = try @blocks.last()
  if block.depth == @depth() { block } else { none }
}

fn Block.awaits_handler(self) -> Bool { @has_handlers and @stage is :body }

fn Block.awaits_cleanup(self) -> Bool { @has_cleanup and @stage is :body | :handler }

// Whether it has a handler or a cleanup still to come for a failure that's made now.
fn Block.holds_failures(self) -> Bool { @awaits_handler() or @awaits_cleanup() }

// Returns the position of the innermost block that holds failures.
fn failure_holder<K: Key + Copy + Owned, V: Copy + Owned, Label: Key + Copy + Owned>(
  blocks: [Block<K, V, Label>],
) -> Size? {
  proved require are_nested(blocks)
  claim is_failure_holder(result, blocks, blocks.size)

  block = try blocks.last()
  if block.holds_failures() { blocks.size - 1 } else { block.outer_holder }
}

// Returns the position of the innermost block that has a cleanup still to come, if that's inside
// the fork at this depth.
fn jump_holder<K: Key + Copy + Owned, V: Copy + Owned, Label: Key + Copy + Owned>(
  blocks: [Block<K, V, Label>],
  depth: Size,
) -> Size? {
  proved require are_nested(blocks)
  claim if result is some(at) {
    holds_jump(blocks, at, depth)
  } else {
    not has_cleanup_inside(blocks, depth)
  }

  at = try blocks.find_last_where(block => block.depth <= depth or block.awaits_cleanup())
  if blocks[at].depth > depth { at } else { none }
}

// Takes the innermost block off the list, which leaves a plain fork.
fn ForkMap.suspend(edit self) -> Block<K, V, Label> {
  proved require @innermost_block() is not none
  claim identical(result, (old self).last_block()) and @has_room_for(result)
  claim identical(@blocks, (old @blocks)[..(old @blocks).size - 1])
  claim @only_marked_fork(false, old self)

  @forks[@forks.size - 1].is_block = false
  @blocks.remove(@blocks.size - 1)
}

// Makes the innermost fork this block's.
fn ForkMap.resume(edit self, take block: Block<K, V, Label>) {
  proved require @has_room_for(block)
  claim identical(@blocks, old @blocks + [old block]) and @only_marked_fork(true, old self)

  @forks[@forks.size - 1].is_block = true
  @blocks.push(block)
}

// Starts to collect failures for the innermost fork, whose branch has done nothing yet.
fn ForkMap.new_points(edit self) -> Points<K, V, Label> {
  proved require @depth() > 0 and every key: K { not @has_touched(key) }
  claim every key: K { not result.has_touched(key) }
  claim result.ends.is_empty() and result.watch.level == @depth() - 1
  claim @known.is_followed_by(result.watch) and @keeps_records(old self)
  claim identical(self, ForkMap { ..old self, known: @known })
  claim identical(@known.entries, old @known.entries)
  claim every level: Int {
    every key: K {
      @known.was_put(level, key) == (old self).known.was_put(level, key)
    }
  }

  Points.new(@known.watch())
}

fn ForkMap.send_failure(edit self, take branch: Frozen<Branch<Label>>) {
  claim @touches_nothing_new(old self)
  claim identical(self, ForkMap { ..old self, blocks: @blocks })
  claim have_failure(@blocks, old @blocks, @known.entries)

  at = failure_holder(@blocks) else return
  spec end = @end_since(@blocks[at].depth - 1, branch)
  @blocks[at].failures.add(branch, @known, proof_only(end))
}

// Has the block at this position keep a jump to the fork at this depth.
fn ForkMap.hold_jump(edit self, at: Size, depth: Size, take branch: Frozen<Branch<Label>>) {
  proved require depth >= 1 and holds_jump(@blocks, at, depth)
  claim @touches_nothing_new(old self)
  claim identical(self, ForkMap { ..old self, blocks: @blocks })
  claim have_jump(@blocks, old @blocks, depth, @known.entries)

  level = @blocks[at].depth - 1
  spec end = @end_since(level, branch)
  spec before = @blocks[at]
  @blocks[at].add_jump(depth, branch, @known.changes_since(level), proof_only(end))
  proof jump_is_covered(before, @blocks[at], depth, end, @join_log)
}

// `touched` is the part of the map that has been touched since the block began.
fn Block.add_jump(
  edit self,
  depth: Size,
  take branch: Frozen<Branch<Label>>,
  take touched: Map<K, Fact<V, Label>>,
  end: ProofOnly<End<K, V, Label>>,
) {
  proved require 1 <= depth < @depth
    and are_changes(touched, @start(), end.facts)
    and end.is_of(branch)
  proved require every key: K { end.touched.has(key) == touched.has(key) }
  proved require end.accounts_for_edits()
  claim every key: K {
    if @has_touched(key) { (old self).has_touched(key) or end.touched.has(key) }
  }

  claim @has_added_jump(old self, depth, end)

  edit jumps = @jumps.get_or_insert(depth, Finished.new(proof_only(@start())))
  jumps.add(branch, touched, end)
}

// Enters the next walk that's due.
fn ForkMap.start_walk(edit self, edit block: Block<K, V, Label>, take label: Label) {
  proved require @has_room_for(block) and block.walk_count < block.walks.size
  claim every count: Size {
    every key: K {
      if (old self).is_untouched_inside(count, key)
          and (old block).is_untouched_inside(count, key) {
        @is_untouched_inside(count, key) and block.is_untouched_inside(count, key)
      }
    }
  }

  claim block.has_no_new_target(old block)
  claim @has_room_for(block) and block.is_later(old block) and identical(@blocks, old @blocks)
  claim @depth() == (old self).depth() and @keeps_forks(@depth() - 1, old self)
  claim block.stage is :cleanup(next)
    and not (old block).due(next).is_empty()
    and (every key: K { is_join_of(@get(key), (old block).due(next), key) })
    and every other: Destination {
      identical(block.due(other), if other == next { [] } else { (old block).due(other) })
    }

  claim identical(@innermost().finished.ends, (old self).finishing())
  claim @is_dead == (old self).innermost().is_in_dead_branch

  block.stage = :cleanup(block.walks.key_at(block.walk_count))
  block.walk_count += 1
  meeting = block.walks.value_at(block.walk_count - 1)
  @move_to(@new_branch(label, Frozen.of(Carried { ways: meeting.ways.flat_map(answerable) })))
  @start_from(meeting)
}

// Sends the end of a walk where its ways were going, unless it's dead. The one that goes on past
// the block is the last, so it's left for `end_block` to join.
fn ForkMap.end_walk(edit self, destination: Destination) {
  proved require @depth() > 0
  proved require if destination is :jump(depth) { 1 <= depth < @depth() }
  claim @touches_nothing_new(old self)
  claim identical(@known, old @known) and identical(@join_log, old @join_log)
  claim identical(@innermost(), (old self).innermost()) and have_same_stages(@blocks, old @blocks)
  claim @has_sent(if old @is_dead { none } else { destination }, @blocks, old @blocks, old self)
  claim @is_dead == (old @is_dead or destination is not :past_block)

  if @is_dead { return }
  walk = @forks[@forks.size - 1].current
  match destination {
    :past_block => {}
    :jump(depth) => @send_jump(depth, walk)
    :failure => {
      @send_failure(walk)
      @mark_dead()
    }
  }
}

// Ends the body or the last handler, and returns a meeting for each destination that has any ways.
// Going on past the block comes last. The block's fork is left with no finishing branch.
fn ForkMap.plan_walks<K, V, Label, E>(
  edit self,
  block: Block<K, V, Label>,
  rule: fn(K, V, V) -> V fails E,
) -> Map<Destination, Meeting<K, V, Label>> fails E {
  proved require @has_room_for(block)
  claim if succeeds {
    every destination, meeting in result { block.accounts_for(destination, meeting, old self) }
  }

  claim @touches_nothing_new(old self)
  claim @only_ended_parts(old self) and @keeps_records(old self)
  claim if succeeds {
    every destination, meeting in result {
      meeting.is_due(destination, block.depth, block.start()) and @join_log.covers(meeting.joined)
    }
  }

  claim if succeeds {
    every destination: Destination {
      identical(ends_for(result, destination), block.held(destination, (old self).finishing()))
    }
  }

  going_on = @take_finished()
  spec ready = self
  var walks = Map<Destination, Meeting<K, V, Label>>()
  for depth, jumps in block.jumps {
    invariant identical(self, ForkMap { ..ready, join_log: @join_log })
      and @join_log.extends(ready.join_log)
    invariant every destination, meeting in walks {
      meeting.is_due(destination, block.depth, block.start()) and @join_log.covers(meeting.joined)
    }

    invariant every destination, meeting in walks {
      block.accounts_for(destination, meeting, old self)
    }

    invariant every destination: Destination {
      if destination is :jump(target) and not _rest.has(target) {
        identical(ends_for(walks, destination), block.jumps_to(target))
      } else {
        not walks.has(destination)
      }
    }

    add_walk(edit walks, :jump(depth), @meet(jumps, rule))
  }

  add_walk(edit walks, :failure, @meet(block.failures, rule))
  add_walk(edit walks, :past_block, @meet(going_on, rule))
  walks
}

fn add_walk<K: Key + Copy + Owned, V: Copy + Owned, Label: Key + Copy + Owned>(
  edit walks: Map<Destination, Meeting<K, V, Label>>,
  destination: Destination,
  take meeting: Meeting<K, V, Label>,
) {
  if not meeting.ways.is_empty() { walks[destination] = meeting }
}

// Ends the current branch, and takes all of the finishing ones from its fork. The map is then dead.
fn ForkMap.take_finished(edit self) -> Finished<K, V, Label> {
  proved require @depth() > 0
  claim @touches_nothing_new(old self)
  claim @only_ended_parts(old self)
    and @keeps_records(old self)
    and @is_ready_to_meet(result.start, result.ends)
  claim identical(result.ends, (old self).finishing())
  claim every key: K { result.has_touched(key) == (old self).will_join(key) }

  @move_to(@forks[@forks.size - 1].current)
  @mark_dead()
  edit finished = @forks[@forks.size - 1].finished
  replace(edit finished, Finished.new(finished.start))
}

// Joins these ways, and keeps what came of it. It's called with the map as it was before the block.
fn ForkMap.meet<K, V, Label, W: Ways<K, V, Label>, E>(
  edit self,
  ways: W,
  rule: fn(K, V, V) -> V fails E,
) -> Meeting<K, V, Label> fails E {
  proved require @is_ready_to_meet(ways.at_start(), ways.at_ends())
  claim if succeeds {
    every key: K {
      result.joined.has(key) == (ways.key_position(key) is not none)
    }
  }

  claim identical(self, ForkMap { ..old self, join_log: @join_log })
    and @join_log.extends(old @join_log)
  claim if succeeds { @has_made(result, ways.at_ends()) }

  joined = ways.join(@join_log, @known.entries, rule, is_pass: false)
  @record_join(joined, proof_only(ways.at_ends()))
  Meeting {
    ways: ways.list(),
    joined,
    start: proof_only(@known.saved[@depth() - 1]),
    ends: proof_only(ways.at_ends()),
  }
}

// Has the current branch, which has done nothing yet, go on from where these ways meet.
fn ForkMap.start_from(edit self, meeting: Meeting<K, V, Label>) {
  proved require @is_ready_to_meet(meeting.start, []) and @join_log.covers(meeting.joined)
  claim every level in 0..@depth() {
    every key: K {
      @known.was_put(level, key)
        == ((old self).known.was_put(level, key)
          or (level == @depth() - 1 and meeting.joined.has(key)))
    }
  }

  claim @starts_from(meeting) and @is_dead == (old @is_dead or meeting.ends.is_empty())
  claim identical(@forks, old @forks) and identical(@blocks, old @blocks)
  claim @keeps_records(old self)

  @known.put_all(meeting.joined)
  if meeting.ways.is_empty() { @mark_dead() }
}
