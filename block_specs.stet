// The claims in blocks.stet are written in terms of these definitions, which are never compiled.

part of forkmap

// The whole map as it was before the block.
spec fn Block.start(self) -> Map<K, Fact<V, Label>> { @failures.watch.start }

// The whole map at each of the body's failure points, for a block that has handlers.
spec fn Block.points(self) -> [End<K, V, Label>] {
  if @caught is some(meeting) { meeting.ends } else { @failures.ends }
}

// The whole map at each jump to this depth that the block holds.
spec fn Block.jumps_to(self, depth: Size) -> [End<K, V, Label>] {
  if @jumps.get(depth) is some(jumps) { jumps.ends } else { [] }
}

// The ways to a destination as the cleanup begins. `going_on` has the ends of the body and
// handlers.
spec fn Block.held(
  self,
  destination: Destination,
  going_on: [End<K, V, Label>],
) -> [End<K, V, Label>] {
  match destination {
    :past_block => going_on
    :failure => @failures.ends
    :jump(depth) => @jumps_to(depth)
  }
}

spec fn ends_for<K: Key + Copy + Owned, V: Copy + Owned, Label: Key + Copy + Owned>(
  walks: Map<Destination, Meeting<K, V, Label>>,
  destination: Destination,
) -> [End<K, V, Label>] {
  if walks.get(destination) is some(meeting) { meeting.ends } else { [] }
}

spec fn ForkMap.last_block(self) -> Block<K, V, Label> {
  require not @blocks.is_empty()

  @blocks[@blocks.size - 1]
}

// The ways out of the innermost block to this destination that haven't had their walk.
spec fn ForkMap.waiting(self, destination: Destination) -> [End<K, V, Label>] {
  block = @blocks.last() else return []
  if block.stage is :body | :handler {
    block.held(destination, @finishing())
  } else {
    block.due(destination)
  }
}

// The ways that a walk which hasn't been entered yet is for.
spec fn Block.due(self, destination: Destination) -> [End<K, V, Label>] {
  if is_among_first(@walks, @walk_count, destination) { [] } else { ends_for(@walks, destination) }
}

// Whether a way that the block holds, or has joined, touched the key.
spec fn Block.has_touched(self, key: K) -> Bool {
  @failures.has_touched(key)
    or (any _, jumps in @jumps { jumps.has_touched(key) })
    or (@caught is some(meeting) and meeting.joined.has(key))
    or any _, meeting in @walks { meeting.joined.has(key) }
}

spec fn Block.is_untouched_inside(self, count: Int, key: K) -> Bool {
  @depth <= count or not @has_touched(key)
}

// Whether the block has any jump to this depth, either waiting or being walked.
spec fn Block.has_target(self, depth: Size) -> Bool {
  @jumps.has(depth) or @walks.has(:jump(depth)) or @stage == :cleanup(:jump(depth))
}

spec fn Block.has_no_new_target(self, before: Block<K, V, Label>) -> Bool {
  every depth: Size { before.has_target(depth) or not @has_target(depth) }
}

// Whether a walk brings in no key and no destination but those of the block's ways.
spec fn Block.accounts_for(
  self,
  destination: Destination,
  meeting: Meeting<K, V, Label>,
  map: ForkMap<K, V, Label>,
) -> Bool {
  (if destination is :jump(depth) { @jumps.has(depth) } else { true }) and every key: K {
    if meeting.joined.has(key) { @has_touched(key) or map.will_join(key) }
  }
}

// Whether no block inside the outermost `count` forks has a jump to any of those.
pub spec fn ForkMap.jumps_stay_inside(self, count: Int) -> Bool {
  every block in @blocks {
    every target: Size {
      if block.depth > count and block.has_target(target) { target > count }
    }
  }
}

// Whether nothing has reached a fork around the innermost block, unless a jump was on its way
// there.
pub spec fn ForkMap.stays_inside(self, before: ForkMap<K, V, Label>) -> Bool {
  every count in 0..before.depth() {
    if before.jumps_stay_inside(count) { @keeps_forks(count, before) and @jumps_stay_inside(count) }
  }
}

// Whether any live way through the innermost block has touched the key.
pub spec fn ForkMap.block_will_join(self, key: K) -> Bool {
  @will_join(key) or (@blocks.last() is some(block) and block.has_touched(key))
}

// Whether this is the same block as `before`, whichever part it has got to.
spec fn Block.is_later(self, before: Block<K, V, Label>) -> Bool {
  @depth == before.depth
    and @has_handlers == before.has_handlers
    and @has_cleanup == before.has_cleanup
}

// The map that has the key as the meeting leaves it.
spec fn Meeting.facts_for(self, key: K) -> Map<K, Fact<V, Label>> {
  if @joined.has(key) { @joined } else { @start }
}

// Whether a block at this depth, which started from this map, may walk its cleanup for the meeting.
spec fn Meeting.is_due(
  self,
  destination: Destination,
  depth: Int,
  start: Map<K, Fact<V, Label>>,
) -> Bool {
  not @ends.is_empty()
    and identical(@start, start)
    and if destination is :jump(target) { 1 <= target < depth } else { true }
}

// Whether every key is as the meeting leaves it, with its value and its blame.
spec fn ForkMap.starts_from(self, meeting: Meeting<K, V, Label>) -> Bool {
  every key: K {
    identical(@known.entries.get(key), meeting.facts_for(key).get(key))
  }
}

// Whether the map is as it was before the innermost fork, which these ways started from.
spec fn ForkMap.is_ready_to_meet(
  self,
  start: Map<K, Fact<V, Label>>,
  ends: [End<K, V, Label>],
) -> Bool {
  @depth() > 0
    and (every key: K {
      identical(@known.entries.get(key), start.get(key)) and not @has_touched(key)
    })
    and every end in ends { @join_log.covers(end.facts) }
}

spec fn ForkMap.has_made(self, meeting: Meeting<K, V, Label>, ends: [End<K, V, Label>]) -> Bool {
  @depth() > 0
    and identical(meeting.start, @known.saved[@depth() - 1])
    and identical(meeting.ends, ends)
    and @join_log.covers(meeting.joined)
}

// Whether `holder` is the position of the last of the first `count` blocks that holds failures.
spec fn is_failure_holder<K: Key + Copy + Owned, V: Copy + Owned, Label: Key + Copy + Owned>(
  holder: Size?,
  blocks: [Block<K, V, Label>],
  count: Int,
) -> Bool {
  count <= blocks.size
    and (if holder is some(at) { at < count and blocks[at].holds_failures() } else { true })
    and every inner in 0..count {
      not blocks[inner].holds_failures() or (holder is some(at) and inner <= at)
    }
}

// Whether each block is inside the one before, and knows where a failure goes from it.
spec fn are_nested<K: Key + Copy + Owned, V: Copy + Owned, Label: Key + Copy + Owned>(
  blocks: [Block<K, V, Label>],
) -> Bool {
  opaque
  (every inner in 0..blocks.size {
    every outer in 0..inner { blocks[outer].depth < blocks[inner].depth }
  }) and every at, block in blocks { is_failure_holder(block.outer_holder, blocks, at) }
}

// Whether the blocks are in the same parts as they were, whatever they've been sent since.
spec fn have_same_stages<K: Key + Copy + Owned, V: Copy + Owned, Label: Key + Copy + Owned>(
  blocks: [Block<K, V, Label>],
  before: [Block<K, V, Label>],
) -> Bool {
  blocks.size == before.size and every at, block in blocks {
    block.is_later(before[at])
      and block.stage == before[at].stage
      and block.outer_holder == before[at].outer_holder
      and identical(block.caught, before[at].caught)
      and identical(block.walks, before[at].walks)
      and block.walk_count == before[at].walk_count
  }
}

// Whether `ends` is `before` with one more, which left the map like this.
spec fn has_one_more<K: Key + Owned, V: Owned, Label: Key + Copy + Owned>(
  ends: [End<K, V, Label>],
  before: [End<K, V, Label>],
  facts: Map<K, Fact<V, Label>>,
) -> Bool {
  ends.last() is some(end) and identical(ends, before + [end]) and identical(end.facts, facts)
}

// Whether the innermost block that holds failures has one more with these facts, and nothing else
// has changed.
spec fn have_failure<K: Key + Copy + Owned, V: Copy + Owned, Label: Key + Copy + Owned>(
  blocks: [Block<K, V, Label>],
  before: [Block<K, V, Label>],
  facts: Map<K, Fact<V, Label>>,
) -> Bool {
  have_same_stages(blocks, before) and every at, block in blocks {
    if block.holds_failures()
        and every inner in at + 1..before.size { not before[inner].holds_failures() } {
      has_one_more(block.failures.ends, before[at].failures.ends, facts)
        and identical(block.jumps, before[at].jumps)
    } else {
      identical(block, before[at])
    }
  }
}

// Whether a block inside the fork at this depth has a cleanup still to come.
spec fn has_cleanup_inside<K: Key + Copy + Owned, V: Copy + Owned, Label: Key + Copy + Owned>(
  blocks: [Block<K, V, Label>],
  depth: Int,
) -> Bool {
  any block in blocks { block.depth > depth and block.awaits_cleanup() }
}

// Whether the block at this position is the innermost of those.
spec fn holds_jump<K: Key + Copy + Owned, V: Copy + Owned, Label: Key + Copy + Owned>(
  blocks: [Block<K, V, Label>],
  at: Int,
  depth: Int,
) -> Bool {
  0 <= at < blocks.size
    and blocks[at].depth > depth
    and blocks[at].awaits_cleanup()
    and every inner in at + 1..blocks.size { not blocks[inner].awaits_cleanup() }
}

// Whether the block that holds a jump to this depth, if any, has one more with these facts, and
// nothing else has changed.
spec fn have_jump<K: Key + Copy + Owned, V: Copy + Owned, Label: Key + Copy + Owned>(
  blocks: [Block<K, V, Label>],
  before: [Block<K, V, Label>],
  depth: Size,
  facts: Map<K, Fact<V, Label>>,
) -> Bool {
  have_same_stages(blocks, before) and every at, block in blocks {
    if holds_jump(before, at, depth) {
      has_one_more(block.jumps_to(depth), before[at].jumps_to(depth), facts)
        and identical(block.failures, before[at].failures)
        and every other: Size {
          other == depth or identical(block.jumps.get(other), before[at].jumps.get(other))
        }
    } else {
      identical(block, before[at])
    }
  }
}

// Whether all that has changed outside the innermost fork is that the map, as `before` had it, has
// been sent to this destination, if any. The lists have the blocks around that fork, now and then.
spec fn ForkMap.has_sent(
  self,
  destination: Destination?,
  blocks: [Block<K, V, Label>],
  blocks_before: [Block<K, V, Label>],
  before: ForkMap<K, V, Label>,
) -> Bool {
  facts = before.known.entries
  @depth() == before.depth()
    and (match destination {
      some(:failure) => have_failure(blocks, blocks_before, facts)
      some(:jump(depth)) => have_jump(blocks, blocks_before, depth, facts)
      else => identical(blocks, blocks_before)
    })
    and every level in 0..@depth() - 1 {
      if destination is some(:jump(depth))
          and depth == level + 1
          and not has_cleanup_inside(blocks_before, depth) {
        has_one_more(@forks[level].finished.ends, before.forks[level].finished.ends, facts)
      } else {
        identical(@forks[level], before.forks[level])
      }
    }
}

// Whether the outermost `count` blocks are as they were.
spec fn ForkMap.keeps_blocks(self, count: Int, before: ForkMap<K, V, Label>) -> Bool {
  0 <= count <= min(@blocks.size, before.blocks.size)
    and every at in 0..count { identical(@blocks[at], before.blocks[at]) }
}

// Whether the innermost block is over, and all else is as it was before that, apart from what had
// already left it.
spec fn ForkMap.has_dropped_block(self, before: ForkMap<K, V, Label>) -> Bool {
  before.depth() > 0
    and @depth() == before.depth() - 1
    and @keeps_forks(@depth(), before)
    and @blocks.size == before.blocks.size - 1
    and @keeps_blocks(@blocks.size, before)
    and @is_dead == before.innermost().is_in_dead_branch
    and every key: K {
      identical(@get(key), before.at_fork(key))
        and identical(@history(key), before.history_at_fork(key))
    }
}

// Whether the only difference from `before` is that the innermost fork has lost its branches.
spec fn ForkMap.only_ended_parts(self, before: ForkMap<K, V, Label>) -> Bool {
  @depth() > 0
    and @depth() == before.depth()
    and @keeps_forks(@depth() - 1, before)
    and identical(@blocks, before.blocks)
    and @is_dead
    and @innermost().is_in_dead_branch == before.innermost().is_in_dead_branch
    and identical(@innermost().finished.start, before.innermost().finished.start)
    and @innermost().finished.ends.is_empty()
}

// Whether the only difference from `before`, apart from the blocks, is the innermost fork's mark.
spec fn ForkMap.only_marked_fork(self, is_block: Bool, before: ForkMap<K, V, Label>) -> Bool {
  @depth() > 0
    and identical(@known, before.known)
    and identical(@join_log, before.join_log)
    and @is_dead == before.is_dead
    and @depth() == before.depth()
    and @keeps_forks(@depth() - 1, before)
    and identical(@innermost(), Fork { ..before.innermost(), is_block })
}

// Whether the block could be the innermost one.
spec fn ForkMap.has_room_for(self, block: Block<K, V, Label>) -> Bool {
  block.depth == @depth()
    and (every outer in @blocks { outer.depth < @depth() })
    and is_failure_holder(block.outer_holder, @blocks, @blocks.size)
    and @known.is_followed_by(block.failures.watch)
    and block.is_covered_by(@join_log)
}

// Whether a block that's off the list can still rely on the logs of edits and of joins.
spec fn ForkMap.keeps_records(self, before: ForkMap<K, V, Label>) -> Bool {
  @known.keeps_watches(before.known) and @join_log.extends(before.join_log)
}

spec fn Block.is_covered_by(self, join_log: JoinLog<K, V, Label>) -> Bool {
  opaque
  (every end in @failures.ends { join_log.covers(end.facts) })
    and (every _, jumps in @jumps {
      every end in jumps.ends { join_log.covers(end.facts) }
    })
    and (if @caught is some(meeting) { join_log.covers(meeting.joined) } else { true })
    and every _, meeting in @walks { join_log.covers(meeting.joined) }
}

// Whether the only difference from `before` is this jump.
spec fn Block.has_added_jump(
  self,
  before: Block<K, V, Label>,
  depth: Size,
  end: End<K, V, Label>,
) -> Bool {
  identical(self, Block { ..before, jumps: @jumps })
    and identical(@jumps_to(depth), before.jumps_to(depth) + [end])
    and every other: Size {
      other == depth or identical(@jumps.get(other), before.jumps.get(other))
    }
}

proof fn jump_is_covered<K: Key + Copy + Owned, V: Copy + Owned, Label: Key + Copy + Owned>(
  before: Block<K, V, Label>,
  block: Block<K, V, Label>,
  depth: Size,
  end: End<K, V, Label>,
  join_log: JoinLog<K, V, Label>,
) {
  require before.is_covered_by(join_log)
    and join_log.covers(end.facts)
    and block.has_added_jump(before, depth, end)
  claim block.is_covered_by(join_log)

  prove every earlier in before.jumps_to(depth) { join_log.covers(earlier.facts) }
}
