// The claims in loops.stet are written in terms of these definitions, which are never compiled.

part of forkmap

// How a branch of the innermost fork that does nothing would leave the map.
spec fn ForkMap.skipping(self, label: Label) -> End<K, V, Label> {
  require @depth() > 0

  End { label, facts: @innermost().finished.start, touched: [] }
}

// Whether a live branch has made a copy of the key since the innermost fork was made.
pub spec fn ForkMap.has_copied(self, key: K) -> Bool {
  @depth() > 0 and @copies.has_source(key, @innermost().first_step)
}

// Whether a live branch has copied another key to it since the innermost fork was made.
spec fn ForkMap.has_copied_to(self, key: K) -> Bool {
  @depth() > 0 and @copies.has_target(key, @innermost().first_step)
}

// Whether no key has been copied since `before`.
pub spec fn ForkMap.copies_nothing_new(self, before: ForkMap<K, V, Label>) -> Bool {
  identical(@copies, before.copies)
}

// Whether this is the blame that ending the innermost fork as a pass should give a touched key,
// which comes out with this status.
spec fn ForkMap.is_blame_after_pass(
  self,
  history: History<Label>,
  status: Status<V>,
  key: K,
  skipped: Label,
) -> Bool {
  require @depth() > 0

  skip = @skipping(skipped)
  if @has_copied_to(key) and status is :possibly_set(_) and was_set_before(skip, key) {
    has_blame_without_skip(history, @finishing() + [skip], key, @innermost().current)
  } else {
    has_joined_blame(history, @finishing() + [skip], key, is_pass: true)
  }
}

// Whether a key's history is the one from `before`, but with this pass's skip hidden if the key is
// only possibly set, and was definitely set before the loop.
spec fn Fork.hides_skip(
  self,
  history: History<Label>,
  before: History<Label>,
  status: Status<V>,
  skipped: Label,
) -> Bool {
  opaque
  if status is :possibly_set(_) and before.spares(skipped) {
    history.is_hiding(before, skipped, @current) or any at, body in @finished.branches {
      not @finished.ends[at].touched.is_empty() and history.is_hiding(before, skipped, body)
    }
  } else {
    identical(history, before)
  }
}

// Whether this is the fork's last branch, or one that finished and had touched a key.
spec fn Fork.has_body(self, branch: Frozen<Branch<Label>>) -> Bool {
  identical(branch, @current) or any at, other in @finished.branches {
    not @finished.ends[at].touched.is_empty() and identical(other, branch)
  }
}

// Whether all that has been touched since `before` is keys of these branches, by the current one.
spec fn ForkMap.only_touched_among(
  self,
  finished: Finished<K, V, Label>,
  before: ForkMap<K, V, Label>,
) -> Bool {
  every level in 0..@depth() {
    every key: K {
      if before.known.was_put(level, key) {
        @known.was_put(level, key)
      } else {
        not @known.was_put(level, key) or (level == @depth() - 1 and finished.has_touched(key))
      }
    }
  }
}

proof fn blame_loses_skip<K: Key + Copy + Owned, V: Copy + Owned, Label: Key + Copy + Owned>(
  fork: Fork<K, V, Label>,
  history: History<Label>,
  before: History<Label>,
  status: Status<V>,
  skip: End<K, V, Label>,
  key: K,
) {
  spec ends = fork.finished.ends

  require identical(ends.last(), some(skip)) and has_joined_blame(before, ends, key, is_pass: true)
  require fork.hides_skip(history, before, status, skip.label)

  claim if status is :possibly_set(_) and was_set_before(skip, key) {
    has_blame_without_skip(history, ends, key, fork.current)
  } else {
    identical(history, before)
  }

  // The code goes by what the join recorded, and the claim by the map before the pass.
  prove before.spares(skip.label) == was_set_before(skip, key)
}
