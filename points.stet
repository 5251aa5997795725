// Collects a block's failure points. ways.stet joins them.
//
// A point counts as a finishing branch, but filing it as one would copy every key that the block
// has touched so far. So each point only files what has changed since the one before it.

part of finished

// What the points have seen of one key.
type Trail<V: Owned, Label: Key + Copy + Owned> {
  // Each fact that they saw, at the position of the first in a row that did.
  outcomes: List<Outcome<V, Label>> = [],
  // The key is touched at the points in these spans, and at all of those from `open_since` on.
  closed: List<Span> = [],
  open_since: Size? = none,
}

pub type Points<K: Key + Copy + Owned, V: Copy + Owned, Label: Key + Copy + Owned> {
  pub readonly branches: List<Frozen<Branch<Label>>>,
  trails: Map<K, Trail<V, Label>>,
  // It's on the block's checkpoint, and catches up at each point.
  pub readonly watch: Watch<K, Fact<V, Label>>,
  // The whole map as it was at each point.
  pub readonly ends: ProofOnly<List<End<K, V, Label>>>,
}
  claim @ends.size == @branches.size
  claim every at, branch in @branches { @ends[at].is_of(branch) }
  claim every _, trail in @trails { not trail.outcomes.is_empty() }
  claim every key: K { trail_of(@trails, key).tells(@ends, key) }
  claim every end in @ends { end.accounts_for_edits() }
  claim every end in @ends {
    every key: K {
      end.touched.has(key) or identical(end.facts.get(key), @watch.start.get(key))
    }
  }
  claim every key: K {
    if @ends.last() is some(last) {
      last.touched.has(key) == @watch.saw_put(key)
        and identical(last.facts.get(key), @watch.seen.get(key))
    } else {
      not @watch.saw_put(key)
    }
  }

internal fn Points.new(take watch: Watch<K, Fact<V, Label>>) -> Points<K, V, Label> {
  proved require every key: K { not watch.saw_put(key) }
  claim every key: K { not result.has_touched(key) }
  claim result.ends.is_empty() and identical(result.watch, old watch)

  Points { branches: [], trails: Map(), watch, ends: proof_only([]) }
}

// Adds a point at which the map is as `known` has it. `end` says the same, for the proofs.
internal fn Points.add(
  edit self,
  take branch: Frozen<Branch<Label>>,
  known: UndoMap<K, Fact<V, Label>>,
  end: ProofOnly<End<K, V, Label>>,
) {
  proved require known.is_followed_by(@watch)
  proved require end.is_of(branch) and identical(end.facts, known.entries)
  proved require every key: K {
    end.touched.has(key) == known.was_put_since(@watch.level, key)
  }

  proved require end.accounts_for_edits()
  claim every key: K {
    if @has_touched(key) { (old self).has_touched(key) or end.touched.has(key) }
  }

  claim identical(@ends, old @ends + [end]) and known.is_followed_by(@watch)
  claim @watch.level == (old @watch).level and identical(@watch.start, (old @watch).start)

  spec before = @trails
  changes = known.catch_up(edit @watch)
  spec all_changes = changes
  add_changes(edit @trails, @branches.size, changes)
  prove every key: K { trail_of(@trails, key).tells(@ends + [end], key) } by {
    trail_goes_on(
      trail_of(before, key),
      trail_of(@trails, key),
      all_changes.get(key),
      @ends,
      end,
      key,
    )
  }

  @branches.push(branch)
  @ends = proof_only(@ends + [end])
}

// A change is none if the key is no longer touched, since the branch that touched it has ended.
fn add_changes<K: Key + Copy + Owned, V: Owned, Label: Key + Copy + Owned>(
  edit trails: Map<K, Trail<V, Label>>,
  position: Size,
  take changes: Map<K, Fact<V, Label>?>,
) {
  claim every key: K {
    trail_of(trails, key).is_after(trail_of(old trails, key), position, (old changes).get(key))
      and trails.has(key) == ((old trails).has(key) or (old changes).get(key) is some(some(_)))
  }

  for at, (key, change) in take changes.into_list() {
    invariant every other: K {
      if is_among_first(old changes, at, other) {
        trail_of(trails, other)
            .is_after(trail_of(old trails, other), position, (old changes).get(other))
          and trails.has(other)
            == ((old trails).has(other) or (old changes).get(other) is some(some(_)))
      } else {
        identical(trails.get(other), (old trails).get(other))
      }
    }

    if take change is some(fact) {
      edit trail = trails.get_or_insert(key, Trail {})
      trail.outcomes.push(Outcome { position, fact })
      if trail.open_since is none { trail.open_since = position }
    } else if edit trails.get(key) is some(trail) and trail.open_since is some(start) {
      trail.closed.push(Span { start, end: position })
      trail.open_since = none
    }
  }
}

pub Points<K, V, Label> is Ways<K, V, Label> {
  fn list(self) -> Frozen<List<Frozen<Branch<Label>>>> { Frozen.of(@branches) }
  fn key_count(self) -> Size { @trails.size }
  fn key_at(self, at: Size) -> read K { @trails.key_at(at) }

  // Points differ from branches in that one outcome stands for several of them, and that those in a
  // row offer an edit only once.
  inline fn tally(self, at: Size, before: Fact<V, Label>) -> Tally<V, Label> {
    spec key = @trails.key_at(at)
    claim result.tells(@ends, key, is_pass: false)

    trail = @trails.value_at(at)
    proof trail_has_every_edit(trail, @ends, key)
    inherited: read Fact<V, Label>? = if trail.open_since == 0 { none } else { before }
    var excused = copy trail.closed
    if trail.open_since is some(start) { excused.push(Span { start, end: @branches.size }) }
    Tally {
      inherited,
      outcomes: trail.outcomes,
      distinct_edits: trail.distinct_edits(inherited),
      excused,
    }
  }

  spec fn at_start(self) -> Map<K, Fact<V, Label>> { @watch.start }
  spec fn at_ends(self) -> [End<K, V, Label>] { @ends }
  spec fn key_position(self, key: K) -> Int? { @trails.position(key) }
  spec fn offers_every_value(self) -> Bool { false }
}

// Returns one outcome for each row of points that saw the same edit. It leaves out a row in which
// any point left the key alone, since `inherited` offers that value.
fn Trail.distinct_edits<V: Copy + Owned, Label>(
  self,
  inherited: read Fact<V, Label>?,
) -> List<Outcome<V, Label>> {
  claim has_any_value(inherited?.status, result) == has_any_value(inherited?.status, @outcomes)

  var edits = List<Outcome<V, Label>>()
  for at, outcome in @outcomes {
    if @repeats_edit(at) { continue }
    is_inherited = inherited?.origin == outcome.fact.origin and @is_row_beside_gap(at)
    if not is_inherited { edits.push(outcome) }
  }

  edits
}

// Whether the outcome at this position has the edit that the point before it saw, as it does if
// only a join lay between them.
fn Trail.repeats_edit(self, at: Size) -> Bool {
  0 < at < @outcomes.size
    and @outcomes[at].fact.origin == @outcomes[at - 1].fact.origin
    and not @has_gap_before(at)
}

// Whether there's a gap at either end of the outcomes that have this one's edit in a row.
fn Trail.is_row_beside_gap(self, start: Size) -> Bool {
  proved require start < @outcomes.size

  var end: Size = start + 1
  while @repeats_edit(end) {
    decreases @outcomes.size - end

    end += 1
  }

  @has_gap_before(start) or @has_gap_before(end)
}

// A gap is some points that left the key alone. For a position past the last outcome, this returns
// whether the points end with one.
fn Trail.has_gap_before(self, at: Size) -> Bool {
  point = @outcomes.get(at)?.position else return @open_since is none
  next_span = @closed.get(@closed.partition_point(span => span.start < point))
  point > 0 and (@open_since == point or next_span?.start == point)
}

// Whether the key was touched at any of the points.
pub spec fn Points.has_touched(self, key: K) -> Bool { @trails.has(key) }
