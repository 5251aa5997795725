// Collects a block's failure points, and joins them.
//
// A point counts as a finishing branch, but filing it as one would copy every key that the block
// has touched so far. So each point only files what has changed since the one before it.

part of finished

// What the points have seen of one key.
type Trail<V: Owned, Label: Key + Copy + Owned> {
  // Each edit that they saw, at the position of the first in a row that did.
  outcomes: List<Outcome<V, Label>> = [],
  // The key is touched at the points in these spans, and at all of those from `open_since` on.
  closed: List<Span> = [],
  open_since: Size? = none,
}

pub type Points<K: Key + Copy + Owned, V: Copy + Owned, Label: Key + Copy + Owned> {
  pub readonly branches: List<Frozen<Branch<Label>>>,
  trails: Map<K, Trail<V, Label>>,
  // The whole map as it was before the block, and at each point.
  pub readonly start: ProofOnly<Map<K, Fact<V, Label>>>,
  pub readonly ends: ProofOnly<List<End<K, V, Label>>>,
}

pub fn Points.new(start: ProofOnly<Map<K, Fact<V, Label>>>) -> Points<K, V, Label> {
  Points { branches: [], trails: Map(), start, ends: proof_only([]) }
}

// `changes` has the keys that differ from the last point's, with none for one that's no longer
// touched, since the branch that touched it has ended.
internal fn Points.add(
  edit self,
  take branch: Frozen<Branch<Label>>,
  take changes: Map<K, Fact<V, Label>?>,
  end: ProofOnly<End<K, V, Label>>,
) {
  for (key, change) in take changes.into_list() {
    @trails.get_or_insert(key, Trail {}).add(@branches.size, change)
  }

  @branches.push(branch)
  @ends = proof_only(@ends + [end])
}

fn Trail.add(edit self, position: Size, take change: Fact<V, Label>?) {
  if take change is some(fact) {
    @outcomes.push(Outcome { position, fact })
    if @open_since is none { @open_since = position }
  } else if @open_since.take() is some(start) {
    @closed.push(Span { start, end: position })
  }
}

// Returns what the touched keys come out as. `at_start` is the map as it was before the block, and
// `number` is the join's.
internal fn Points.join<K, V, Label, E>(
  self,
  number: Size,
  at_start: Map<K, Fact<V, Label>>,
  rule: fn(K, V, V) -> V fails E,
) -> Map<K, Fact<V, Label>> fails E {
  branches = Frozen.of(@branches)
  var joined = Map<K, Fact<V, Label>>()
  for key, trail in @trails {
    joined[key] = trail.join(number, key, fact_of(at_start, key), branches, rule)
  }

  joined
}

fn Trail.join<V: Copy + Owned, Label, K, E>(
  self,
  number: Size,
  key: K,
  at_start: Fact<V, Label>,
  branches: Frozen<List<Frozen<Branch<Label>>>>,
  rule: fn(K, V, V) -> V fails E,
) -> Fact<V, Label> fails E {
  inherited = if @open_since == 0 { none } else { some(at_start) }
  var excused = copy @closed
  if @open_since is some(start) { excused.push(Span { start, end: branches.size }) }

  Fact {
    status: join_statuses(key, inherited?.status, @outcomes, rule),
    history: join_histories(number, false, branches, inherited, @outcomes, excused),
  }
}
