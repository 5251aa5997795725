// Numbers a map's joins. `blame` relies on that to read each of a key's joins only once, so this
// also shows that no two of them have the same number.

import ./ends { End, is_made_from }
import ./finished { Fact, history_of }
import ./history { History, stays_listed }

pub type JoinLog<K: Key + Copy + Owned, V: Copy + Owned, Label: Key + Copy + Owned> {
  pub readonly count: Size,
  // What the touched keys came out as, in each join.
  results: ProofOnly<List<Map<K, Fact<V, Label>>>>,
}
  claim @results.size == @count

pub fn JoinLog.new() -> JoinLog<K, V, Label> { JoinLog { count: 0, results: proof_only([]) } }

// Records what came of joining these branches, under the number `count`.
internal fn JoinLog.add(
  edit self,
  joined: ProofOnly<Map<K, Fact<V, Label>>>,
  ends: ProofOnly<List<End<K, V, Label>>>,
) {
  proved require every end in ends { @covers(end.facts) }
  proved require every key, fact in joined { is_made_from(fact.history, @count, ends, key) }
  claim @covers(joined)
  claim every facts: Map<K, Fact<V, Label>> {
    if (old self).covers(facts) { @covers(facts) }
  }

  @count = count_up(@count)
  @results = proof_only(@results + [joined])

  prove every facts: Map<K, Fact<V, Label>> {
    if (old self).covers(facts) { @covers(facts) }
  } by {
    prove every key: K { history_of(facts, key).is_listed(@histories(key)) } by {
      stays_listed(history_of(facts, key), (old self).histories(key), history_of(joined, key))
    }
  }
}

// This overflows at 2^56, which would take years of nothing but forks. It's a function of its own
// so that a claim about panics can leave out just that.
pub fn count_up(count: Size) -> Size { count + 1 }

// The key's history as each join left it.
pub spec fn JoinLog.histories(self, key: K) -> [History<Label>] {
  @results.map(joined => history_of(joined, key))
}

// Whether every join that these facts have been through is in the log.
pub spec fn JoinLog.covers(self, facts: Map<K, Fact<V, Label>>) -> Bool {
  opaque
  every key: K { history_of(facts, key).is_listed(@histories(key)) }
}

// Whether the log covers all that `before` did.
pub spec fn JoinLog.extends(self, before: JoinLog<K, V, Label>) -> Bool {
  every facts: Map<K, Fact<V, Label>> {
    if before.covers(facts) { @covers(facts) }
  }
}
