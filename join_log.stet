// Numbers a map's joins, with a number for each key in each. `blame` relies on that to read each
// join in a history only once, so this also shows that no two of them have the same number.

import ./counts { count_up }
import ./ends { End, are_made_from, is_made_from }
import ./finished { Fact, history_of }
import ./history { History, stays_listed }

pub type JoinLog<K: Key + Copy + Owned, V: Copy + Owned, Label: Key + Copy + Owned> {
  pub readonly count: Size,
  // The history that each join made, at its number.
  pub readonly histories: ProofOnly<List<History<Label>>>,
}
  claim @histories.size == @count

pub fn JoinLog.new() -> JoinLog<K, V, Label> { JoinLog { count: 0, histories: proof_only([]) } }

// Records what came of joining these branches, under the numbers from `count` on.
internal fn JoinLog.add(
  edit self,
  joined: Map<K, Fact<V, Label>>,
  ends: ProofOnly<List<End<K, V, Label>>>,
) {
  proved require every end in ends { @covers(end.facts) }
  proved require are_made_from(joined, @count, ends)
  claim @covers(joined) and @extends(old self)

  spec before = @histories
  spec added = joined.values().map(fact => fact.history)
  @append(joined.size, proof_only(added))
  prove every key, fact in joined { fact.history.is_listed(@histories) } by {
    spec at = joined.position(key) else 0
    spec first = joined.keys()[0]
    prove is_made_from(added[0], before.size, before.size, ends, first)
    join_is_listed(before, added, at, ends, key)
  }
}

// Records a join of just one history, under the number `count`.
internal fn JoinLog.add_one(
  edit self,
  history: ProofOnly<History<Label>>,
  source: ProofOnly<History<Label>>,
) {
  proved require source.is_listed(@histories) and history.is_join_of_one(source, @count)
  claim history.is_listed(@histories) and @extends(old self)

  proof stays_listed(source, @histories, [history])
  @append(1, proof_only([history]))
}

fn JoinLog.append(edit self, more: Size, added: ProofOnly<List<History<Label>>>) {
  proved require added.size == more
  claim identical(@histories, old @histories + added) and @extends(old self)

  @count = count_up(@count, more)
  @histories = proof_only(@histories + added)

  prove every facts: Map<K, Fact<V, Label>> {
    if (old self).covers(facts) { @covers(facts) }
  } by {
    prove every key: K { history_of(facts, key).is_listed(@histories) } by {
      stays_listed(history_of(facts, key), old @histories, added)
    }
  }
}

// Whether every join that these facts have been through is in the log.
pub spec fn JoinLog.covers(self, facts: Map<K, Fact<V, Label>>) -> Bool {
  opaque
  every key: K { history_of(facts, key).is_listed(@histories) }
}

// Whether the log covers all that `before` did.
pub spec fn JoinLog.extends(self, before: JoinLog<K, V, Label>) -> Bool {
  every facts: Map<K, Fact<V, Label>> {
    if before.covers(facts) { @covers(facts) }
  }
}

proof fn join_is_listed<K: Key + Copy + Owned, V: Copy + Owned, Label: Key + Copy + Owned>(
  before: [History<Label>],
  added: [History<Label>],
  at: Int,
  ends: [End<K, V, Label>],
  key: K,
) {
  require 0 <= at < added.size and is_made_from(added[at], before.size, before.size + at, ends, key)
  require added[0] is :joined(_) and identical(added[0].branches(), added[at].branches())
  require every end in ends { history_of(end.facts, key).is_listed(before) }
  claim added[at].is_listed(before + added)

  if added[at] is :joined(join) {
    prove every source in join.sources { source.is_listed(before + added) } by {
      stays_listed(source, before, added)
    }
  }
}
