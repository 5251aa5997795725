// Says what a join should come to, in terms of the whole map as each finishing branch left it. Only
// claims use these definitions, and they're never compiled.

import ./finished { Fact, status_of }
import ./status { Status }

// How a finishing branch left the map.
pub spec data End<K: Key + Owned, V: Owned, Label: Owned> {
  label: Label,
  facts: Map<K, Fact<V, Label>>,
  touched: List<K>,
}

// Whether the status is definitely set, or unset, exactly when the key is so in every branch.
pub spec fn is_join_of<K: Key + Owned, V: Copy + Owned, Label: Owned>(
  status: Status<V>,
  ends: [End<K, V, Label>],
  key: K,
) -> Bool {
  (status is :definitely_set(_)) == always_has(ends, key)
    and (status is :unset) == never_has(ends, key)
}

pub spec fn always_has<K: Key + Owned, V: Copy + Owned, Label: Owned>(
  ends: [End<K, V, Label>],
  key: K,
) -> Bool {
  every end in ends { status_of(end.facts, key) is :definitely_set(_) }
}

pub spec fn never_has<K: Key + Owned, V: Copy + Owned, Label: Owned>(
  ends: [End<K, V, Label>],
  key: K,
) -> Bool {
  every end in ends { status_of(end.facts, key) is :unset }
}
