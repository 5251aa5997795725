// Says what a join should come to, in terms of the whole map as each finishing branch left it. Only
// claims use these definitions, and they're never compiled.

import ./finished { Fact, history_of, is_accounted_for, status_of }
import ./history { Branch, Carried, History, Role, answers_for }
import ./status { Status }

// How a finishing branch left the map.
pub spec data End<K: Key + Owned, V: Owned, Label: Key + Copy + Owned> {
  label: Label,
  carried: Frozen<Carried<Label>>? = none,
  facts: Map<K, Fact<V, Label>>,
  touched: List<K>,
}

// Whether this is how that branch ended.
pub spec fn End.is_of(self, branch: Frozen<Branch<Label>>) -> Bool {
  identical(@label, branch.label) and identical(@carried, branch.carried)
}

// Whether no key that the branch touched is unset with nobody to blame.
pub spec fn End.accounts_for_edits<K, V: Copy + Owned, Label>(self) -> Bool {
  every key in @touched { is_accounted_for(@facts, key) }
}

// Whether the status is definitely set, or unset, exactly when the key is so in every branch.
pub spec fn is_join_of<K: Key + Owned, V: Copy + Owned, Label: Key + Copy + Owned>(
  status: Status<V>,
  ends: [End<K, V, Label>],
  key: K,
) -> Bool {
  (status is :definitely_set(_)) == always_has(ends, key)
    and (status is :unset) == never_has(ends, key)
}

pub spec fn always_has<K: Key + Owned, V: Copy + Owned, Label: Key + Copy + Owned>(
  ends: [End<K, V, Label>],
  key: K,
) -> Bool {
  every end in ends { status_of(end.facts, key) is :definitely_set(_) }
}

pub spec fn never_has<K: Key + Owned, V: Copy + Owned, Label: Key + Copy + Owned>(
  ends: [End<K, V, Label>],
  key: K,
) -> Bool {
  every end in ends { status_of(end.facts, key) is :unset }
}

// Whether the key's value is what the rule makes of the finishing branches' values. A claim that
// says so only covers a rule that edits nothing and uses no ports.
pub spec fn has_joined_value<K: Key + Owned, V: Copy + Owned, Label: Key + Copy + Owned, E>(
  status: Status<V>,
  at_fork: Status<V>,
  ends: [End<K, V, Label>],
  key: K,
  rule: fn(K, V, V) -> V fails E,
) -> Bool {
  opaque
  is_combination(status.value(), key, values_to_join(at_fork, ends, key), rule)
}

// Whether the key has the only value that the finishing branches offer, if they offer just one.
pub spec fn keeps_lone_value<K: Key + Owned, V: Copy + Owned, Label: Key + Copy + Owned>(
  status: Status<V>,
  at_fork: Status<V>,
  ends: [End<K, V, Label>],
  key: K,
) -> Bool {
  opaque
  is_only_value(status.value(), values_to_join(at_fork, ends, key))
}

// The values that a join has to combine for a key, in order. First comes the one from before the
// fork, if any branch left the key alone, and then those of the branches that touched it.
pub spec fn values_to_join<K: Key + Owned, V: Copy + Owned, Label: Key + Copy + Owned>(
  at_fork: Status<V>,
  ends: [End<K, V, Label>],
  key: K,
) -> [V] {
  (if any_left_alone(ends, key) { listed(at_fork.value()) } else { [] }) + touched_values(ends, key)
}

pub spec fn any_left_alone<K: Key + Owned, V: Owned, Label: Key + Copy + Owned>(
  ends: [End<K, V, Label>],
  key: K,
) -> Bool {
  any end in ends { not end.touched.has(key) }
}

pub spec fn any_touched<K: Key + Owned, V: Owned, Label: Key + Copy + Owned>(
  ends: [End<K, V, Label>],
  key: K,
) -> Bool {
  any end in ends { end.touched.has(key) }
}

pub spec fn touched_values<K: Key + Owned, V: Copy + Owned, Label: Key + Copy + Owned>(
  ends: [End<K, V, Label>],
  key: K,
) -> [V] {
  ends.flat_map(end => if end.touched.has(key) {
    listed(status_of(end.facts, key).value())
  } else {
    []
  })
}

pub spec fn listed<V: Copy>(value: V?) -> [V] {
  if value is some(only) { [only] } else { [] }
}

pub spec fn is_combination<K, V: Copy + Owned, E>(
  value: V?,
  key: K,
  values: [V],
  rule: fn(K, V, V) -> V fails E,
) -> Bool {
  opaque
  combined(key, values, rule) returns expected and identical(value, expected)
}

pub spec fn is_only_value<V: Copy + Owned>(value: V?, values: [V]) -> Bool {
  opaque
  values.size > 1 or identical(value, values.first())
}

// What the rule makes of the values, two at a time from the left.
spec fn combined<K, V: Copy + Owned, E>(key: K, values: [V], rule: fn(K, V, V) -> V fails E) -> V?
    fails E {
  last = try values.last()
  match combined(key, values[..values.size - 1], rule) {
    some(earlier) => rule(key, earlier, last)
    none => last
  }
}

// Whether the history names exactly those that some finishing branch holds responsible. If the join
// `is_pass`, its last branch skips a loop's body, and the history says so for the next pass to see.
pub spec fn has_joined_blame<K: Key + Owned, V: Copy + Owned, Label: Key + Copy + Owned>(
  history: History<Label>,
  ends: [End<K, V, Label>],
  key: K,
  is_pass: Bool,
) -> Bool {
  opaque
  (every role: Role {
    every label: Label {
      history.names(role, label) == any at, end in ends {
        blames(end, key, role, label, is_pass and at == ends.size - 1)
      }
    }
  })
    and every label: Label {
      history.spares(label)
        == (is_pass
          and ends.last() is some(last)
          and last.label == label
          and was_set_before(last, key))
    }
}

// Whether the history of a loop's pass names no skip with the label of its last branch, and
// otherwise just those that the branches hold responsible. If that's nobody, it names the body or
// one of them that touched a key, which the last one didn't.
pub spec fn has_blame_without_skip<K: Key + Owned, V: Copy + Owned, Label: Key + Copy + Owned>(
  history: History<Label>,
  ends: [End<K, V, Label>],
  key: K,
  body: Frozen<Branch<Label>>,
) -> Bool {
  opaque
  ends.last() is some(skip)
    and history.spares(skip.label)
    and not history.names_skip(skip.label)
    and every role: Role {
      every label: Label {
        if is_blamed_by_pass(ends, key, role, label) {
          history.names(role, label) or (role is :missing_in and label == skip.label)
        } else {
          not history.names(role, label)
            or (role is :missing_in
              and (every other: Label {
                other == skip.label or not is_blamed_by_pass(ends, key, role, other)
              })
              and (answers_for(body.label, body.carried, label) or any end in ends {
                not end.touched.is_empty() and answers_for(end.label, end.carried, label)
              }))
        }
      }
    }
}

spec fn is_blamed_by_pass<K: Key + Owned, V: Copy + Owned, Label: Key + Copy + Owned>(
  ends: [End<K, V, Label>],
  key: K,
  role: Role,
  label: Label,
) -> Bool {
  any at, end in ends { blames(end, key, role, label, at == ends.size - 1) }
}

// A branch passes on the blame that the key had at its end. It's to blame itself if it left the key
// alone, and so may be without it, unless it skips a loop that the key was definitely set before. A
// cleanup's walk leaves that blame to the points or jumps that it carries.
pub spec fn blames<K: Key + Owned, V: Copy + Owned, Label: Key + Copy + Owned>(
  end: End<K, V, Label>,
  key: K,
  role: Role,
  label: Label,
  skips_pass: Bool,
) -> Bool {
  history_of(end.facts, key).names(role, label)
    or (role is :missing_in
      and answers_for(end.label, end.carried, label)
      and not end.touched.has(key)
      and status_of(end.facts, key) is not :definitely_set(_)
      and not (skips_pass and was_set_before(end, key)))
}

// Whether the last branch does nothing, as one that skips a loop's body does, or there are none.
pub spec fn ends_with_skip<K: Key + Owned, V: Owned, Label: Key + Copy + Owned>(
  ends: [End<K, V, Label>],
) -> Bool {
  if ends.last() is some(last) { last.carried is none and last.touched.is_empty() } else { true }
}

// Whether the key was definitely set before the loop that this branch skips.
pub spec fn was_set_before<K: Key + Owned, V: Copy + Owned, Label: Key + Copy + Owned>(
  skip: End<K, V, Label>,
  key: K,
) -> Bool {
  status_of(skip.facts, key) is :definitely_set(_) or history_of(skip.facts, key).spares(skip.label)
}

// Whether the history is a join with these numbers, of nothing but these branches' histories.
pub spec fn is_made_from<K: Key + Owned, V: Copy + Owned, Label: Key + Copy + Owned>(
  history: History<Label>,
  first: Int,
  number: Int,
  ends: [End<K, V, Label>],
  key: K,
) -> Bool {
  opaque
  history is :joined(join)
    and join.first_number == first
    and join.number == number
    and every source in join.sources {
      any end in ends { identical(source, history_of(end.facts, key)) }
    }
}

// Whether that goes for each key's history, with numbers that count up from `first`, and they all
// have the same branches.
pub spec fn are_made_from<K: Key + Owned, V: Copy + Owned, Label: Key + Copy + Owned>(
  joined: Map<K, Fact<V, Label>>,
  first: Int,
  ends: [End<K, V, Label>],
) -> Bool {
  (every key, fact in joined {
    joined.position(key) is some(at) and is_made_from(fact.history, first, first + at, ends, key)
  })
    and every _, fact in joined {
      every _, other in joined { identical(fact.history.branches(), other.history.branches()) }
    }
}
