// Shows that outcomes filed by key give the same blame as looking at every finishing branch would.

part of finished

// Whether there's an outcome for each branch that touched the key, and for no other.
spec fn are_filed<K: Key + Owned, V: Owned, Label: Key + Copy + Owned>(
  outcomes: [Outcome<V, Label>],
  ends: [End<K, V, Label>],
  key: K,
) -> Bool {
  opaque
  (every outcome in outcomes {
    outcome.position < ends.size
      and ends[outcome.position].touched.has(key)
      and identical(ends[outcome.position].facts.get(key), some(outcome.fact))
  }) and every at, end in ends { not end.touched.has(key) or has_position(outcomes, at) }
}

spec fn has_position<V: Owned, Label: Key + Copy + Owned>(
  outcomes: [Outcome<V, Label>],
  at: Int,
) -> Bool {
  any outcome in outcomes { outcome.position == at }
}

// Whether the outcomes' facts are exactly those of the branches that touched the key. Several
// branches may share one.
spec fn have_every_fact<K: Key + Owned, V: Owned, Label: Key + Copy + Owned>(
  outcomes: [Outcome<V, Label>],
  ends: [End<K, V, Label>],
  key: K,
) -> Bool {
  opaque
  (every outcome in outcomes {
    outcome.position < ends.size
      and ends[outcome.position].touched.has(key)
      and identical(ends[outcome.position].facts.get(key), some(outcome.fact))
  })
    and every end in ends {
      not end.touched.has(key)
        or any outcome in outcomes { identical(end.facts.get(key), some(outcome.fact)) }
    }
}

proof fn filing_is_enough<K: Key + Owned, V: Owned, Label: Key + Copy + Owned>(
  outcomes: [Outcome<V, Label>],
  ends: [End<K, V, Label>],
  key: K,
) {
  require are_filed(outcomes, ends, key)
  claim have_every_fact(outcomes, ends, key)
  claim every at, end in ends { has_position(outcomes, at) == end.touched.has(key) }
}

proof fn outcomes_are_listed<K: Key + Copy + Owned, V: Copy + Owned, Label: Key + Copy + Owned>(
  outcomes: [Outcome<V, Label>],
  ends: [End<K, V, Label>],
  key: K,
  join_log: JoinLog<K, V, Label>,
) {
  require have_every_fact(outcomes, ends, key) and every end in ends { join_log.covers(end.facts) }
  claim every outcome in outcomes { outcome.fact.history.is_listed(join_log.histories) }
  claim every end in ends { history_of(end.facts, key).is_listed(join_log.histories) }
}

// Whether the history names those that the inherited fact and the outcomes do, and the branches
// that aren't excused unless they inherited a key that's definitely set.
spec fn is_merger<V: Copy + Owned, Label: Key + Copy + Owned>(
  history: History<Label>,
  first: Int,
  number: Int,
  branches: [Frozen<Branch<Label>>],
  tally: Tally<V, Label>,
) -> Bool {
  opaque
  history is :joined(join)
    and join.first_number == first
    and join.number == number
    and identical(join.branches.value, branches)
    and identical(join.skip, tally.skip)
    and (every at in 0..branches.size {
      are_over(join.missed, at)
        == (tally.inherited is some(fact)
          and fact.status is not :definitely_set(_)
          and not are_over(tally.excused, at))
    })
    and stand_for(
      join.sources,
      tally.outcomes.map(outcome => outcome.fact.history)
        + if tally.inherited is some(fact) { [fact.history] } else { [] },
    )
}

proof fn filing_goes_on<K: Key + Owned, V: Owned, Label: Key + Copy + Owned>(
  before: [Outcome<V, Label>],
  after: [Outcome<V, Label>],
  ends: [End<K, V, Label>],
  end: End<K, V, Label>,
  key: K,
) {
  require are_filed(before, ends, key)
  require if end.touched.has(key) {
    after.last() is some(last)
      and identical(after, before + [last])
      and last.position == ends.size
      and identical(end.facts.get(key), some(last.fact))
  } else {
    identical(after, before)
  }

  claim are_filed(after, ends + [end], key)
}

proof fn statuses_are_joined<K: Key + Owned, V: Copy + Owned, Label: Key + Copy + Owned>(
  inherited: Fact<V, Label>?,
  outcomes: [Outcome<V, Label>],
  ends: [End<K, V, Label>],
  key: K,
) {
  require have_every_fact(outcomes, ends, key)
  require (inherited is not none) == any_left_alone(ends, key)
  require every end in ends {
    end.touched.has(key)
      or (inherited is some(fact) and identical(fact.status, status_of(end.facts, key)))
  }

  claim always_has(ends, key)
    == (inherited?.status is none | some(:definitely_set(_))
      and every outcome in outcomes { outcome.fact.status is :definitely_set(_) })
  claim never_has(ends, key)
    == (inherited?.status is none | some(:unset)
      and every outcome in outcomes { outcome.fact.status is :unset })
}

proof fn blame_is_joined<K: Key + Owned, V: Copy + Owned, Label: Key + Copy + Owned>(
  history: History<Label>,
  first: Int,
  number: Int,
  branches: [Frozen<Branch<Label>>],
  tally: Tally<V, Label>,
  ends: [End<K, V, Label>],
  key: K,
  is_pass: Bool,
) {
  require is_merger(history, first, number, branches, tally) and tally.tells(ends, key, is_pass)
  require branches.size == ends.size
  require every at, branch in branches { ends[at].is_of(branch) }
  claim has_joined_blame(history, ends, key, is_pass)
    and is_made_from(history, first, number, ends, key)
  claim identical(history.branches(), branches)

  // The join's sources are the branches' histories. Those that left the key alone share one.
  if history is :joined(join) {
    prove every end in ends {
      any source in join.sources { source.names_same(history_of(end.facts, key)) }
    }
  }
}

proof fn join_is_explained<K: Key + Owned, V: Copy + Owned, Label: Key + Copy + Owned>(
  status: Status<V>,
  history: History<Label>,
  ends: [End<K, V, Label>],
  key: K,
  is_pass: Bool,
) {
  require is_join_of(status, ends, key) and has_joined_blame(history, ends, key, is_pass)
  require every end in ends { end.accounts_for_edits() }
  claim is_explained(status, history)

  prove every end in ends {
    is_explained(status_of(end.facts, key), history_of(end.facts, key))
  }

  prove every at, end in ends {
    (status_of(end.facts, key) is :definitely_set(_)) == not any label: Label {
      blames(end, key, :missing_in, label, is_pass and at == ends.size - 1)
    }
  } by {
    prove end.touched.has(key)
      or status_of(end.facts, key) is :definitely_set(_)
      or history_of(end.facts, key).spares(end.label)
      or blames(
        end,
        key,
        :missing_in,
        first_answerable(end.label, end.carried),
        is_pass and at == ends.size - 1,
      )
  }
}
