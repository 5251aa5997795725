// Joins the ways that meet at one place.
//
// Branches and failure points are filed differently, but each can give a Tally of what they did
// with a key. From there on they're joined alike.

part of finished

internal trait Ways<K: Key + Copy + Owned, V: Copy + Owned, Label: Key + Copy + Owned> {
  // Returns a copy of the branch or the point that each way is named by.
  list(self) -> Frozen<List<Frozen<Branch<Label>>>>

  // These three go through the keys that any of the ways touched, by position. `before` is the fact
  // that the ways started from. Keep each `tally` inline, or a small join takes 5% more work.
  key_count(self) -> Size

  key_at(self, at: Size) -> read K
    proved require at < @key_count()

  tally(self, at: Size, before: Fact<V, Label>) -> Tally<V, Label>
    proved require at < @key_count() and identical(before, fact_of(@at_start(), @key_at(at)))

  // The whole map as it was before the ways parted, and as each of them left it.
  spec at_start(self) -> Map<K, Fact<V, Label>>
  spec at_ends(self) -> [End<K, V, Label>]
  spec key_position(self, key: K) -> Int?

  // Whether the rule is given a value for each way that touched a key, even if they share an edit.
  spec offers_every_value(self) -> Bool
}

// What the ways did with one key.
internal type Tally<V: Copy + Owned, Label: Key + Copy + Owned> {
  // The fact that they started from, if any of them left the key alone.
  inherited: read Fact<V, Label>?,
  outcomes: [Outcome<V, Label>],
  // The outcomes whose values the rule is given, or none if it's given them all.
  distinct_edits: List<Outcome<V, Label>>?,
  // The positions of the ways that aren't to blame for going without the key, since they touched it
  // or `skip` answers for them.
  excused: List<Span>,
  skip: Skip<Label> = :no_pass,
}

// Returns what the touched keys come out as. `start` is what the ways started from, and their joins
// take the log's next numbers. If it `is_pass`, the last way skips a loop's body.
internal fn Ways.join<Self, K, V, Label, E>(
  self,
  join_log: JoinLog<K, V, Label>,
  start: Map<K, Fact<V, Label>>,
  rule: fn(K, V, V) -> V fails E,
  is_pass: Bool,
) -> Map<K, Fact<V, Label>> fails E {
  spec ends = @at_ends()
  proved require every key: K { identical(start.get(key), @at_start().get(key)) }
  proved require every end in ends { join_log.covers(end.facts) }
  proved require if is_pass { ends_with_skip(ends) }
  claim if succeeds {
    every key: K { result.has(key) == (@key_position(key) is not none) }
  }

  claim if succeeds and not ends.is_empty() {
    every key: K {
      is_join_of(status_of(if result.has(key) { result } else { start }, key), ends, key)
    }
  }

  claim if succeeds {
    every key, fact in result { has_joined_blame(fact.history, ends, key, is_pass) }
  }

  claim if succeeds { are_made_from(result, join_log.count, ends) }

  // The values that points give are only tested.
  claim if succeeds and @offers_every_value() {
    every key, fact in result {
      has_joined_value(fact.status, status_of(@at_start(), key), ends, key, rule)
    }
  }

  claim if succeeds and @offers_every_value() {
    every key, fact in result {
      keeps_lone_value(fact.status, status_of(@at_start(), key), ends, key)
    }
  }

  claim if succeeds and @offers_every_value() and ends.size == 1 {
    every key: K {
      identical(
        status_of(if result.has(key) { result } else { start }, key),
        status_of(ends[0].facts, key),
      )
    }
  }

  branches = @list()
  var joined = Map<K, Fact<V, Label>>()
  for at in 0..@key_count() {
    invariant joined.size == at
    invariant every other: K {
      joined.has(other) == (@key_position(other) is some(position) and position < at)
    }

    invariant every other, fact in joined { is_join_of(fact.status, ends, other) }
    invariant every other, fact in joined { has_joined_blame(fact.history, ends, other, is_pass) }

    invariant are_made_from(joined, join_log.count, ends)
    invariant every _, fact in joined { identical(fact.history.branches(), branches.value) }
    invariant not @offers_every_value() or every other, fact in joined {
      ends.size != 1 or identical(fact.status, status_of(ends[0].facts, other))
    }

    invariant not @offers_every_value() or every other, fact in joined {
      keeps_lone_value(fact.status, status_of(@at_start(), other), ends, other)
    }

    key = @key_at(at)
    joined[key] = @join_key(join_log, at, fact_of(start, key), branches, rule, is_pass)
  }

  joined
}

// Joins the key at this position. `branches` is the copy of `list` that all of the keys share.
fn Ways.join_key<Self, K, V, Label, E>(
  self,
  join_log: JoinLog<K, V, Label>,
  at: Size,
  before: Fact<V, Label>,
  branches: Frozen<List<Frozen<Branch<Label>>>>,
  rule: fn(K, V, V) -> V fails E,
  is_pass: Bool,
) -> Fact<V, Label> fails E {
  proved require at < @key_count()
  spec key = @key_at(at)
  spec ends = @at_ends()
  proved require identical(before, fact_of(@at_start(), key))
  proved require branches.value.size == ends.size
  proved require every position, branch in branches.value { ends[position].is_of(branch) }
  proved require every end in ends { join_log.covers(end.facts) }
  proved require if is_pass { ends_with_skip(ends) }
  claim if succeeds { is_join_of(result.status, ends, key) }
  claim if succeeds { has_joined_blame(result.history, ends, key, is_pass) }
  claim if succeeds {
    is_made_from(result.history, join_log.count, join_log.count + at, ends, key)
  }

  claim if succeeds { identical(result.history.branches(), branches.value) }
  claim if succeeds and @offers_every_value() {
    has_joined_value(result.status, status_of(@at_start(), key), ends, key, rule)
  }

  claim if succeeds and @offers_every_value() {
    keeps_lone_value(result.status, status_of(@at_start(), key), ends, key)
      and (ends.size != 1 or identical(result.status, status_of(ends[0].facts, key)))
  }

  number = count_up(join_log.count, at)
  var tally = @tally(at, before)
  if is_pass and branches.value.last() is some(last) {
    tally.excused.push(Span.at(branches.value.size - 1))
    tally.skip = if before.was_set_before(last.label) { :spared(last) } else { :blamed(last) }
  }

  spec whole = tally
  proof statuses_are_joined(tally.inherited, tally.outcomes, ends, key)
  proof outcomes_are_listed(tally.outcomes, ends, key, join_log)

  status = join_statuses(@key_at(at), tally.inherited?.status, tally.outcomes, tally.offers(), rule)
  origin = join_origins(number, tally.inherited, tally.offers())
  history = join_histories(join_log, number, branches, tally)
  proof blame_is_joined(history, join_log.count, number, branches.value, whole, ends, key, is_pass)
  proof join_is_explained(status, history, ends, key, is_pass)
  Fact { status, history, origin }
}

fn Tally.offers(self) -> [Outcome<V, Label>] {
  if @distinct_edits is some(distinct) { distinct[..] } else { @outcomes }
}

// `inherited` is the key's status from before the ways parted, if any of them left it alone.
// `offers` are the outcomes whose values the rule is given.
fn join_statuses<K, V: Copy + Owned, Label: Key + Copy + Owned, E>(
  key: K,
  inherited: Status<V>?,
  outcomes: [Outcome<V, Label>],
  offers: [Outcome<V, Label>],
  rule: fn(K, V, V) -> V fails E,
) -> Status<V> fails E {
  proved require not outcomes.is_empty()
  proved require has_any_value(inherited, offers) == has_any_value(inherited, outcomes)
  claim if succeeds {
    (result is :definitely_set(_))
      == (inherited is none | some(:definitely_set(_))
        and every outcome in outcomes { outcome.fact.status is :definitely_set(_) })
  }

  claim if succeeds {
    (result is :unset)
      == (inherited is none | some(:unset)
        and every outcome in outcomes { outcome.fact.status is :unset })
  }

  spec values = listed((inherited else :unset).value()) + outcome_values(offers)
  claim if succeeds { is_combination(result.value(), key, values, rule) }
  claim if succeeds { is_only_value(result.value(), values) }

  value = join_values(key, (inherited else :unset).value(), offers, rule) else return :unset
  is_definite = inherited is none | some(:definitely_set(_))
    and outcomes.all(outcome => outcome.fact.status is :definitely_set(_))
  if is_definite { :definitely_set(value) } else { :possibly_set(value) }
}

fn join_values<K, V: Copy + Owned, Label: Key + Copy + Owned, E>(
  key: K,
  take kept: V?,
  outcomes: [Outcome<V, Label>],
  rule: fn(K, V, V) -> V fails E,
) -> V? fails E {
  spec first = listed(old kept)
  claim if succeeds {
    is_combination(result, key, first + outcome_values(outcomes), rule)
  }

  claim if succeeds { is_only_value(result, first + outcome_values(outcomes)) }
  claim if succeeds {
    (result is none)
      == (old kept is none and every outcome in outcomes { outcome.fact.status is :unset })
  }

  var joined = kept
  for at, outcome in outcomes {
    invariant is_only_value(joined, first + outcome_values(outcomes[..at]))

    value = outcome.fact.status.value() else continue
    joined = match take joined {
      some(earlier) => rule(key, earlier, value)
      none => value
    }
  }

  joined
}

fn join_origins<V: Owned, Label: Key + Copy + Owned>(
  number: Size,
  inherited: read Fact<V, Label>?,
  offers: [Outcome<V, Label>],
) -> Origin {
  claim (result is not :no_value) == has_any_value(inherited?.status, offers)

  var origin: Origin = inherited?.origin else :no_value
  for offer in offers {
    if offer.fact.origin is :no_value { continue }
    if origin is not :no_value { return :join(number) }
    origin = offer.fact.origin
  }

  origin
}

fn join_histories<K: Key + Copy + Owned, V: Copy + Owned, Label: Key + Copy + Owned>(
  join_log: JoinLog<K, V, Label>,
  number: Size,
  branches: Frozen<List<Frozen<Branch<Label>>>>,
  take tally: Tally<V, Label>,
) -> History<Label> {
  proved require every outcome in tally.outcomes {
    outcome.fact.history.is_listed(join_log.histories)
  }

  proved require if tally.inherited is some(fact) { fact.history.is_listed(join_log.histories) }
  proved require tally.skip is not :hidden(_)
  claim is_merger(result, join_log.count, number, branches.value, old tally)
  claim result.has_true_cause()

  Tally { inherited, outcomes, excused, skip, .. } = take tally
  var sources = List<History<Label>>()
  sources.reserve(outcomes.size + 1)
  for outcome in outcomes { sources.push(outcome.fact.history) }
  if inherited is some(fact) { sources.push(fact.history) }

  are_others_missing = inherited is some(fact) and fact.status is not :definitely_set(_)
  missed = if are_others_missing { gaps(excused, branches.value.size) } else { [] }
  History.join(
    number,
    join_log.count,
    branches,
    missed,
    skip,
    without_repeats(sources, join_log.histories),
  )
}

// Whether the tally says as much about the key as looking at every way would.
spec fn Tally.tells<V, Label, K: Key + Owned>(
  self,
  ends: [End<K, V, Label>],
  key: K,
  is_pass: Bool,
) -> Bool {
  not @outcomes.is_empty()
    and have_every_fact(@outcomes, ends, key)
    and has_any_value(@inherited?.status, @offers()) == has_any_value(@inherited?.status, @outcomes)
    and (@inherited is not none) == any_left_alone(ends, key)
    and (every end in ends {
      end.touched.has(key)
        or (@inherited is some(fact)
          and identical(fact.status, status_of(end.facts, key))
          and identical(fact.history, history_of(end.facts, key)))
    })
    and (every at, end in ends {
      are_over(@excused, at) == (end.touched.has(key) or (is_pass and at == ends.size - 1))
    })
    and if is_pass {
      ends_with_skip(ends) and ends.last() is some(last) and match @skip {
        :blamed(branch) => last.is_of(branch) and not was_set_before(last, key)
        :spared(branch) => last.is_of(branch) and was_set_before(last, key)
        else => false
      }
    } else {
      @skip is :no_pass
    }
}

// The values that the rule is given, in order.
spec fn Tally.values(self) -> [V] {
  listed((@inherited?.status else :unset).value()) + outcome_values(@offers())
}

spec fn has_any_value<V: Owned, Label: Key + Copy + Owned>(
  inherited: Status<V>?,
  outcomes: [Outcome<V, Label>],
) -> Bool {
  (inherited is some(status) and status is not :unset)
    or any outcome in outcomes { outcome.fact.status is not :unset }
}
