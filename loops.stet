// Loops, which are walked a pass at a time.
//
// A pass is a fork whose branches are the loop's body, and one more that skips it. Two things set
// its join apart from others, and both come of copies. The skip may have to be hidden from a copy's
// blame (skips.stet), and blame may need more passes to settle than the values did (runs.stet).

part of forkmap

// A key that a pass both touched and made a copy of, with its history from before that pass.
type CopiedSource<K: Owned, Label: Owned> { key: K, before: History<Label> }

// Ends a pass through a loop whose body is the innermost fork. The body may not run, so this joins
// it with an empty branch, which has the label `skipped`. Returns whether that changed any key's
// status or value, or another pass might copy some new blame. If not, another pass would change no
// status, value or blame. But the body may not have seen all of the blame yet, so take one more if
// it reads blame, or jumps or fails past the loop's end.
//
//     loop {
//       map.fork("loop body")
//       check(body, edit map)
//       if not map.join_pass("loop skipped", rule) { break }
//     }
//
// Such a loop ends as long as `rule` only widens a value, and can't widen it forever. Give all of
// its passes the same `skipped`, and use another at each place that a loop is walked from. That's
// then only blamed for a key that may be missing before the loop, and not for one that the body
// unsets or copies to.
pub fn ForkMap.join_pass<K, V: Copy + Owned + Equal, Label, E>(
  edit self,
  take skipped: Label,
  rule: fn(K, V, V) -> V fails E,
) -> Bool fails E {
  require @is_fork(@depth())
  spec skipping = (old self).skipping(old skipped)
  spec finishing = (old self).finishing() + [skipping]
  claim @depth() == (old self).depth() - 1 and @keeps_forks(@depth(), old self)
  claim identical(@blocks, old @blocks)

  // It reports every change of a status or a value. It only reports one besides if the body has
  // made a copy of a key that it also touched.
  claim if succeeds and any key: K { @get(key) != (old self).at_fork(key) } { result }
  claim if succeeds and result {
    any key: K {
      @get(key) != (old self).at_fork(key)
        or ((old self).will_join(key) and (old self).has_copied(key))
    }
  }

  claim every key: K {
    if fails or not (old self).will_join(key) { identical(@get(key), (old self).at_fork(key)) }
  }

  claim every key: K {
    if fails or not (old self).will_join(key) {
      identical(@history(key), (old self).history_at_fork(key))
    } else {
      (old self).is_blame_after_pass(@history(key), @get(key), key, old skipped)
    }
  }

  claim if succeeds {
    every key: K { is_join_of(@get(key), finishing, key) }
  }

  claim if succeeds {
    every key: K {
      if (old self).will_join(key) {
        has_joined_value(@get(key), (old self).at_fork(key), finishing, key, rule)
      }
    }
  }

  claim if succeeds {
    every key: K {
      if (old self).will_join(key) {
        keeps_lone_value(@get(key), (old self).at_fork(key), finishing, key)
      }
    }
  }

  claim @is_dead == (old self).innermost().is_in_dead_branch

  skip = @new_branch(skipped)
  fork = @end_body(skip)
  joined = fork.finished.join(@join_log, @known.entries, rule, is_pass: true)
  has_changed = @would_change(joined)
  sources = if has_changed { [] } else { @copied_sources(fork) }
  @put_joined(joined, proof_only(fork.finished.ends))

  spec before_hiding = self
  @hide_skip_from_targets(skip, fork)
  prove every key: K {
    if (old self).will_join(key) {
      (old self).is_blame_after_pass(@history(key), @get(key), key, old skipped)
    }
  } by {
    prove has_joined_blame(before_hiding.history(key), finishing, key, is_pass: true)
    if (old self).has_copied_to(key) {
      blame_loses_skip(fork, @history(key), before_hiding.history(key), @get(key), skipping, key)
    }
  }

  has_changed or @needs_pass(fork, skip, sources)
}

// Does what `end_branch` does, and gives the fork one more branch, which skips the body.
fn ForkMap.end_body(edit self, skip: Frozen<Branch<Label>>) -> Fork<K, V, Label> {
  proved require @is_fork(@depth()) and skip.carried is none
  claim identical(result.finished.ends, (old self).finishing() + [(old self).skipping(skip.label)])
  claim @has_left_fork(result, old self)

  spec end = @skipping(skip.label)
  var fork = @end_branch()
  fork.finished.add(skip, Map(), proof_only(end))
  fork
}

// Returns whether putting these facts would change any key's status or value.
fn ForkMap.would_change<K, V: Copy + Owned + Equal, Label>(
  self,
  facts: Map<K, Fact<V, Label>>,
) -> Bool {
  claim result == any key: K { facts.has(key) and status_of(facts, key) != @get(key) }

  facts.any((key, fact) => fact.status != @get(key))
}

// This is called with the map as it was before the pass.
fn ForkMap.copied_sources(self, fork: Fork<K, V, Label>) -> List<CopiedSource<K, Label>> {
  claim result.is_empty() or any key: K {
    fork.finished.has_touched(key) and @copies.has_source(key, fork.first_step)
  }

  keys = fork.finished.touched_keys().filter(key => @copies.has_source(key, fork.first_step))
  keys.map(key => CopiedSource { key, before: fact_of(@known.entries, key).history })
}

// Returns whether another pass might add to any key's blame, after one that changed no status or
// value. It would take the same steps, so it could only do that by copying a key whose blame has
// grown.
fn ForkMap.needs_pass(
  edit self,
  fork: Fork<K, V, Label>,
  skip: Frozen<Branch<Label>>,
  sources: [CopiedSource<K, Label>],
) -> Bool {
  claim identical(self, ForkMap { ..old self, runs: @runs })
  claim if sources.is_empty() { not result }

  if sources.is_empty() { return false }
  pass = Pass { skipped: skip.label, first_step: fork.first_step, last_step: skip.number }
  relay_count = sources.count(source => @copies.has_target(source.key, pass.first_step))
  var run = Run.ending_with(pass, relay_count, @runs.get(@depth()))
  is_needed = match @first_growth(sources, edit run) {
    :same => false
    :grown => true
    :unknown => not run.has_had_enough_passes()
  }

  if is_needed { @runs[@depth()] = run }
  is_needed
}

// Returns the verdict on the first source whose blame may have grown in the run's last pass.
fn ForkMap.first_growth(self, sources: [CopiedSource<K, Label>], edit run: Run<Label>) -> Growth {
  for source in sources {
    // Blame is nothing new to the copies if the key had it before the pass, or they all took it.
    taken = @copies.only_history_copied(source.key, run.last_pass.first_step)
    already_copied: List<History<Label>> = match taken {
      some(history) => [source.before, history]
      none => [source.before]
    }

    verdict = run.search(already_copied, fact_of(@known.entries, source.key).history)
    if verdict is not :same { return verdict }
  }

  :same
}

// Goes through the keys that this pass copied to, since only a copy can bring a key the skip's
// blame.
fn ForkMap.hide_skip_from_targets(edit self, skip: Frozen<Branch<Label>>, fork: Fork<K, V, Label>) {
  claim identical(self, ForkMap { ..old self, known: @known, join_log: @join_log })
  claim every key: K { identical(@get(key), (old self).get(key)) }
  claim every key: K {
    if fork.finished.has_touched(key) and @copies.has_target(key, fork.first_step) {
      fork.hides_skip(@history(key), (old self).history(key), @get(key), skip.label)
    } else {
      identical(@history(key), (old self).history(key))
    }
  }

  claim @only_touched_among(fork.finished, old self)

  keys = fork.finished.touched_keys()
  for at, key in keys {
    invariant identical(self, ForkMap { ..old self, known: @known, join_log: @join_log })
    invariant every other: K { identical(@get(other), (old self).get(other)) }
    invariant every other: K {
      if keys[..at].has(other) and @copies.has_target(other, fork.first_step) {
        fork.hides_skip(@history(other), (old self).history(other), @get(other), skip.label)
      } else {
        identical(@history(other), (old self).history(other))
      }
    }

    invariant @only_touched_among(fork.finished, old self)

    if @copies.has_target(key, fork.first_step) { @hide_skip_if_spared(key, skip, fork) }
  }
}

// Takes the skip out of a key's blame, if the key was definitely set before the loop.
fn ForkMap.hide_skip_if_spared(
  edit self,
  key: K,
  skip: Frozen<Branch<Label>>,
  fork: Fork<K, V, Label>,
) {
  claim identical(self, ForkMap { ..old self, known: @known, join_log: @join_log })
  claim every other: K { identical(@get(other), (old self).get(other)) }
  claim every other: K {
    other == key or identical(@history(other), (old self).history(other))
  }

  claim fork.hides_skip(@history(key), (old self).history(key), @get(key), skip.label)
  claim if fork.finished.has_touched(key) { @only_touched_among(fork.finished, old self) }

  fact = fact_of(@known.entries, key)
  if fact.status is :possibly_set(_) and fact.history.spares(skip.label) {
    history = fact.history.with_skip_hidden(
      @join_log.count,
      skip,
      fork.body_without(key),
      @join_log.histories,
    )
    @join_log.add_one(proof_only(history), proof_only(fact.history))
    @known.put(key, fact.with_history(history))
  }
}

// Returns the branch of a loop's body, or if it has several, one that may go without the key.
fn Fork.body_without(self, key: K) -> Frozen<Branch<Label>> {
  claim @has_body(result)

  if @has_second_branch { @finished.first_without(key) else @current } else { @current }
}

// Returns the same status and blame for a copy's target, with no skip spared. Only a fact that does
// spare one gets a new join, so a chain of copies adds one at most.
fn ForkMap.forget_spared_skip(edit self, take fact: Fact<V, Label>) -> Fact<V, Label> {
  proved require fact.history.is_listed(@join_log.histories)
  claim identical(result.status, (old fact).status)
    and result.history.names_same((old fact).history)
  claim every label: Label { not result.history.spares(label) }
  claim result.is_unaccounted_for() == (old fact).is_unaccounted_for()
  claim result.history.is_listed(@join_log.histories) and @join_log.extends(old @join_log)
  claim identical(self, ForkMap { ..old self, join_log: @join_log })

  if fact.history.spared_skip() is none { return fact }
  history = fact.history.with_no_skip_spared(@join_log.count)
  @join_log.add_one(proof_only(history), proof_only(fact.history))
  fact.with_history(history)
}
