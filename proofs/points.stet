// Shows that a key's trail tells as much as looking at every failure point would.

part of finished

spec fn trail_of<K: Key, V: Owned, Label: Key + Copy + Owned>(
  trails: Map<K, Trail<V, Label>>,
  key: K,
) -> Trail<V, Label> {
  trails.get(key) else Trail {}
}

spec fn Trail.is_touched_at(self, at: Int) -> Bool {
  are_over(@closed, at) or (@open_since is some(start) and start <= at)
}

// Whether the trail has the key's fact at each point that touched it, and says which those are.
spec fn Trail.tells<V, Label, K: Key + Owned>(self, ends: [End<K, V, Label>], key: K) -> Bool {
  opaque
  have_every_fact(@outcomes, ends, key)
    and (every at, end in ends { end.touched.has(key) == @is_touched_at(at) })
    and (every span in @closed { span.end < ends.size })
    and (if @open_since is some(start) { start < ends.size })
    and any_left_alone(ends, key) == (not ends.is_empty() and @open_since != 0)
}

// Whether this is `before` once it has had a point's change, if that has one for the key.
spec fn Trail.is_after(
  self,
  before: Trail<V, Label>,
  position: Size,
  change: Fact<V, Label>??,
) -> Bool {
  match (change, before.open_since) {
    (some(some(fact)), _) => identical(@outcomes, before.outcomes + [Outcome { position, fact }])
      and identical(@closed, before.closed)
      and @open_since == (before.open_since else position)
    (some(none), some(start)) => identical(@outcomes, before.outcomes)
      and identical(@closed, before.closed + [Span { start, end: position }])
      and @open_since is none
    else => identical(self, before)
  }
}

proof fn trail_goes_on<K: Key + Owned, V: Owned, Label: Key + Copy + Owned>(
  before: Trail<V, Label>,
  after: Trail<V, Label>,
  change: Fact<V, Label>??,
  ends: [End<K, V, Label>],
  end: End<K, V, Label>,
  key: K,
) {
  require before.tells(ends, key)
  require Size.of(ends.size) is some(position) and after.is_after(before, position, change)
  require match change {
    some(some(fact)) => end.touched.has(key) and identical(end.facts.get(key), some(fact))
    some(none) => not end.touched.has(key)
    none => if ends.last() is some(last) {
      end.touched.has(key) == last.touched.has(key)
        and identical(end.facts.get(key), last.facts.get(key))
    } else {
      not end.touched.has(key)
    }
  }

  claim after.tells(ends + [end], key)
}

proof fn trail_has_every_edit<K: Key + Owned, V: Owned, Label: Key + Copy + Owned>(
  trail: Trail<V, Label>,
  ends: [End<K, V, Label>],
  key: K,
) {
  require trail.tells(ends, key)
  claim trail.outcomes.is_empty() == not any_touched(ends, key)
  claim have_every_fact(trail.outcomes, ends, key)
  claim every at, end in ends { end.touched.has(key) == trail.is_touched_at(at) }
  claim any_left_alone(ends, key) == (not ends.is_empty() and trail.open_since != 0)
}
