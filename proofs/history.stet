// Shows that `blame` ends, and that it misses nothing by reading each join only once.

part of history

// The number of histories in this one, counting a shared one each time that it's reached.
spec fn History.weight(self) -> Int {
  claim result > 0

  if self is :joined(join) { 1 + join.sources.sum(source => source.weight()) } else { 1 }
}

spec fn Found.has<Label: Key + Copy + Owned>(self, role: Role, label: Label) -> Bool {
  if role is :set_by { return has_label(@set_in, label) }
  has_label(@unset_in, label) or any _, join in @joins { join.misses(label) }
}

spec fn Found.is_listed<Label: Key + Copy + Owned>(self, logged: [History<Label>]) -> Bool {
  every number, join in @joins {
    History.joined(join).is_listed(logged) and join.number == number
  }
}

// Whether the search has found all of the history, and no branch that it doesn't name.
spec fn Found.is_all_of<Label: Key + Copy + Owned>(
  self,
  history: History<Label>,
  logged: [History<Label>],
) -> Bool {
  @is_listed(logged) and @has_read(history) and @misses_nothing(logged, []) and every role: Role {
    every label: Label { history.names_branch(role, label) or not @has(role, label) }
  }
}

spec fn has_label<Label: Key + Copy + Owned>(
  branches: [Frozen<Branch<Label>>],
  label: Label,
) -> Bool {
  any branch in branches { branch.label == label }
}

// Whether the only difference from `before` is that this history has been added.
spec fn Found.is_after<Label: Key + Copy + Owned>(
  self,
  before: Found<Label>,
  history: History<Label>,
) -> Bool {
  (every role: Role {
    every label: Label {
      @has(role, label) == (before.has(role, label) or history.names_itself(role, label))
    }
  })
    and every number: Size {
      @joins.has(number)
        == (before.joins.has(number) or (history is :joined(join) and join.number == number))
    }
}

spec fn Found.has_read<Label: Key + Copy + Owned>(self, history: History<Label>) -> Bool {
  opaque
  (if history is :joined(join) { @joins.has(join.number) } else { true }) and every role: Role {
    every label: Label { @has(role, label) or not history.names_itself(role, label) }
  }
}

spec fn Found.will_read<Label: Key + Copy + Owned>(
  self,
  history: History<Label>,
  pending: [History<Label>],
) -> Bool {
  @has_read(history) or any other in pending { identical(other, history) }
}

// Whether the sources of each join that has been read are either read or pending.
spec fn Found.misses_nothing<Label: Key + Copy + Owned>(
  self,
  logged: [History<Label>],
  pending: [History<Label>],
) -> Bool {
  opaque
  every number, history in logged {
    not @joins.has(number)
      or (@has_read(history)
        and history is :joined(join)
        and every source in join.sources { @will_read(source, pending) })
  }
}

proof fn skipping_misses_nothing<Label: Key + Copy + Owned>(
  root: History<Label>,
  logged: [History<Label>],
  history: History<Label>,
  rest: [History<Label>],
  found: Found<Label>,
) {
  require history.is_listed(logged) and history is :joined(join) and found.joins.has(join.number)
  require found.will_read(root, rest + [history]) and found.misses_nothing(logged, rest + [history])
  claim found.will_read(root, rest) and found.misses_nothing(logged, rest)
}

proof fn reading_misses_nothing<Label: Key + Copy + Owned>(
  root: History<Label>,
  logged: [History<Label>],
  history: History<Label>,
  rest: [History<Label>],
  pending: [History<Label>],
  before: Found<Label>,
  found: Found<Label>,
) {
  require history.is_listed(logged) and found.is_after(before, history)
  require identical(pending, if history is :joined(join) { rest + join.sources } else { rest })
  require before.will_read(root, rest + [history])
    and before.misses_nothing(logged, rest + [history])
  claim found.will_read(root, pending) and found.misses_nothing(logged, pending)
}

proof fn all_are_found<Label: Key + Copy + Owned>(
  history: History<Label>,
  logged: [History<Label>],
  found: Found<Label>,
) {
  require history.is_listed(logged) and found.has_read(history) and found.misses_nothing(logged, [])
  claim every role: Role {
    every label: Label {
      if history.names_branch(role, label) { found.has(role, label) }
    }
  }

  if history is :joined(join) {
    prove every source in join.sources {
      every role: Role {
        every label: Label {
          if source.names_branch(role, label) { found.has(role, label) }
        }
      }
    } by {
      all_are_found(source, logged, found)
    }
  }
}

proof fn identity_tells<Label: Key + Copy + Owned>(
  one: History<Label>,
  other: History<Label>,
  logged: [History<Label>],
) {
  require one.is_listed(logged) and other.is_listed(logged)
  claim one.identity() != other.identity() or one.names_same(other)
}

// A history stays listed as more joins are made.
pub proof fn stays_listed<Label: Key + Copy + Owned>(
  history: History<Label>,
  logged: [History<Label>],
  later: [History<Label>],
) {
  require history.is_listed(logged)
  claim history.is_listed(logged + later)

  if history is :joined(join) {
    prove every source in join.sources { source.is_listed(logged + later) } by {
      stays_listed(source, logged, later)
    }
  }
}
