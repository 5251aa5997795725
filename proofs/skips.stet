// Shows that a cause is true of its history, and that `blamed_skips` finds exactly those.

part of history

spec fn History.names_any_branch<Label: Key + Copy + Owned>(self) -> Bool {
  any label: Label { @names_branch(:missing_in, label) }
}

// Whether the cause, which isn't a branch, allows for a skip with this label being blamed or not.
spec fn Cause.allows_skip<Label: Key + Copy + Owned>(self, label: Label, is_blamed: Bool) -> Bool {
  match self {
    :nobody | :branch => not is_blamed
    :one_skip(skip) => is_blamed == (label == skip.label)
    :several_skips(skip) => is_blamed or label != skip.label
  }
}

// Whether this is the cause for a join of these sources, with this skip.
spec fn Cause.sums_up<Label: Key + Copy + Owned>(
  self,
  has_missed: Bool,
  skip: Skip<Label>,
  sources: [History<Label>],
) -> Bool {
  (self is :branch) == (has_missed or any source in sources { source.names_any_branch() })
    and (self is :branch or every label: Label {
      @allows_skip(
        label,
        (skip is :blamed(branch) and branch.label == label)
          or any source in sources { source.names_skip(label) },
      )
    })
}

// Whether this would be the history's cause if no skip with this label were blamed.
spec fn Cause.is_true_without<Label: Key + Copy + Owned>(
  self,
  history: History<Label>,
  skipped: Label,
) -> Bool {
  (self is :branch) == history.names_any_branch()
    and (self is :branch or every label: Label {
      @allows_skip(label, label != skipped and history.names_skip(label))
    })
}

proof fn cause_is_true<Label: Key + Copy + Owned>(history: History<Label>) {
  require history is :joined(join)
    and join.skip is not :hidden(_)
    and join.cause.sums_up(not join.missed.is_empty(), join.skip, join.sources)
  claim history.has_true_cause()

  if history is :joined(join) {
    if join.missed.first() is some(span) {
      branch = join.branches.value[span.start]
      blamed = first_answerable(branch.label, branch.carried)
      prove history.names_branch(:missing_in, blamed)
    }
  }
}

proof fn skip_is_hidden<Label: Key + Copy + Owned>(
  history: History<Label>,
  before: History<Label>,
  skipped: Label,
  body: Frozen<Branch<Label>>,
  cause: Cause<Label>,
) {
  require cause.is_true_without(before, skipped)
  require history is :joined(join)
    and join.skip is :hidden(skip)
    and skip.label == skipped
    and identical(join.sources, [before])
    and identical(join.branches.value, [body])
    and if cause is :nobody {
      identical(join.missed, [Span.at(0)]) and join.cause is :branch
    } else {
      join.missed.is_empty() and identical(join.cause, cause)
    }

  claim history.is_hiding(before, skipped, body)
  claim history.has_true_cause() and history.names_any(:missing_in)

  if cause is :one_skip(other) | :several_skips(other) {
    prove before.names_apart_from(skipped, :missing_in, other.label)
  }

  if cause is :nobody {
    prove history.names_branch(:missing_in, first_answerable(body.label, body.carried))
  }
}

spec fn is_among<Label: Key + Copy + Owned>(
  history: History<Label>,
  found: Map<Size, Frozen<Join<Label>>>,
) -> Bool {
  history is :joined(join) and identical(found.get(join.number), some(join))
}

// Whether each join is filed under its number, and its sources under earlier ones.
spec fn have_their_sources<Label: Key + Copy + Owned>(
  found: Map<Size, Frozen<Join<Label>>>,
) -> Bool {
  every number, join in found {
    join.number == number and every source in join.sources {
      if source is :joined(earlier) { earlier.number < number and is_among(source, found) }
    }
  }
}

proof fn sources_are_found<Label: Key + Copy + Owned>(
  found: Found<Label>,
  logged: [History<Label>],
) {
  require found.is_listed(logged) and found.misses_nothing(logged, [])
  claim have_their_sources(found.joins)
}

// Whether no join names a skip before that label's first.
spec fn Hidden.knows_firsts(self, found: Map<Size, Frozen<Join<Label>>>) -> Bool {
  are_firsts(@first_skips, found)
}

spec fn are_firsts<Label: Key + Copy + Owned>(
  firsts: Map<Label, Size>,
  found: Map<Size, Frozen<Join<Label>>>,
) -> Bool {
  opaque
  every number, join in found {
    every label: Label {
      if History.joined(join).names_skip(label) {
        firsts.get(label) is some(first) and first <= number
      }
    }
  }
}

proof fn first_is_known<Label: Key + Copy + Owned>(
  hidden: Hidden<Label>,
  found: Map<Size, Frozen<Join<Label>>>,
  history: History<Label>,
  label: Label,
) {
  require have_their_sources(found) and has_firsts(hidden.first_skips, found)
  claim if history is :joined(join) and is_among(history, found) and history.names_skip(label) {
    hidden.first_skips.get(label) is some(first) and first <= join.number
  }

  if history is :joined(join) {
    prove every source in join.sources {
      if source is :joined(earlier) and is_among(source, found) and source.names_skip(label) {
        hidden.first_skips.get(label) is some(first) and first <= earlier.number
      }
    } by {
      first_is_known(hidden, found, source, label)
    }
  }
}

spec fn has_firsts<Label: Key + Copy + Owned>(
  firsts: Map<Label, Size>,
  found: Map<Size, Frozen<Join<Label>>>,
) -> Bool {
  every number, join in found {
    if join.skip is :blamed(skip) { firsts.get(skip.label) is some(first) and first <= number }
  }
}

proof fn firsts_are_known<Label: Key + Copy + Owned>(
  hidden: Hidden<Label>,
  found: Map<Size, Frozen<Join<Label>>>,
) {
  require have_their_sources(found) and has_firsts(hidden.first_skips, found)
  claim hidden.knows_firsts(found)

  prove every number, join in found {
    every label: Label {
      if History.joined(join).names_skip(label) {
        hidden.first_skips.get(label) is some(first) and first <= number
      }
    }
  } by {
    first_is_known(hidden, found, :joined(join), label)
  }
}

// Whether a way to a join that's still to be read goes on to a skip with this label, unhidden.
spec fn Hidden.leads_to(self, label: Label, found: Map<Size, Frozen<Join<Label>>>) -> Bool {
  any number, labels in @labels {
    not labels.has(label)
      and found.get(number) is some(join)
      and History.joined(join).names_skip(label)
  }
}
