// Keeps a loop's skip from being blamed for a key that was definitely set before the loop.
//
// A pass's join spares the skip for such a key. It doesn't blame it, and records that for the next
// pass, which may find the key only possibly set. A copy of the key forgets that record, since its
// target hasn't been through the loop.
//
// A copy in the body can still bring the key the skip's blame from another. The two share their
// histories, so that can't be taken out. Instead the key gets one more join, which hides it.

part of history

// What a join makes of the branch that skips a loop's body.
pub type Skip<Label: Owned> =
  | no_pass
  | blamed(Frozen<Branch<Label>>)
  // The key was definitely set before the loop.
  | spared(Frozen<Branch<Label>>)
  // It's spared, and so is every skip in the join's sources that has its label.
  | hidden(Frozen<Branch<Label>>)

// Says enough about why a key may be missing to tell, nearly always without a search, whether
// hiding a skip would leave nobody to blame.
pub type Cause<Label: Owned> =
  | nobody
  // A branch that isn't a skip is to blame.
  | branch
  // Only skips are, and they all have this one's label.
  | one_skip(Frozen<Branch<Label>>)
  // Only skips are, and this is one of them.
  | several_skips(Frozen<Branch<Label>>)

// Returns a loop's skip, if the last thing that happened to the key was a pass through that loop,
// and it was definitely set before the loop.
pub fn History.spared_skip(self) -> read Frozen<Branch<Label>>? {
  if self is :joined(join) and join.skip is :spared(skip) | :hidden(skip) { skip } else { none }
}

pub fn History.spares<Label: Key + Copy + Owned>(self, skipped: Label) -> Bool {
  @spared_skip() is some(skip) and skip.label == skipped
}

// Returns a join of just this history, which has the same blame and spares no skip.
internal fn History.with_no_skip_spared<Label: Key + Copy + Owned>(
  take self,
  number: Size,
) -> History<Label> {
  proved require @has_true_cause()
  claim result.names_same(old self) and result.has_true_cause()
  claim result.is_join_of_one(old self, number) and every label: Label { not result.spares(label) }

  History.join(number, number, Frozen.of([]), [], :no_pass, [self])
}

fn History.cause(self) -> Cause<Label> {
  match self {
    :outside_branches | :set_in(_) => :nobody
    :unset_in(_) => :branch
    :joined(join) => join.cause
  }
}

// Returns the cause for a key that has the blame of both. It keeps the older skip, since a later
// loop is less likely to hide that one.
fn Cause.along_with<Label: Key + Copy + Owned>(take self, other: Cause<Label>) -> Cause<Label> {
  match (self, other) {
    (:branch, _) | (_, :branch) => :branch
    (:nobody, only) | (only, :nobody) => only
    (:one_skip(a), :one_skip(b)) if a.label == b.label => :one_skip(a)
    (:one_skip(a) | :several_skips(a), :one_skip(b) | :several_skips(b)) =>
      :several_skips(if a.number <= b.number { a } else { b })
  }
}

// Returns a join of just this history, which hides the skip. If that leaves nobody to blame for the
// key being missing, it blames `body`.
internal fn History.with_skip_hidden<Label: Key + Copy + Owned>(
  take self,
  number: Size,
  take skip: Frozen<Branch<Label>>,
  take body: Frozen<Branch<Label>>,
  logged: ProofOnly<List<History<Label>>>,
) -> History<Label> {
  proved require @is_listed(logged) and @has_true_cause()
  claim result.is_hiding(old self, (old skip).label, old body)
  claim result.has_true_cause() and result.names_any(:missing_in)
  claim result.is_join_of_one(old self, number)

  cause = @cause_without(skip.label, logged)
  is_body_blamed = cause is :nobody
  spec before = self
  spec skipped = skip.label
  spec blamed = body
  spec left = cause
  history: History<Label> = :joined(Frozen.of(Join {
    number,
    first_number: number,
    branches: Frozen.of([body]),
    missed: if is_body_blamed { [Span.at(0)] } else { [] },
    skip: :hidden(skip),
    cause: if is_body_blamed { :branch } else { cause },
    sources: [self],
  }))

  proof skip_is_hidden(history, before, skipped, blamed, left)
  history
}

// Returns what the cause would be if no skip with this label were blamed.
fn History.cause_without<Label: Key + Copy + Owned>(
  self,
  skipped: Label,
  logged: ProofOnly<List<History<Label>>>,
) -> Cause<Label> {
  proved require @is_listed(logged) and @has_true_cause()
  claim result.is_true_without(self, skipped)

  match @cause() {
    :one_skip(skip) if skip.label == skipped => :nobody
    :several_skips(skip) if skip.label == skipped => {
      skips = @blamed_skips(@search(logged), logged)
      other = skips.first_where(other => other.label != skipped) else return :nobody
      :several_skips(other)
    }
    cause => cause
  }
}

// Returns the skips that the history blames. `found` is all of it.
//
// A skip counts unless every way down to it hides it. So this reads the joins from the latest back,
// and gives each the labels that are hidden on all of the ways to it.
fn History.blamed_skips<Label: Key + Copy + Owned>(
  self,
  found: Found<Label>,
  logged: ProofOnly<List<History<Label>>>,
) -> List<Frozen<Branch<Label>>> {
  proved require @is_listed(logged) and found.is_all_of(self, logged)
  claim every label: Label { has_label(result, label) == @names_skip(label) }

  var hidden = Hidden<Label> { first_skips: first_skips(found.joins) }
  proof sources_are_found(found, logged)
  prove hidden.knows_firsts(found.joins) by { firsts_are_known(hidden, found.joins) }
  prove self is not :joined(_) or is_among(self, found.joins)
  if hidden.first_skips.is_empty() { return [] }
  hidden.add(self, Set(), proof_only(found.joins))

  var skips = List<Frozen<Branch<Label>>>(), latest_first = found.joins.values()
  latest_first.sort_by_int(join => -join.number)
  for at, join in latest_first {
    invariant hidden.knows_firsts(found.joins)
    invariant every number, _ in hidden.labels {
      any i in at..latest_first.size { latest_first[i].number == number }
    }

    invariant every label: Label {
      @names_skip(label) == (has_label(skips, label) or hidden.leads_to(label, found.joins))
    }

    if hidden.read(join, proof_only(found.joins)) is some(skip) { skips.push(skip) }
  }

  skips
}

// Returns the number of the earliest of these joins that blames a skip, for each label that has
// any.
fn first_skips<Label: Key + Copy + Owned>(
  found: Map<Size, Frozen<Join<Label>>>,
) -> Map<Label, Size> {
  claim has_firsts(result, found)

  var firsts = Map<Label, Size>()
  for number, join in found {
    :blamed(skip) = join.skip else continue
    edit first = firsts.get_or_insert(skip.label, number)
    first = min(first, number)
  }

  firsts
}

type Hidden<Label: Key + Copy + Owned> {
  first_skips: Map<Label, Size>,
  // For each join that's still to be read, the labels that all of the ways to it so far hide.
  labels: Map<Size, Set<Label>> = Map(),
}

// Passes the ways to a join on to its sources. Returns its skip, if any of them leaves that blamed.
fn Hidden.read(
  edit self,
  join: Frozen<Join<Label>>,
  found: ProofOnly<Map<Size, Frozen<Join<Label>>>>,
) -> Frozen<Branch<Label>>? {
  proved require identical(found.get(join.number), some(join))
  proved require have_their_sources(found) and @knows_firsts(found)
  claim identical(@first_skips, old @first_skips)
  claim every number, _ in @labels {
    number != join.number
      and ((old @labels).has(number) or (number < join.number and found.has(number)))
  }

  claim every label: Label {
    (old self).leads_to(label, found)
      == ((result is some(skip) and skip.label == label) or @leads_to(label, found))
  }

  var labels = try @labels.swap_remove(join.number)
  if join.skip is :hidden(skip) { labels.add(skip.label) }
  spec others = self
  for at, source in join.sources {
    invariant identical(@first_skips, old @first_skips)
    invariant every number, _ in @labels {
      others.labels.has(number) or (number < join.number and found.has(number))
    }

    invariant every label: Label {
      @leads_to(label, found)
        == (others.leads_to(label, found)
          or (not labels.has(label)
            and any other in join.sources[..at] { other.names_skip(label) }))
    }

    @add(source, labels, found)
  }

  if join.skip is :blamed(skip) and not labels.has(skip.label) { skip } else { none }
}

// Adds a way to a history, which hides these labels. A label is dropped once the way is past its
// first skip, or else a chain of loops would gather all of theirs.
fn Hidden.add(
  edit self,
  history: History<Label>,
  labels: Set<Label>,
  found: ProofOnly<Map<Size, Frozen<Join<Label>>>>,
) {
  proved require (history is not :joined(_) or is_among(history, found)) and @knows_firsts(found)
  claim identical(@first_skips, old @first_skips)
  claim every number, _ in @labels {
    (old @labels).has(number) or (history is :joined(join) and join.number == number)
  }

  claim every label: Label {
    @leads_to(label, found)
      == ((old self).leads_to(label, found)
        or (not labels.has(label) and history.names_skip(label)))
  }

  :joined(join) = history else return
  if edit @labels.get(join.number) is some(earlier) {
    earlier.retain(label => labels.has(label))
  } else {
    var kept = copy labels
    kept.retain(label => @first_skips.get(label) is some(first) and first <= join.number)
    @labels[join.number] = kept
  }
}

// Whether the history blames a loop's skip that has this label.
pub spec fn History.names_skip<Label: Key + Copy + Owned>(self, label: Label) -> Bool {
  self is :joined(join)
    and not (join.skip is :hidden(skip) and skip.label == label)
    and ((join.skip is :blamed(skip) and skip.label == label)
      or any source in join.sources { source.names_skip(label) })
}

pub spec fn History.has_true_cause<Label: Key + Copy + Owned>(self) -> Bool {
  opaque
  (@cause() is :branch) == @names_any_branch()
    and (@cause() is :branch
      or every label: Label { @cause().allows_skip(label, @names_skip(label)) })
}

// Whether this names what `before` does, apart from any skip with this label. If that leaves nobody
// to blame for the key being missing, it names those that answer for `body`.
pub spec fn History.is_hiding<Label: Key + Copy + Owned>(
  self,
  before: History<Label>,
  skipped: Label,
  body: Frozen<Branch<Label>>,
) -> Bool {
  @spares(skipped) and not @names_skip(skipped) and every role: Role {
    every label: Label {
      @names(role, label)
        == (before.names_apart_from(skipped, role, label)
          or (role is :missing_in
            and answers_for(body.label, body.carried, label)
            and not any other: Label { before.names_apart_from(skipped, role, other) }))
    }
  }
}

// Whether the history names the label as anything but a skip with the label `skipped`.
pub spec fn History.names_apart_from<Label: Key + Copy + Owned>(
  self,
  skipped: Label,
  role: Role,
  label: Label,
) -> Bool {
  @names_branch(role, label) or (role is :missing_in and label != skipped and @names_skip(label))
}
