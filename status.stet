// What is known about one key, and how two branches' knowledge combines.

pub type Status<V> = definitely_set(V) | possibly_set(V) | unset

// Returns the value that the key has if it's set.
pub fn Status.value<V: Copy>(self) -> V? {
  match self {
    :definitely_set(value) | :possibly_set(value) => value
    :unset => none
  }
}

// Returns a key's status when it may have come through either of two branches.
pub fn either<V: Copy + Owned, E>(
  take first: Status<V>,
  second: Status<V>,
  combine: fn(V, V) -> V fails E,
) -> Status<V> fails E {
  match (first, second) {
    (:unset, :unset) => :unset
    (:definitely_set(a), :definitely_set(b)) => :definitely_set(combine(a, b))
    (:definitely_set(a) | :possibly_set(a), :definitely_set(b) | :possibly_set(b)) =>
      :possibly_set(combine(a, b))
    (:definitely_set(a) | :possibly_set(a), :unset) => :possibly_set(a)
    (:unset, :definitely_set(b) | :possibly_set(b)) => :possibly_set(b)
  }
}
