// What is known about one key.

pub type Status<V> = definitely_set(V) | possibly_set(V) | unset

// Returns the value that the key has if it's set.
pub fn Status.value<V: Copy>(self) -> V? {
  claim (result is none) == (self is :unset)
  claim if self is :definitely_set(value) | :possibly_set(value) { identical(result, some(value)) }

  match self {
    :definitely_set(value) | :possibly_set(value) => value
    :unset => none
  }
}
