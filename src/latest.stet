// Keeps the newest revision of something that gets corrected, such as a precinct's report.
import ./contest { Count }

// Two different values with the same revision are disputed. Neither is used, since picking one
// would let the order of their arrival decide a call.
pub type Latest<T: Owned> = missing | current(revision: Count, value: T) | disputed(revision: Count)

pub fn Latest.revision(self) -> Count? {
  claim (result is none) == (self is :missing)
  claim if self is :current(number, _) | :disputed(number) { result == number }

  match self {
    :missing => none
    :current(revision, _) | :disputed(revision) => revision
  }
}

pub fn Latest.after<T: Owned + Copy + Equal>(self, revision: Count, take value: T) -> Latest<T> {
  // A correction replaces what was there, and a late copy of an older revision changes nothing.
  claim if revision > (@revision() else -1) { identical(result, :current(revision, old value)) }
  claim if revision < (@revision() else -1) { identical(result, self) }

  // The same revision again changes nothing if it agrees, and is otherwise disputed.
  claim if revision == @revision() {
    is_repeat = self is :current(_, kept) and kept == old value
    identical(result, if is_repeat { self } else { :disputed(revision) })
  }

  held = @revision() else return :current(revision, value)
  if revision > held { return :current(revision, value) }
  if revision == held and self is :current(_, kept) and kept != value { return :disputed(held) }
  self
}

pub proof fn order_is_ignored<T: Owned + Copy + Equal>(
  start: Latest<T>,
  a: (Count, T),
  b: (Count, T),
) {
  claim start.after(a.0, a.1).after(b.0, b.1) == start.after(b.0, b.1).after(a.0, a.1)
}

pub proof fn a_repeat_is_ignored<T: Owned + Copy + Equal>(
  start: Latest<T>,
  revision: Count,
  value: T,
) {
  claim start.after(revision, value).after(revision, value) == start.after(revision, value)
}

test "a dispute lasts until a higher revision" {
  start: Latest<Int> = :missing
  disputed = start.after(1, 10).after(1, 11)
  expect disputed == :disputed(1)
  expect disputed.after(1, 10) == :disputed(1)
  expect disputed.after(2, 10) == :current(2, 10)
}
