// What the claims say about plain lists. None of this is built, and it shares nothing with the
// engine.

// Whether `at` is the position of the `item` that has `skipped` others like it before it.
pub spec fn is_appearance<T: Exact>(items: [T], item: T, skipped: Int, at: Int) -> Bool {
  0 <= at < items.size and identical(items[at], item) and items[..at].count_of(item) == skipped
}
