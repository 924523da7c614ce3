// Facts about lists that the proofs need.

pub proof fn filter_keeps_order<T: Exact>(
  items: [T],
  keep: fn(T) -> Bool,
  before: fn(T, T) -> Bool,
) {
  require items.strictly_sorted(before)
  claim items.filter(keep).strictly_sorted(before)

  if items.size > 0 {
    filter_keeps_order(items[..items.size - 1], keep, before)
    filter_join(items[..items.size - 1], [items[items.size - 1]], keep)
  }
}
