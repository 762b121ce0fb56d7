// Keeps the first of each group of equal items.
pub fn distinct<T: Equal + Copy + Owned>(items: [T]) -> List<T> {
  claim every item in items { result.has(item) }
  claim every item in result { items.has(item) }
  claim result.all_distinct(item => item)
  claim (result.size < items.size) == not items.all_distinct(item => item)

  var kept = List<T>()
  spec var seen = 0
  for item in items {
    invariant kept.size <= seen and (kept.size == seen) == items[..seen].all_distinct(it => it)

    spec seen += 1
    if not kept.has(item) { kept.push(item) }
  }

  kept
}

pub fn has_repeats<T: Equal + Copy + Owned>(items: [T]) -> Bool {
  claim result == not items.all_distinct(item => item)

  distinct(items).size < items.size
}

expect distinct([3, 1, 3, 2, 1]) == [3, 1, 2]
