// Helpers for lists of any kind of item.

pub spec fn has_repeat<T: Equal>(items: [T]) -> Bool {
  any later in 0..items.size {
    any earlier in 0..later { items[earlier] == items[later] }
  }
}

// Returns the positions of the items that pass `test`, and those of the others. No item is copied.
pub fn split_positions<T>(items: [T], test: fn(T) -> Bool) -> (List<Size>, List<Size>) {
  var passed = List<Size>(), others = List<Size>()
  for at, item in items {
    if test(item) { passed.push(at) } else { others.push(at) }
  }

  (passed, others)
}
