// Helpers for lists of any kind of item.

pub spec fn has_repeat<T: Equal>(items: [T]) -> Bool {
  any later in 0..items.size {
    any earlier in 0..later { items[earlier] == items[later] }
  }
}
