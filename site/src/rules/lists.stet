// Adds the item or removes it. Doing either twice is the same as doing it once.
pub fn set_member<T: Equal + Copy + Owned>(edit items: List<T>, item: T, is_member: Bool) {
  claim every other: T {
    items.has(other) == if other == item { is_member } else { (old items).has(other) }
  }

  if not is_member {
    items.retain(other => other != item)
  } else if not items.has(item) {
    items.push(item)
  }
}

pub fn set_members<T: Equal + Copy + Owned>(edit items: List<T>, changed: [T], are_members: Bool) {
  claim every item: T {
    items.has(item) == if changed.has(item) { are_members } else { (old items).has(item) }
  }

  for item in changed { set_member(edit items, item, are_members) }
}
