// Adds the item or removes it. Doing either twice is the same as doing it once.
pub fn set_member<T: Equal + Copy + Owned>(edit items: List<T>, item: T, is_member: Bool) {
  if not is_member {
    items.retain(other => other != item)
  } else if not items.has(item) {
    items.push(item)
  }
}
