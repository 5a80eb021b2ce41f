// Going round a list, as repeated taps and the keys that select do.

// After the last item, or one that isn't among them, comes the first.
pub fn next_after<T: Copy + Equal>(items: [T], item: T?) -> T? {
  position = items.find_where(it => it == item) else return items.first()
  items[(position + 1) % items.size]
}
