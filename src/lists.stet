// Does what `grow_to` does, but leaves a first filling to `List.filled`. That's quicker for a large
// list of zeros, whose memory isn't touched until it's used.
pub inline fn grow<T: Copy>(edit items: List<T>, size: Size, filler: T) {
  from filler

  if items.is_empty() { items = List.filled(size, filler) } else { items.grow_to(size, filler) }
}
