import masks

// Visits the number of each bit that's set, from the lowest.
pub inline fn each_bit(bits: u64, visit: fn(masks.Lane64)) {
  var remaining = bits
  while remaining != 0 {
    visit(remaining.trailing_zeros())
    remaining &= remaining - 1
  }
}
