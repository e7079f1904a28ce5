test "the hash is SipHash-2-4, as in its paper's example" {
  key = Key.new(List.filled_by(16, i => u8(i)))
  expect keyed_hash(key, List.filled_by(15, i => u8(i))) == 0xa129_ca61_49be_45e5
}

test "every bit of the key changes the hash" {
  var bytes = List.filled(16, u8(0))
  before = keyed_hash(Key.new(bytes), "a reading")
  bytes[each(0..16)] ^= u8(1) << each(0..8)
  expect keyed_hash(Key.new(bytes), "a reading") != before
}

test "a key of the wrong size is refused, and the message doesn't show it" {
  size = each(0, 15, 17, 32)
  _ = Key.new(List.filled(size, u8('k'))) catch e {
    expect "{e}" == "a key has 16 bytes, but this one has {size}"
    return
  }

  expect false
}
