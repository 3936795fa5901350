test "a tag matches the example in SipHash's paper, whose key has 16 different bytes" {
  Random.bytes.answer_next(List.filled_by(16, at => u8(at)))
  expect Secret.random().tag(List.filled_by(15, at => u8(at))) == 0xa129ca6149be45e5
}

test "each bit of the key changes the tag" {
  var drawn = List.filled(16, u8(0))
  Random.bytes.answer_next(copy drawn)
  tag = Secret.random().tag("hello")

  drawn[each(0..16)] = u8(1) << each(0..8)
  Random.bytes.answer_next(drawn)
  expect Secret.random().tag("hello") != tag
}
