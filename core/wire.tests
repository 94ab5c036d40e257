const sample = Header { kind: :payload_ack, size: 1472, number: 7, token: 0xabcd, offset: 258 }

test "the format, worked by hand" {
  expected: List<u8> = [2, 5, 192, 0, 0, 0, 7, 0, 0, 0, 0, 0, 0, 171, 205, 0, 0, 0, 0, 0, 0, 1, 2]
  expect sample.encode()[..] == expected and decode(expected) == sample
}

test "a header reads back, whatever follows it" (header: Header, rest: List<u8>) {
  expect decode(concat([header.encode(), rest])) == header
}

test "a header that's cut short is refused" {
  expect decode(sample.encode()[..each(0..header_size)]) is none
}

test "an unknown kind or an impossible offset is refused" {
  var bytes = sample.encode()
  bytes[each(0, 15)] = 4
  expect decode(bytes) is none
}
