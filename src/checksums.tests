// The CRC-32 of "123456789" is the standard check value.
expect seal("1234", "56789") == "cbf43926 56789"

test "a sealed line reads back" (file_name: Text, body: Text) {
  expect unseal(file_name, seal(file_name, body)) == body.bytes
}

test "a line that was sealed for another file isn't accepted" {
  expect unseal("b", seal("a", "[1]")) is none
}

test "a sealed line that's cut short isn't accepted" {
  line = seal("a", "[1, 2]")
  expect unseal("a", line.bytes[..each(0..line.size)]) is none
}

test "a sealed line with a changed bit isn't accepted" {
  var line = seal("a", "[1, 2]").into_bytes()
  line[each(0..line.size)] ^= u8(1) << each(0..8)
  expect unseal("a", line) is none
}
