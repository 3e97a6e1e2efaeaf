import crc

test "joined checksums are the checksum of the joined bytes" (first: List<u8>, second: List<u8>) {
  expect joined(crc.crc64(0, first), crc.crc64(0, second), second.size)
    == crc.crc64(0, first + second)
}

const standard = crc.Crc64.of(polynomial)

test "they match the standard library's at any size" (first: u64, second: u64, size: Size) {
  expect joined(first, second, size) == standard.combine(first, second, size)
}
