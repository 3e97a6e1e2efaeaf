test "version 1's checksum is the CRC-64 of all the bytes so far" (
  first: List<u8>,
  second: List<u8>,
) {
  expect after(1, after(1, 0, first), second) == crc.crc64(0, first + second)
}

test "a digest is the published XXH64 of its bytes, and their published CRC-64" {
  expect digest("") == 0xef46_db37_51d8_e999
  expect digest("123456789") == 0x8cb8_41db_40e6_ae83 ^ 0x995d_c9bb_df19_39fa
}

test "checksums that differ still do after any bytes" (one: u64, other: u64, bytes: List<u8>) {
  expect (after(latest, one, bytes) == after(latest, other, bytes)) == (one == other)
}

test "bytes that only one of the two hashes can tell apart have different checksums" {
  sealed = ["step 121", "step 131"].map(text => concat([text, crc.crc64(0, text).le_bytes()]))
  expect crc.crc64(0, sealed[0]) == crc.crc64(0, sealed[1])
  expect after(latest, 0, sealed[0]) != after(latest, 0, sealed[1])

  // The second word of XXH64's first lane undoes the change to its first.
  zeros = [u8(0); 64]
  var changed = [u8(0); 64]
  changed.store_le64(0, 1)
  changed.store_le64(32, 0x20de_c2e1_289d_4672)
  expect xxh.xxh64(zeros) == xxh.xxh64(changed)
  expect after(latest, 0, zeros) != after(latest, 0, changed)
}
