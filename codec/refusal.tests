test "a message says what's wrong, and where" {
  expect "{Refusal.cut_short}" == "the checkpoint is cut short"
  expect "{Refusal.bad_checksum(34)}" == "the checkpoint fails its checksum in the frame at byte 34"
  expect "{Refusal.wrong_precision(:single)}".contains("32-bit")
  expect "{Refusal.too_large(9)}".contains("max_values, which is 9")
  expect "{Refusal.wrong_shape("pressure", Shape { nx: 2, ny: 3, nz: 4 })}".contains("2 x 3 x 4")
  expect "{Misuse.wrong_size("pressure")}".contains("pressure")
  expect "{WidthRefusal { name: "melt", found: :single }}".contains("melt")
  expect "{GridMisuse.bad_planes("melt")}".contains("melt")
}

test "every refusal of a 64-bit grid for its width says why, and what to do" (
  refusal: WidthRefusal,
) {
  expect "{refusal}".contains("has {refusal.found.bits}-bit values")
  if refusal.found == :double {
    expect "{refusal}".contains("never rounded") and "{refusal}".contains("request 64 bits")
  }
}
