test "a message says what's wrong, and where" {
  expect "{Refusal.cut_short}" == "the checkpoint is cut short"
  expect "{Refusal.bad_checksum(34)}" == "the checkpoint fails its checksum in the frame at byte 34"
  expect "{Refusal.too_large(9)}".contains("max_values, which is 9")
  expect "{Refusal.wrong_shape("pressure", Shape { nx: 2, ny: 3, nz: 4 })}".contains("2 x 3 x 4")
  expect "{Misuse.wrong_size("pressure")}".contains("pressure")
  expect "{GridMisuse.bad_planes("melt")}".contains("melt")
}

test "refusing a checkpoint at one width points to read_mixed" {
  advice = "so read it as those, or with read_mixed if it has mixed widths"
  expect "{Refusal.wrong_precision(:single)}" == "the checkpoint holds 32-bit values, {advice}"
  expect "{Refusal.wrong_precision(:double)}" == "the checkpoint holds 64-bit values, {advice}"
}

test "refusing to round says why, and points to 64 bits" {
  refusal = WidthRefusal { name: "melt", found: :double }
  advice = "and values are never rounded, but you can request 64 bits"
  expect "{refusal}" == "the checkpoint's grid melt has 64-bit values, {advice}"
}

test "a 32-bit grid's refusal doesn't speak of rounding" {
  refusal = WidthRefusal { name: "melt", found: :single }
  expect "{refusal}" == "the checkpoint's grid melt has 32-bit values"
}

test "every refusal of a 64-bit grid for its width says why, and what to do" (
  refusal: WidthRefusal,
) {
  expect "{refusal}".contains("has {refusal.found.bits}-bit values")
  if refusal.found == :double {
    expect "{refusal}".contains("never rounded") and "{refusal}".contains("request 64 bits")
  }
}
