fn is_held_by<T: Sample>(word: u64) -> Bool {
  var values = [T.from_word(0)]
  is_held = from_words([word], edit values)
  expect is_held == (values[0].to_word() == word)
  is_held
}

test "an integer holds every pattern of its size" (double: u64, single: u32) {
  expect is_held_by<u64>(double)
  expect is_held_by<u32>(u64(single) << 32)
}

test "a float holds zeros, infinities, subnormals and its own NaN" {
  double = each(0.0, -0.0, F64.infinity(), -F64.infinity(), 5e-324, F64.max_value(), F64.nan())
  expect is_held_by<F64>(double.bits())
  expect is_held_by<F32>(u64(F32(double).bits()) << 32)
  expect is_held_by<F32>(1 << 32)
}

test "a float can't hold a NaN that has a sign or a payload" {
  expect not is_held_by<F64>(
    each(0x7ff8_0000_0000_0001, 0x7ff0_0000_0000_0001, 0xfff8_0000_0000_0000)
  )
  expect not is_held_by<F32>(each(u64(0x7fc0_0001), 0x7f80_0001, 0xffc0_0000) << 32)
}
