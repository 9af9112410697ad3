fn decode(format: Format, bytes: [u8]) -> List<i32> {
  padded = concat([bytes, [0]])
  List.filled_by(bytes.size / format.bytes_per_sample, i => format.sample_at(padded, i))
}

test "each format reads its lowest and highest sample, and minus one" {
  expect decode(:s16, [0, 128, 255, 127, 255, 255]) == [-32_768, 32_767, -1]
  expect decode(:s24, [0, 0, 128, 255, 255, 127, 255, 255, 255]) == [-8_388_608, 8_388_607, -1]
  expect decode(:s32, [0, 0, 0, 128, 255, 255, 255, 127, 255, 255, 255, 255])
    == [-2_147_483_648, 2_147_483_647, -1]
}

test "the lowest byte comes first" {
  expect decode(:s16, [1, 2]) == [0x0201]
  expect decode(:s24, [1, 2, 3]) == [0x030201]
  expect decode(:s32, [1, 2, 3, 4]) == [0x04030201]
}
