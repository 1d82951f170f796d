test "a sentence gives the first eight numbers as they came, and counts the rest" (first: u16) {
  count = each(0..12)
  ids = List.filled_by(count, i => Int(first) + i * i)
  words = claim_numbers(ids).replace(",", "").words().list()
  expect words.filter_map(word => word.strip_prefix("#")?.to_int()) == ids[..min(count, 8)]
  expect words.filter_map(word => word.to_int()) == if count > 8 { [count - 8] } else { [] }
}
