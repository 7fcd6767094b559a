fn sampled_ids(percent: Percent, seed: u64 = 0) -> List<Int> {
  List.filled_by(20_000, id => id).filter(id => is_sampled(:integer(id), percent, seed))
}

test "the sample is about the size that was asked for" {
  expect 1900 <= sampled_ids(10).size <= 2100
  expect 70 <= sampled_ids(0.5).size <= 130
}

test "another seed gives another sample" { expect sampled_ids(1, 1) != sampled_ids(1, 2) }

test "0% is nobody, and 100% is everybody" (key: Value, seed: u64) {
  expect not is_sampled(key, 0, seed) and is_sampled(key, 100, seed)
}

test "a larger sample includes a smaller one" (key: Value, a: Percent, b: Percent, seed: u64) {
  if is_sampled(key, min(a, b), seed) { expect is_sampled(key, max(a, b), seed) }
}
