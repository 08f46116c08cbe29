test "each distinct value gets one number, in ascending order" (mentions: List<i8>) {
  numbering = number(mentions) else panic("integers are ordered")
  expect numbering.names == Set.of(mentions).keys().sorted()
  expect numbering.numbers.map(at => numbering.names[at]) == mentions
}

test "floats are numbered, unless one is a NaN" {
  expect number<F64>([2.5, -1.0, 2.5])?.numbers == [1, 0, 1]
  expect number<F64>([2.5, 0.0 / 0.0]) is none
}
