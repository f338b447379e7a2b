fn parsed(text: Str) -> Scores { Scores.parse(text, 2) else panic("the terms are valid") }

test "a term gives its weight for an even number of 1s under its Zs, and otherwise minus that" {
  expect parsed("ZI").by_outcome == [1, 1, -1, -1]
  expect parsed("ZZ:2,IZ:-0.5,II").by_outcome == [2.5, -0.5, -1.5, 3.5]
}

test "the range is that of the outcomes, and not the sum of the terms' ranges" {
  scores = parsed("ZZ,ZI,IZ")
  expect scores.lowest == -1 and scores.highest == 3
}

test "weights that cancel do so exactly" {
  scores = parsed("ZZ:0.1,ZZ:0.2,ZZ:-0.3")
  expect scores.lowest == 0 and scores.highest == 0
}

test "a weight is from -1,000 to 1,000, with up to nine places" {
  expect parsed("ZZ:-1000,II:1000,IZ:0.000000001").highest == 2_000.000000001
  weight = each(
    "",
    "-",
    ".",
    " 1",
    "1:1",
    "1_0",
    "NaN",
    "inf",
    "1e2",
    "1E2",
    "-1000.000000001",
    "1000.000000001",
    "1.0000000000",
    "99999999999999999999",
  )
  expect Scores.parse("ZZ:{weight}", 2) is none
}

test "there are 1 to 100 terms, and a pattern has an I or a Z for each bit" {
  expect parsed("ZZ" + ",ZZ".repeat(99)).highest == 100
  expect Scores.parse("ZZ" + ",ZZ".repeat(100), 2) is none
  expect Scores.parse(each("", ":1", "Z", "ZZZ", "ZX", "zz", "Z1", "ZZ,", ",ZZ", "é"), 2) is none
}

test "no text makes reading the terms panic" (text: Text, bits: Width) {
  _ = Scores.parse(text, bits)
  _ = Scores.parse("Z:{text}", 1)
}
