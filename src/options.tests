test "a limit is from 0 to 1, with up to six places" {
  (text, millionths) = each(
    ("0", 0),
    ("0.000001", 1),
    ("0.005", 5_000),
    (".5", 500_000),
    ("1.", 1_000_000),
    ("1.000000", 1_000_000),
  )
  expect parse_limit(text)?.units == millionths
}

test "a limit has no sign, exponent or seventh place" {
  expect parse_limit(each("-0", "+0.01", "1e-2", "1E-2", "0.0100000", "0.0000001")) is none
  expect parse_limit(each("", ".", "0.0.1", "0,01", " 0.01", "0.0_1", "NaN", "inf", "٠")) is none
  expect parse_limit(each("1.000001", "2", "99999999999999999999")) is none
}

test "every limit can be asked for, and applies unless the lab's is stricter" (
  asked: Limit,
  lab_limit: Limit,
) {
  expected = if asked > lab_limit { lab_limit } else { asked }
  expect applied_limit(lab_limit, LimitQuery { drift_limit: ["{asked}"] }) == expected
}

test "no text makes reading a limit panic" (text: Text) { _ = parse_limit(text) }
