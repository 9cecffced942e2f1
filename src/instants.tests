test "a fraction of a second is refused, however many zeros come first" {
  zeros = "0".repeat(each(0..20))
  zone = each("Z", "+01:00")
  expect parse_timestamp("2027-01-04T10:00:00.{zeros}1{zone}") is none
  expect parse_timestamp("2027-01-04T10:00:00.{zeros}90{zone}") is none
  expect parse_date_or_timestamp("2027-01-04T10:00:00.{zeros}1{zone}", :end) is none
}

test "a fraction that's all zeros is a whole second" {
  zeros = "0".repeat(each(1..20))
  expect parse_timestamp("1970-01-01T00:00:07.{zeros}Z") == 7
  expect parse_timestamp("1970-01-01T01:11:07.{zeros}+01:11") == 7
}
