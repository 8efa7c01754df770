test parse_number {
  "1"                    => 1
  "9999"                 => 9999
  "9,999"                => 9999
  " 417 "                => 417
  "0417"                 => 417
  "0"                    => none
  "10000"                => none
  "10,000"               => none
  "-3"                   => none
  "4.5"                  => none
  "4,5"                  => none
  "1,2,3"                => none
  ",417"                 => none
  "0,417"                => none
  "1e3"                  => none
  "4 17"                 => none
  "prm"                  => none
  ""                     => none
  "18446744073709551617" => none
}

test "every number reads back, with or without its comma" {
  for number in 1..=9999 {
    expect parse_number("{number}") == number and parse_number(number.with_commas()) == number
  }
}

test "the day's number counts from 1 January 2027, and stops at each end" {
  (day, number) = each(
    ("1970-01-01", 1),
    ("2026-12-25", 1),
    ("2026-12-31", 1),
    ("2027-01-01", 1),
    ("2027-01-02", 2),
    ("2027-03-01", 60),
    ("2028-01-01", 366),
    ("2029-01-01", 732),
    ("2054-05-16", 9998),
    ("2054-05-17", 9999),
    ("2054-05-18", 9999),
    ("9999-12-31", 9999),
  )

  expect number_of_the_day(try Date.parse(day)) == number
}
