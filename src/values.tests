expect parse_duration("1e-05", :passed) == 10
expect parse_duration("0.29", :passed) == 290_000
expect parse_duration(each("0.0000016", "0.0000024"), :passed) == 2
expect parse_duration("", :skipped) == 0
expect parse_duration("", :failed) is none
expect parse_duration(each("", "-0.0000001", "nan", "inf", "1e13", "3s"), :passed) is none

expect grouped_duration(each("1234.5", " 1,234.5 ", "+1,234.50"), :passed) == 1_234_500_000
expect grouped_duration(each("1.234,5", "+,234.5", "1, 34.5"), :passed) fails Invalid { .. }

expect start_or_utc(
  each(
    "1970-01-01T01:00:00",
    " 1970-01-01T01:00:00.000 ",
    "1970-01-01T01:00:00Z",
    "1970-01-01T03:00:00+02:00",
  )
) == Moment.epoch() + 1h

expect start_or_utc(each("", "1970-01-01", "1970-01-01T01:00:00ZZ")) fails Invalid { .. }
expect start("1970-01-01T01:00:00") fails Invalid { .. }
