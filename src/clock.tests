import time

test "a time reads back as it was shown, to the minute" (at: TimeOfDay) {
  expect parse_when(format(at)) == :at(at - at % 60)
}

test "a time can be counted from now, but has to fall on the day or the next" {
  expect parse_when("+90")?.resolve(13 * hour) == 14 * hour + 30 * minute
  expect parse_when("now")?.resolve(5) == 5
  expect When.after(0).resolve(each(-1, 48 * hour)) is none
}

test "malformed times are refused" {
  word = each("", "14", "14:5", "14:60", "48:00", "014:00", "1:00:00", "-1:00", "+", "+-1", "+2880")
  expect parse_when(word) is none
  expect parse_when("+9223372036854775807") is none
}

test "an offset needs a sign, and is less than a day" {
  expect parse_offset("+05:30") == 19_800 and parse_offset("-08:00") == -28_800
  expect parse_offset(each("05:30", "+24:00", "-24:00", "utc")) is none
}

test "the day's clock follows its offset, even across the date in UTC" {
  moment = time.parse("2027-01-09T00:30:00.900Z") else panic("a valid time")
  pacific = DayClock.today(-8 * hour, moment)
  expect "{pacific.date}" == "2027-01-08"
  expect pacific.time_at(moment) == 16 * hour + 30 * minute
  expect pacific.moment_at(16 * hour + 30 * minute) == moment - 900ms
}
