import ./fixtures { period }

test "a period reads back from its text" (written: Period) {
  expect Period.read("{written}") == written
}

test "a date alone is the whole day" {
  expect period("2027-03-08") == period("2027-03-08 0:00-24:00")
}

test "impossible dates and times are refused" {
  expect Period.read(each("", "2027-02-30", "8/3/2027", "2027-03-08 ")) is none
}

test "a period needs a start and a later end on the same day" {
  times = each("09:00", "09:00-09:00", "22:00-01:00", "09:60-11:00", "9:5-11:00", "09:00-24:01")
  expect Period.read("2027-03-08 {times}") is none
}

test "a time needs its minutes" {
  times = each("9-11:00", "09:00-11", "09:-11:00")
  expect Period.read("2027-03-08 {times}") is none
}

test "periods overlap if they share a minute" {
  morning = period("2027-03-08 09:00-13:00")
  expect morning.overlaps(period("2027-03-08 12:59-14:00"))
  expect morning.overlaps(period("2027-03-08 10:00-11:00"))
  expect morning.overlaps(period("2027-03-08"))
  expect not morning.overlaps(period("2027-03-08 13:00-14:00"))
  expect not morning.overlaps(period("2027-03-08 08:00-09:00"))
  expect not morning.overlaps(period("2027-03-09 09:00-13:00"))
}

test "the shared minutes are those that are in both periods" (one: Period, other: Period) {
  same_day = Period { ..other, date: one.date }
  var minutes = 0
  for minute in one.start..one.end {
    if other.start <= minute < other.end { minutes += 1 }
  }

  expect one.shared_minutes(same_day) == minutes
  expect one.shared_minutes(other) == if one.date == other.date { minutes } else { 0 }
}
