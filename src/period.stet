// When a session runs, or when an interpreter is away.
import time

const minutes_per_day = 24 * 60

pub type MinuteOfDay = Int where 0 <= it <= minutes_per_day

// A part of one day. It includes its start, but not its end.
pub data Period { date: time.Date, start: MinuteOfDay, end: MinuteOfDay } where start < end

pub Period is Shown, FromText {
  misfit = "must be a date, or a date with a start and a later end, as in 2027-03-08 09:30-13:00"

  fn text(self) -> Text {
    if @start == 0 and @end == minutes_per_day { return "{@date}" }
    "{@date} {format_time(@start)}-{format_time(@end)}"
  }

  fn read(text: Str) -> Period? {
    (date_text, times) = text.cut(' ')
    date = try time.Date.parse(date_text)
    (start_text, some(end_text)) = (times else "00:00-24:00").cut('-') else return none
    start = try parse_time(start_text)
    end = try parse_time(end_text)
    if start >= end { return none }
    Period { date, start, end }
  }
}

pub spec fn is_during(period: Period, date: time.Date, minute: Int) -> Bool {
  period.date == date and period.start <= minute < period.end
}

pub fn Period.overlaps(self, other: Period) -> Bool {
  claim result == any minute: Int {
    is_during(self, @date, minute) and is_during(other, @date, minute)
  }

  // The minute that they share, if any, is the later start.
  spec first = max(@start, other.start)
  prove if @date == other.date and first < min(@end, other.end) {
    is_during(self, @date, first) and is_during(other, @date, first)
  }

  @date == other.date and @start < other.end and other.start < @end
}

pub fn Period.shared_minutes(self, other: Period) -> Int {
  claim result >= 0 and (result > 0) == @overlaps(other)
  claim every minute: Int {
    (is_during(self, @date, minute) and is_during(other, @date, minute))
      == (0 <= minute - max(@start, other.start) < result)
  }

  if @overlaps(other) { min(@end, other.end) - max(@start, other.start) } else { 0 }
}

fn parse_time(text: Str) -> MinuteOfDay? {
  (hour_text, some(minute_text)) = text.cut(':') else return none
  hour = try hour_text.parse_digits(10)
  minute = try minute_text.parse_digits(10)
  if hour > 24 or minute > 59 or minute_text.size != 2 { return none }
  MinuteOfDay.of(hour * 60 + minute)
}

fn format_time(time_of_day: MinuteOfDay) -> Text {
  "{(time_of_day / 60).zero_pad(2)}:{(time_of_day % 60).zero_pad(2)}"
}
