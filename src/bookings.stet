// What the agency has confirmed with its people, as it's saved from one plan to the next.
import json { Json }
import time
import ./conference {
  Interpreter, InvalidInput, Language, Name, Price, Session, find_repeat, name_key,
}
import ./period { Period }

pub data Seat { session: Name, when: Period, booth: Language }

pub fn Seat.of(session: Session, booth: Language) -> Seat {
  Seat { session: session.name, when: session.when, booth }
}

// Two seats are the same if their keys are.
pub type SeatKey = (Text, Period, Text)

pub fn Seat.key(self) -> SeatKey { (name_key(@session), @when, @booth.key()) }

// One person's paid day.
pub data Booking { interpreter: Name, date: time.Date, fee: Price, seats: List<Seat> }

// `by_person` is an index, since a name's key is too slow to work out for every pair of a person
// and a booking.
pub type Bookings { pub readonly entries: List<Booking>, by_person: Map<Text, List<Booking>> }
  claim every entry in @entries {
    @by_person.get(name_key(entry.interpreter)) is some(theirs) and theirs.has(entry)
  }
  claim every key, theirs in @by_person {
    every entry in theirs { @entries.has(entry) and name_key(entry.interpreter) == key }
  }
  claim is_consistent(@entries)

// Nobody has a date or a seat twice, and each seat is on its entry's date.
pub spec fn is_consistent(entries: [Booking]) -> Bool {
  entries.all_distinct(entry => (name_key(entry.interpreter), entry.date))
    and every entry in entries {
      entry.seats.all_distinct(seat => seat.key())
        and every seat in entry.seats { seat.when.date == entry.date }
    }
}

pub fn Bookings.empty() -> Bookings { Bookings { entries: [], by_person: Map() } }

pub fn Bookings.of(take entries: List<Booking>) -> Bookings {
  claim succeeds == is_consistent(old entries)
  claim if succeeds { result.entries == old entries }

  if find_repeat(entries.map(entry => (name_key(entry.interpreter), entry.date))) is some(at) {
    fail entries[at].refusal("the date is given twice")
  }

  for entry in entries {
    if entry.seats.first_where(seat => seat.when.date != entry.date) is some(seat) {
      fail entry.refusal("the seat in {seat.session} ({seat.when}) is on another date")
    }

    if find_repeat(entry.seats.map(seat => seat.key())) is some(at) {
      seat = entry.seats[at]
      fail entry.refusal("the {seat.booth} seat in {seat.session} ({seat.when}) is given twice")
    }
  }

  by_person = entries.group_by(entry => name_key(entry.interpreter))
  Bookings { entries, by_person }
}

// Some booked seat has exactly this session's name and time, whoever its person is.
pub spec fn Bookings.has_seat_in(self, session: Name, when: Period) -> Bool {
  any entry in @entries {
    any seat in entry.seats {
      name_key(seat.session) == name_key(session) and seat.when == when
    }
  }
}

// The person's booked days, even those that have lapsed.
pub fn Bookings.held_by(self, person: Interpreter) -> List<Booking> {
  @by_person.get(name_key(person.name)) else []
}

fn Booking.refusal(self, mistake: Str) -> InvalidInput {
  InvalidInput { message: "{@interpreter} on {@date}: {mistake}" }
}

data BookingsFile { bookings: List<Booking> }

BookingsFile is Json { is_saved = true }

pub fn parse(source: [u8]) -> Bookings {
  file = json.decode_strict<BookingsFile>(source) catch e { fail InvalidInput { message: "{e}" } }
  Bookings.of(file.bookings)
}

pub fn write(bookings: [Booking]) -> Text {
  json.pretty(json.encode(BookingsFile { bookings })) + "\n"
}
