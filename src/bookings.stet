// What the agency has confirmed with its people, as it's saved from one plan to the next.
import json { Json }
import time
import ./conference { Language, Name, Price, Session }
import ./period { Period }

pub data Seat { session: Name, when: Period, booth: Language }

pub fn Seat.of(session: Session, booth: Language) -> Seat {
  Seat { session: session.name, when: session.when, booth }
}

// One person's paid day.
pub data Booking { interpreter: Name, date: time.Date, fee: Price, seats: List<Seat> }

data BookingsFile { bookings: List<Booking> }

BookingsFile is Json { is_saved = true }

pub fn write(bookings: [Booking]) -> Text {
  json.pretty(json.encode(BookingsFile { bookings })) + "\n"
}
