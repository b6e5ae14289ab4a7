// What a plan costs, with the booked days that are still owed.
import time
import ./bookings { Booking, Seat }
import ./conference { Interpreter, name_key }
import ./plan { Plan, sits_in }
import ./commitments { Commitments, is_current_time, is_owed }

pub data Fee { days: Size, cents: i128 }

pub spec fn works_on(date: time.Date, name: Str, plan: Plan) -> Bool {
  any staffed in plan.sessions { staffed.session.when.date == date and sits_in(staffed, name) }
}

pub spec fn is_owed_for(date: time.Date, person: Interpreter, commitments: Commitments) -> Bool {
  any entry in commitments.booked.entries {
    entry.date == date and is_owed(entry, person, commitments)
  }
}

pub spec fn is_paid(person: Interpreter, plan: Plan, commitments: Commitments) -> Bool {
  (any staffed in plan.sessions { sits_in(staffed, person.name) })
    or any entry in commitments.booked.entries { is_owed(entry, person, commitments) }
}

// It's this person's day, and they're seated at the time that one of its seats has now.
spec fn has_kept_seat(
  entry: Booking,
  person: Interpreter,
  plan: Plan,
  commitments: Commitments,
) -> Bool {
  name_key(entry.interpreter) == name_key(person.name) and any seat in entry.seats {
    any staffed in plan.sessions {
      is_current_time(staffed.session.when, seat, commitments.sessions, commitments.booked)
        and any team in staffed.teams { team.members.has(person) }
    }
  }
}

proof fn a_kept_seat_is_owed(
  entry: Booking,
  person: Interpreter,
  plan: Plan,
  commitments: Commitments,
) {
  claim if has_kept_seat(entry, person, plan, commitments) { is_owed(entry, person, commitments) }
}

pub fn fee_of(person: Interpreter, plan: Plan, commitments: Commitments) -> Fee {
  claim result.days == paid_days(person, plan, commitments).size
  claim result.cents == paid_days(person, plan, commitments).sum(day => day.fee.units)

  // Nobody works for nothing, and nobody is paid for staying at home unless they're owed it.
  claim (result.days > 0) == is_paid(person, plan, commitments)

  days = paid_days(person, plan, commitments)
  Fee { days: days.size, cents: days.sum(day => i128(day.fee.units)) }
}

// Every paid day, in the order of the interpreters and then by date.
pub fn bookings_of(
  plan: Plan,
  interpreters: [Interpreter],
  commitments: Commitments,
) -> List<Booking> {
  interpreters.flat_map(person => paid_days(person, plan, commitments))
}

fn paid_days(person: Interpreter, plan: Plan, commitments: Commitments) -> List<Booking> {
  // Each day that's worked or owed is paid exactly once, and no other day is.
  claim result.all_distinct(day => day.date)
  claim every date: time.Date {
    (any day in result { day.date == date })
      == (works_on(date, person.name, plan) or is_owed_for(date, person, commitments))
  }

  claim every day in result {
    day.interpreter == person.name
      and day.seats.is_empty() == not works_on(day.date, person.name, plan)
      and (is_owed_for(day.date, person, commitments) or day.fee == person.day_fee)
      and every entry in commitments.booked.entries {
        if entry.date == day.date and is_owed(entry, person, commitments) { day.fee == entry.fee }
      }
  }

  // A day with a kept seat is paid at its booked fee, whatever the rule for lapsing says.
  claim every day in result {
    every entry in commitments.booked.entries {
      if entry.date == day.date and has_kept_seat(entry, person, plan, commitments) {
        day.fee == entry.fee
      }
    }
  }

  seats = seats_of(person.name, plan)
  owed = commitments.owed_to(person)
  prove every date: time.Date {
    (any seat in seats { seat.when.date == date }) == works_on(date, person.name, plan)
  }

  prove every date: time.Date {
    (any entry in owed { entry.date == date }) == is_owed_for(date, person, commitments)
  }

  prove every entry in commitments.booked.entries {
    if has_kept_seat(entry, person, plan, commitments) { is_owed(entry, person, commitments) }
  } by {
    a_kept_seat_is_owed(entry, person, plan, commitments)
  }

  prove every first in owed {
    every second in owed {
      if first.date == second.date { first.fee == second.fee }
    }
  }

  dates_of(seats, owed).map(date => Booking {
    interpreter: person.name,
    date,
    fee: owed.first_where(entry => entry.date == date)?.fee else person.day_fee,
    seats: seats.filter(seat => seat.when.date == date),
  })
}

fn dates_of(seats: [Seat], owed: [Booking]) -> List<time.Date> {
  claim result.all_distinct(date => date)
  claim every date: time.Date {
    result.has(date)
      == ((any seat in seats { seat.when.date == date })
        or any entry in owed { entry.date == date })
  }

  Set.of(seats.map(seat => seat.when.date) + owed.map(entry => entry.date)).keys().sorted()
}

fn seats_of(name: Str, plan: Plan) -> List<Seat> {
  claim every seat in result {
    any staffed in plan.sessions {
      any team in staffed.teams {
        seat == Seat.of(staffed.session, team.language)
          and any member in team.members { member.name == name }
      }
    }
  }

  claim every staffed in plan.sessions {
    every team in staffed.teams {
      if any member in team.members { member.name == name } {
        result.has(Seat.of(staffed.session, team.language))
      }
    }
  }

  var seats = List<Seat>()
  for staffed in plan.sessions {
    for team in staffed.teams {
      if team.members.any(member => member.name == name) {
        seats.push(Seat.of(staffed.session, team.language))
      }
    }
  }

  seats
}
