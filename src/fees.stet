// What a plan costs.
import time
import ./bookings { Booking, Seat }
import ./conference { Interpreter }
import ./plan { Plan, sits_in }

pub data Fee { days: Size, cents: i128 }

pub fn fee_of(person: Interpreter, plan: Plan) -> Fee {
  claim result.days == days_worked(person.name, plan).size
  claim result.cents == result.days * person.day_fee.units

  // Nobody works for nothing, and nobody is paid for staying at home.
  claim (result.days > 0) == any staffed in plan.sessions { sits_in(staffed, person.name) }

  dates = days_worked(person.name, plan)
  days = dates.size

  // If there are any dates, the first of them has a session that the person sits in.
  prove if days > 0 { dates.has(dates.keys()[0]) }
  Fee { days, cents: i128(person.day_fee.units) * days }
}

// What's saved of a plan: every paid day, in the order of the interpreters and then by date.
pub fn bookings_of(plan: Plan, interpreters: [Interpreter]) -> List<Booking> {
  interpreters.flat_map(person => paid_days(person, plan))
}

pub fn paid_days(person: Interpreter, plan: Plan) -> List<Booking> {
  seats = seats_of(person.name, plan)
  days_worked(person.name, plan).keys().sorted().map(date => Booking {
    interpreter: person.name,
    date,
    fee: person.day_fee,
    seats: seats.filter(seat => seat.when.date == date),
  })
}

fn seats_of(name: Str, plan: Plan) -> List<Seat> {
  var seats = List<Seat>()
  for staffed in plan.sessions {
    for team in staffed.teams {
      if team.members.any(member => member.name == name) {
        seats.push(Seat.of(staffed.session, team.language))
      }
    }
  }

  seats
}

fn days_worked(name: Str, plan: Plan) -> Set<time.Date> {
  claim every date: time.Date {
    result.has(date) == any staffed in plan.sessions {
      staffed.session.when.date == date and sits_in(staffed, name)
    }
  }

  var days = Set<time.Date>()
  for staffed in plan.sessions {
    if staffed.count_seats(name) > 0 { days.add(staffed.session.when.date) }
  }

  days
}
