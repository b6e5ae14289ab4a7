#!/usr/bin/env python3
"""Plans a large day again with the built program, $PROGRAM, after each kind of change.

It has to keep every seat that it can, and take about as much CPU time as planning afresh, or less.
"""
from helpers import program
from helpers.checking import expect
from helpers.conferences import LANGUAGES
from helpers.large_day import TIMES, make_roster, make_sessions

MAX_SLOWDOWN = 2
ROSTER = make_roster()
SESSIONS = make_sessions([LANGUAGES] * 3)


def plan_without_gaps(sessions, people, booked=None):
    result = program.plan({"sessions": sessions, "interpreters": people}, booked=booked, save=True)
    assert result.exit_code == 0, "the plan has gaps"
    return result


FRESH = plan_without_gaps(SESSIONS, ROSTER)
BOOKED = FRESH.saved
SEATS = sum(len(entry["seats"]) for entry in BOOKED)


# Each change returns its sessions, people and bookings, and the fewest seats that it can release.
def cancellations():
    gone = {entry["interpreter"] for entry in BOOKED[::10]}
    return SESSIONS, [person for person in ROSTER if person["name"] not in gone], BOOKED, 0


def new_language():
    """Only one person understands it, and they aren't booked, so one seat has to go to them."""
    newcomer = {"name": "Amal", "understands": ["ar"] + LANGUAGES, "speaks": ["es"], "day_fee": 900}
    relays = [{**person, "understands": person["understands"] + ["es"]} for person in ROSTER]
    sessions = [{**SESSIONS[0], "spoken": LANGUAGES + ["ar"]}] + SESSIONS[1:]
    return sessions, relays + [newcomer], BOOKED, 1


def renamed_sessions():
    return [{**one, "name": f"New {one['name']}"} for one in SESSIONS], ROSTER, BOOKED, SEATS


def late_day():
    later = dict(zip(TIMES, ["09:15-11:15", "11:15-13:15", "15:15-18:15"]))
    sessions = [{**one, "when": f"2027-03-08 {later[one['when'][11:]]}"} for one in SESSIONS]
    return sessions, ROSTER, BOOKED, 0


def overrun():
    """The first sessions run into the second, so whoever is booked for both has to lose a seat."""
    first, second = (f"2027-03-08 {times}" for times in TIMES[:2])
    sessions = [{**one, "when": "2027-03-08 09:15-11:15"} if one["when"] == first else one
                for one in SESSIONS]
    clashes = sum({first, second} <= {seat["when"] for seat in entry["seats"]} for entry in BOOKED)
    spares = [{**person, "name": f"Spare {person['name']}"} for person in ROSTER]
    return sessions, ROSTER + spares, BOOKED, clashes


def everyone_booked_everywhere():
    seats = [{"session": session["name"], "when": session["when"], "booth": language}
             for session in SESSIONS for language in LANGUAGES]
    booked = [{"interpreter": person["name"], "date": "2027-03-08", "fee": 500, "seats": seats}
              for person in ROSTER]
    return SESSIONS, ROSTER, booked, len(ROSTER) * len(seats) - SEATS


expect(plan_without_gaps(SESSIONS, ROSTER, BOOKED).saved, BOOKED)
for change in [cancellations, new_language, renamed_sessions, late_day, overrun,
               everyone_booked_everywhere]:
    sessions, people, booked, fewest_released = change()
    again = plan_without_gaps(sessions, people, booked)
    slowdown = again.cpu_seconds / FRESH.cpu_seconds
    print(f"{change.__name__}: {slowdown:.1f} times as long as planning afresh")
    expect(again.released_seats(), fewest_released)
    assert slowdown <= MAX_SLOWDOWN
