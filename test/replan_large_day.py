#!/usr/bin/env python3
"""Plans a large day again with the built program, $PROGRAM, after each kind of change.

It has to keep every seat that it can, and take about as much CPU time as planning afresh, or less.
"""
import json
import random
import resource

from helpers import printed

LANGUAGES = ["es", "en", "fr", "de", "it", "pl"]
TIMES = ["09:00-11:00", "11:00-13:00", "15:00-18:00"]
MAX_SLOWDOWN = 2

rng = random.Random(1)
ROSTER = [{"name": f"P{at}", "understands": rng.sample(LANGUAGES, 3),
           "speaks": rng.sample(LANGUAGES, rng.choice([1, 1, 2])),
           "day_fee": rng.randrange(400, 900, 10)} for at in range(120)]
SESSIONS = [{"name": f"Room {room}", "when": f"2027-03-08 {times}", "spoken": LANGUAGES,
             "booths": [{"language": language, "people": 3} for language in LANGUAGES]}
            for times in TIMES for room in range(3)]


def plan(sessions, people, booked=None):
    """Returns the CPU seconds, the number of released seats and the saved entries."""
    conference = {"sessions": sessions, "interpreters": people}
    with open("booked.json", "w") as file:
        json.dump({"bookings": booked}, file)
    options = [] if booked is None else ["--booked", "booked.json"]
    before = resource.getrusage(resource.RUSAGE_CHILDREN).ru_utime
    result = printed.run(conference, *options, "--save", "booked.json")
    seconds = resource.getrusage(resource.RUSAGE_CHILDREN).ru_utime - before
    with open("booked.json") as file:
        saved = json.load(file)["bookings"]
    printed.check(conference, result, booked, saved)
    assert result.returncode == 0, "the plan has gaps"
    return seconds, result.stdout.count("\nreleased"), saved


fresh_seconds, _, BOOKED = plan(SESSIONS, ROSTER)
SEATS = len(printed.places(BOOKED))


def cancellations():
    gone = {entry["interpreter"] for entry in BOOKED[::10]}
    return SESSIONS, [person for person in ROSTER if person["name"] not in gone], BOOKED, 0


def new_language():
    """Only one person understands it, and they aren't booked, so one seat has to go to them."""
    newcomer = {"name": "Amal", "understands": ["ar"] + LANGUAGES, "speaks": ["es"], "day_fee": 900}
    relays = [{**person, "understands": person["understands"] + ["es"]} for person in ROSTER]
    sessions = [{**SESSIONS[0], "spoken": LANGUAGES + ["ar"]}] + SESSIONS[1:]
    return sessions, relays + [newcomer], BOOKED, 1


def renamed_sessions():
    return [{**one, "name": f"New {one['name']}"} for one in SESSIONS], ROSTER, BOOKED, SEATS


def late_day():
    later = dict(zip(TIMES, ["09:15-11:15", "11:15-13:15", "15:15-18:15"]))
    sessions = [{**one, "when": f"2027-03-08 {later[one['when'][11:]]}"} for one in SESSIONS]
    return sessions, ROSTER, BOOKED, 0


def overrun():
    """The first sessions run into the second, so whoever is booked for both has to lose a seat."""
    first, second = (f"2027-03-08 {times}" for times in TIMES[:2])
    sessions = [{**one, "when": "2027-03-08 09:15-11:15"} if one["when"] == first else one
                for one in SESSIONS]
    clashes = sum({first, second} <= {seat["when"] for seat in entry["seats"]} for entry in BOOKED)
    spares = [{**person, "name": f"Spare {person['name']}"} for person in ROSTER]
    return sessions, ROSTER + spares, BOOKED, clashes


def everyone_booked_everywhere():
    seats = [{"session": session["name"], "when": session["when"], "booth": language}
             for session in SESSIONS for language in LANGUAGES]
    booked = [{"interpreter": person["name"], "date": "2027-03-08", "fee": 500, "seats": seats}
              for person in ROSTER]
    return SESSIONS, ROSTER, booked, len(ROSTER) * len(seats) - SEATS


printed.expect(plan(SESSIONS, ROSTER, BOOKED)[2], BOOKED)
for change in [cancellations, new_language, renamed_sessions, late_day, overrun,
               everyone_booked_everywhere]:
    sessions, people, booked, fewest_released = change()
    seconds, released, _ = plan(sessions, people, booked)
    print(f"{change.__name__}: {seconds / fresh_seconds:.1f} times as long as planning afresh")
    printed.expect(released, fewest_released)
    assert seconds <= MAX_SLOWDOWN * fresh_seconds
