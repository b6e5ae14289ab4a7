#!/usr/bin/env python3
"""Checks that the built program, $PROGRAM, isn't much slower on a day that it can't staff.

Each day is compared with an ordinary one of the same size, by CPU time, so the machine's speed and
load don't matter.
"""
import random
import resource

from helpers import printed

LANGUAGES = ["es", "en", "fr", "de", "it", "pl"]
TIMES = ["09:00-11:00", "11:00-13:00", "15:00-18:00"]
MAX_SLOWDOWN = 10

rng = random.Random(1)
ROSTER = [{"name": f"P{at}", "understands": rng.sample(LANGUAGES, 3),
           "speaks": rng.sample(LANGUAGES, rng.choice([1, 1, 2])),
           "day_fee": rng.randrange(400, 900, 10)} for at in range(120)]


def plan_day(rooms, people):
    """`rooms` has each room's spoken languages. Returns the CPU seconds and the empty booths."""
    booths = [{"language": language, "people": 3} for language in LANGUAGES]
    sessions = [{"name": f"Room {at}", "when": f"2027-03-08 {times}", "spoken": spoken,
                 "booths": booths} for times in TIMES for at, spoken in enumerate(rooms)]
    conference = {"sessions": sessions, "interpreters": people}
    before = resource.getrusage(resource.RUSAGE_CHILDREN).ru_utime
    result = printed.run(conference)
    seconds = resource.getrusage(resource.RUSAGE_CHILDREN).ru_utime - before
    printed.check(conference, result)
    return seconds, result.stdout.count("EMPTY")


def arabic_into_spanish(count):
    return [{"name": f"A{at}", "understands": ["ar"], "speaks": ["es"], "day_fee": 500}
            for at in range(count)]


def one_crew():
    return [{"name": f"C{at}", "understands": LANGUAGES, "speaks": [language], "day_fee": 500}
            for at, language in enumerate(LANGUAGES * 3)]


# Each way that a booth can stay empty: its rooms, its people, and how many rooms can be staffed.
ARABIC_ROOMS = [LANGUAGES, ["ar"], ["ar"]]
SHORT_DAYS = {
    "misspelled languages": ([LANGUAGES, LANGUAGES, ["spa", "eng"]], ROSTER, 2),
    "nobody follows any room": ([["ar"]] * 3, ROSTER, 0),
    "too few for the booth that the others relay from":
        (ARABIC_ROOMS, ROSTER + arabic_into_spanish(1), 1),
    "the only people who follow are in another room":
        (ARABIC_ROOMS, ROSTER + arabic_into_spanish(3), 2),
    "everyone is in another room": ([LANGUAGES] * 3, one_crew(), 1),
}

ordinary_seconds, _ = plan_day([LANGUAGES] * 3, ROSTER)
slowdowns = []
for title, (rooms, people, staffed_rooms) in SHORT_DAYS.items():
    seconds, empty = plan_day(rooms, people)
    slowdowns.append(seconds / ordinary_seconds)
    print(f"{title}: {slowdowns[-1]:.1f} times as long as an ordinary day")
    printed.expect(empty, (len(rooms) - staffed_rooms) * len(TIMES) * len(LANGUAGES))

assert max(slowdowns) <= MAX_SLOWDOWN
