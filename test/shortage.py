#!/usr/bin/env python3
"""Checks that the built program, $PROGRAM, isn't much slower on a day that it can't staff.

Each day is compared with an ordinary one of the same size, by CPU time, so the machine's speed and
load don't matter.
"""
from helpers import program
from helpers.checking import expect
from helpers.conferences import LANGUAGES
from helpers.large_day import TIMES, make_roster, make_sessions

MAX_SLOWDOWN = 10
ROSTER = make_roster()


def plan_day(rooms, people):
    return program.plan({"sessions": make_sessions(rooms), "interpreters": people})


def arabic_into_spanish(count):
    return [{"name": f"A{at}", "understands": ["ar"], "speaks": ["es"], "day_fee": 500}
            for at in range(count)]


def one_crew():
    return [{"name": f"C{at}", "understands": LANGUAGES, "speaks": [language], "day_fee": 500}
            for at, language in enumerate(LANGUAGES * 3)]


# Each way that a booth can stay empty: its rooms, its people, and how many rooms can be staffed.
ARABIC_ROOMS = [LANGUAGES, ["ar"], ["ar"]]
SHORT_DAYS = {
    "misspelled languages": ([LANGUAGES, LANGUAGES, ["spa", "eng"]], ROSTER, 2),
    "nobody follows any room": ([["ar"]] * 3, ROSTER, 0),
    "too few for the booth that the others relay from":
        (ARABIC_ROOMS, ROSTER + arabic_into_spanish(1), 1),
    "the only people who follow are in another room":
        (ARABIC_ROOMS, ROSTER + arabic_into_spanish(3), 2),
    "everyone is in another room": ([LANGUAGES] * 3, one_crew(), 1),
}

ordinary = plan_day([LANGUAGES] * 3, ROSTER)
slowdowns = []
for title, (rooms, people, staffed_rooms) in SHORT_DAYS.items():
    short = plan_day(rooms, people)
    slowdowns.append(short.cpu_seconds / ordinary.cpu_seconds)
    print(f"{title}: {slowdowns[-1]:.1f} times as long as an ordinary day")
    expect(short.empty_booths(), (len(rooms) - staffed_rooms) * len(TIMES) * len(LANGUAGES))

assert max(slowdowns) <= MAX_SLOWDOWN
