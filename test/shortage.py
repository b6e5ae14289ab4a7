#!/usr/bin/env python3
"""Checks that the built program, $PROGRAM, isn't much slower on a day that it can't staff.

Each day is compared with an ordinary one of the same size, by CPU time, so the machine's speed and
load don't matter.
"""
import random
import resource

import printed

LANGUAGES = ["es", "en", "fr", "de", "it", "pl"]
TIMES = ["09:00-11:00", "11:00-13:00", "15:00-18:00"]
MAX_SLOWDOWN = 10

rng = random.Random(1)
ROSTER = [{"name": f"P{at}", "understands": rng.sample(LANGUAGES, 3),
           "speaks": rng.sample(LANGUAGES, rng.choice([1, 1, 2])),
           "day_fee": rng.randrange(400, 900, 10)} for at in range(120)]


def plan_day(rooms, people):
    """`rooms` has each room's spoken languages. Returns the CPU seconds and the empty booths."""
    booths = [{"language": language, "people": 3} for language in LANGUAGES]
    sessions = [{"name": f"Room {at}", "when": f"2027-03-08 {times}", "spoken": spoken,
                 "booths": booths} for times in TIMES for at, spoken in enumerate(rooms)]
    conference = {"sessions": sessions, "interpreters": people}
    before = resource.getrusage(resource.RUSAGE_CHILDREN).ru_utime
    result = printed.run(conference)
    seconds = resource.getrusage(resource.RUSAGE_CHILDREN).ru_utime - before
    printed.check(conference, result)
    return seconds, result.stdout.count("EMPTY")


def check_day(title, rooms, people, unstaffed_rooms):
    seconds, empty = plan_day(rooms, people)
    slowdown = seconds / ordinary_seconds
    print(f"{title}: {slowdown:.1f} times as long as an ordinary day")
    printed.expect(empty, unstaffed_rooms * len(TIMES) * len(LANGUAGES))
    assert slowdown <= MAX_SLOWDOWN, f"{title}: too slow"


ordinary_seconds, _ = plan_day([LANGUAGES] * 3, ROSTER)
check_day("misspelled languages", [LANGUAGES, LANGUAGES, ["spa", "eng"]], ROSTER, unstaffed_rooms=1)
