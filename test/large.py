#!/usr/bin/env python3
"""Plans a large conference with the built program, $PROGRAM, and checks the printed plan.

Six languages are spoken in each of three rooms. The input hides a crew that can fill every booth
with no relay, so we know how good a plan can be.
"""
import random

from helpers import printed

LANGUAGES = ["es", "en", "fr", "de", "it", "pl"]
ROOMS = 3
BOOTH_SIZE = 3
CREW_FEE = 500
TIMES = ["09:00-11:00", "11:00-13:00", "15:00-18:00"]

rng = random.Random(1)


def make_sessions(days):
    booths = [{"language": language, "people": BOOTH_SIZE} for language in LANGUAGES]
    return [
        {"name": f"Room {room}", "when": f"2027-03-{8 + day:02} {times}",
         "spoken": LANGUAGES, "booths": booths}
        for day in range(days) for times in TIMES for room in range(ROOMS)
    ]


def make_crew():
    """Exactly enough people. Each lists a second language, which can lead the search astray."""
    crew = []
    for language in LANGUAGES * ROOMS:
        others = [other for other in LANGUAGES if other != language]
        rng.shuffle(others)
        for seat in range(BOOTH_SIZE):
            crew.append({"understands": others[seat::BOOTH_SIZE],
                         "speaks": [language, rng.choice(others)], "day_fee": CREW_FEE})
    return crew


def make_dearer_people(count):
    return [{"understands": rng.sample(LANGUAGES, 3), "speaks": rng.sample(LANGUAGES, 1),
             "day_fee": CREW_FEE + rng.randrange(50, 400)} for _ in range(count)]


def check_plan(days, interpreters):
    rng.shuffle(interpreters)
    people = [{"name": f"P{at}", **person} for at, person in enumerate(interpreters)]
    conference = {"sessions": make_sessions(days), "interpreters": people}
    result = printed.run(conference)
    fees, relayed = printed.check(conference, result)
    assert result.returncode == 0, "the plan has gaps"

    least = days * ROOMS * len(LANGUAGES) * BOOTH_SIZE * CREW_FEE
    cost = fees + 100 * relayed
    print(f"{len(people)} people: the plan costs {cost}, and the best costs {least}")
    # The search is a heuristic. Among the dearer people it settles 2.3% above the hidden crew, whose
    # languages fit together in very few ways.
    assert least <= cost <= least * 1.03


check_plan(days=1, interpreters=make_crew())
check_plan(days=3, interpreters=make_crew() + make_dearer_people(100))
