#!/usr/bin/env python3
"""Plans a large conference with the built program, $PROGRAM, and checks the printed plan.

Six languages are spoken in each of three rooms. The input hides a crew that can fill every booth
with no relay, so we know how good a plan can be.
"""
import random

from helpers import program
from helpers.conferences import LANGUAGES
from helpers.large_day import BOOTH_SIZE, make_sessions

ROOMS = 3
CREW_FEE = 500

rng = random.Random(1)


def make_crew():
    """Exactly enough people. Each lists a second language, which can lead the search astray."""
    crew = []
    for language in LANGUAGES * ROOMS:
        others = [other for other in LANGUAGES if other != language]
        rng.shuffle(others)
        for seat in range(BOOTH_SIZE):
            crew.append({"understands": others[seat::BOOTH_SIZE],
                         "speaks": [language, rng.choice(others)], "day_fee": CREW_FEE})
    return crew


def make_dearer_people(count):
    return [{"understands": rng.sample(LANGUAGES, 3), "speaks": rng.sample(LANGUAGES, 1),
             "day_fee": CREW_FEE + rng.randrange(50, 400)} for _ in range(count)]


def check_plan(days, interpreters):
    rng.shuffle(interpreters)
    people = [{"name": f"P{at}", **person} for at, person in enumerate(interpreters)]
    sessions = [session for day in range(days)
                for session in make_sessions([LANGUAGES] * ROOMS, f"2027-03-{8 + day:02}")]
    result = program.plan({"sessions": sessions, "interpreters": people})
    assert result.exit_code == 0, "the plan has gaps"

    least = days * ROOMS * len(LANGUAGES) * BOOTH_SIZE * CREW_FEE
    cost = result.total_fees() + 100 * result.relayed_pairs()
    print(f"{len(people)} people: the plan costs {cost}, and the best costs {least}")
    # The search is a heuristic. Among the dearer people it settles 2.3% above the hidden crew, whose
    # languages fit together in very few ways.
    assert least <= cost <= least * 1.03


check_plan(days=1, interpreters=make_crew())
check_plan(days=3, interpreters=make_crew() + make_dearer_people(100))
