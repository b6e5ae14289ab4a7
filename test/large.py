#!/usr/bin/env python3
"""Plans a large conference with the built program, $PROGRAM, and checks the printed plan.

Six languages are spoken in each of three rooms. The input hides a crew that can fill every booth
with no relay, so we know how good a plan can be.
"""
import json
import os
import random
import re
import subprocess

LANGUAGES = ["es", "en", "fr", "de", "it", "pl"]
ROOMS = 3
BOOTH_SIZE = 3
CREW_FEE = 500
TIMES = ["09:00-11:00", "11:00-13:00", "15:00-18:00"]

rng = random.Random(1)


def make_sessions(days):
    booths = [{"language": language, "people": BOOTH_SIZE} for language in LANGUAGES]
    return [
        {"name": f"Room {room}", "when": f"2027-03-{8 + day:02} {times}",
         "spoken": LANGUAGES, "booths": booths}
        for day in range(days) for times in TIMES for room in range(ROOMS)
    ]


def make_crew():
    """Exactly enough people. Each lists a second language, which can lead the search astray."""
    crew = []
    for language in LANGUAGES * ROOMS:
        others = [other for other in LANGUAGES if other != language]
        rng.shuffle(others)
        for seat in range(BOOTH_SIZE):
            crew.append({"understands": others[seat::BOOTH_SIZE],
                         "speaks": [language, rng.choice(others)], "day_fee": CREW_FEE})
    return crew


def make_dearer_people(count):
    return [{"understands": rng.sample(LANGUAGES, 3), "speaks": rng.sample(LANGUAGES, 1),
             "day_fee": CREW_FEE + rng.randrange(50, 400)} for _ in range(count)]


def rows(table):
    return [re.split(r"  +", line) for line in table.splitlines()[1:]]


def check_session(booth_table, route_table, people):
    """Returns the names in the booths, and the number of relayed pairs."""
    teams = {language: [] for language in LANGUAGES}
    for language, name, _ in rows(booth_table):
        assert language in people[name]["speaks"], (name, language)
        teams[language].append(name)
    assert all(len(team) == BOOTH_SIZE for team in teams.values()), teams

    def able(source, target):
        return sum(source in people[name]["understands"] for name in teams[target])

    relayed = 0
    assert [row[0] for row in rows(route_table)] == LANGUAGES
    for source, *cells in rows(route_table):
        assert len(cells) == len(LANGUAGES)
        for target, cell in zip(LANGUAGES, cells):
            if source == target:
                assert cell == "floor"
                continue
            if cell.startswith("via "):
                pivot = cell[4:].rstrip("*")
                count = min(able(source, pivot), able(pivot, target))
                relayed += 1
            else:
                assert cell.rstrip("*") == "direct", cell
                count = able(source, target)
            assert count > 0 and cell.endswith("*") == (count == 1), (source, target, cell)
    return [name for team in teams.values() for name in team], relayed


def check_plan(days, interpreters):
    rng.shuffle(interpreters)
    people = {f"P{at}": {"name": f"P{at}", **person} for at, person in enumerate(interpreters)}
    sessions = make_sessions(days)
    source = json.dumps({"sessions": sessions, "interpreters": list(people.values())})
    output = subprocess.run([os.environ["PROGRAM"], "-"], input=source, encoding="utf-8",
                            stdout=subprocess.PIPE, check=True).stdout
    blocks = output.split("\n\n")

    booked, days_worked, relayed = set(), set(), 0
    for at, session in enumerate(sessions):
        heading, booth_table, route_table = blocks[3 * at:3 * at + 3]
        assert heading == f"== {session['name']}, {session['when']} ==", heading
        names, relayed_here = check_session(booth_table, route_table, people)
        relayed += relayed_here
        for name in names:
            assert (name, session["when"]) not in booked, f"{name} is booked twice"
            booked.add((name, session["when"]))
            days_worked.add((name, session["when"].split()[0]))

    fees = sum(people[name]["day_fee"] for name, _ in days_worked)
    assert rows(blocks[-2])[-1] == ["Total", f"{fees}.00"]
    assert f" {relayed} by relay, 0 uncovered" in blocks[-1]

    least = days * ROOMS * len(LANGUAGES) * BOOTH_SIZE * CREW_FEE
    cost = fees + 100 * relayed
    print(f"{len(people)} people: the plan costs {cost}, and the best costs {least}")
    # The search is a heuristic. Among the dearer people it settles 2.3% above the hidden crew, whose
    # languages fit together in very few ways.
    assert least <= cost <= least * 1.03


check_plan(days=1, interpreters=make_crew())
check_plan(days=3, interpreters=make_crew() + make_dearer_people(100))
