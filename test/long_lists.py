#!/usr/bin/env python3
"""Checks that the built program doesn't replace a booked person to save money or relay.

In each drawn day, people leave whom others relayed from. A dear double could stand in for each, but
they're hidden in a long list of cheap people who couldn't.

To try more seeds, pass a count: PROGRAM=tmp/booths test/long_lists.py 2000
"""
import random

from helpers import planted, program, rules
from helpers.checking import check_seeds, expect
from helpers.conferences import LANGUAGES


def without(teams, gone):
    return {into: [person for person in teams[into] if person not in gone] for into in teams}


def draw_room(rng, name):
    """Returns a session, its teams, and people whose leaving takes work away but no path."""
    while True:
        session, teams = planted.draw_room(rng, name, "09:30-13:00", rng.randint(4, 5), size=3)
        gone = []
        for person in planted.members([(session, teams)]):
            # Some of those who follow the floor understand more, which leaves paths to spare.
            if set(person["understands"]) & set(session["spoken"]) and rng.random() < 0.6:
                person["understands"] += rng.sample(LANGUAGES, 2)
        for person in planted.members([(session, teams)]):
            before, after = without(teams, gone), without(teams, gone + [person])
            if (rules.count_uncovered(session, after) == 0
                    and planted.count_idle(session, after) > planted.count_idle(session, before)):
                gone.append(person)
        if gone:
            return session, teams, gone


def draw_cheap_people(rng, session, teams):
    """For each booth, people who could work in it, but would give nobody a relay."""
    for into, team in teams.items():
        drawn = [{**planted.draw_person(rng, "", into), "speaks": [into]} for _ in range(30)]
        kinds = [person for person in drawn
                 if planted.count_idle(session, {**teams, into: team + [person]})
                 == planted.count_idle(session, teams)][:rng.choice([1, 3, 30])]
        for at in range(rng.choice([200, 1000]) if len(team) < 3 else 2):
            if kinds:
                yield {**rng.choice(kinds), "name": f"Cheap {session['name']} {into}{at}",
                       "day_fee": rng.randrange(300, 600, 10)}


def check_seed(seed):
    rng = random.Random(seed)
    sessions, people, booked, doubles = [], [], [], []
    for at in range(rng.randint(1, 2)):
        session, teams, gone = draw_room(rng, f"R{at}")
        rest = without(teams, gone)
        sessions.append(session)
        booked += planted.bookings([(session, teams)])
        people += [*planted.members([(session, rest)]), *draw_cheap_people(rng, session, rest)]
        doubles += [{**one, "name": f"Double {one['name']}", "day_fee": 1400} for one in gone]

    # Half the time a double is also wanted in a new session, where only a dearer person would do.
    if rng.random() < 0.5:
        into = doubles[0]["speaks"][0]
        doubles[0]["understands"] = doubles[0]["understands"] + ["ar"]
        doubles.append({"name": "Amal", "understands": ["ar"], "speaks": [into], "day_fee": 3000})
        sessions.append({**sessions[0], "name": "New", "spoken": ["ar"],
                         "booths": [{"language": into, "people": 1}]})

    people += doubles
    rng.shuffle(people)
    options = ["--relay-cost", rng.choice(["0", "100", "5000"])]
    result = program.plan({"sessions": sessions, "interpreters": people}, *options, booked=booked)
    expect(result.gaps(), (0, 0))
    expect(result.released_seats(), 0)


check_seeds(check_seed, 60)
