#!/usr/bin/env python3
"""Plans days with few people to spare again after cancellations, with the built program.

Filling a seat then takes a long chain of moves, which may lose seats on the way. lost_seats.py
tries every way to win one back by putting a person back or swapping two.

To try more seeds, pass a count: PROGRAM=tmp/booths test/few_spares.py 5000
"""
import random

from helpers import planted, program
from helpers.checking import check_seeds
from helpers.conferences import LANGUAGES

STAGGERED = ["09:00-11:00", "10:00-12:00", "11:00-13:00", "09:00-13:00"]


def check_seed(seed):
    """Returns the number of released seats."""
    rng = random.Random(seed)
    times = rng.choice([["15:00-18:00"], STAGGERED])
    rooms = [planted.draw_room(rng, f"R{at}", rng.choice(times), booths=rng.randint(3, 4), size=2)
             for at in range(rng.randint(3, 6))]
    people = planted.members(rooms)
    rng.shuffle(people)
    gone = rng.randint(2, 4)
    people = people[gone:] + [planted.draw_person(rng, f"Spare {at}", rng.choice(LANGUAGES))
                              for at in range(gone + rng.randint(0, 2))]
    rng.shuffle(people)
    conference = {"sessions": [session for session, _ in rooms], "interpreters": people}
    return program.plan(conference, booked=planted.bookings(rooms)).released_seats()


long_chains = [released >= 5 for released in check_seeds(check_seed, 400)]
assert sum(long_chains) > len(long_chains) / 20, "too few days needed a long chain of moves"
