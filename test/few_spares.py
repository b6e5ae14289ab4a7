#!/usr/bin/env python3
"""Plans days with few people to spare again after cancellations, with the built program.

Filling a seat then takes a long chain of moves, which may lose seats on the way. printed.check
tries every way to win one back by putting a person back or swapping two.

To try more seeds, pass a count: PROGRAM=tmp/booths test/few_spares.py 5000
"""
import random
import sys

from helpers import planted

STAGGERED = ["09:00-11:00", "10:00-12:00", "11:00-13:00", "09:00-13:00"]


def check_seed(seed):
    """Returns the number of released seats."""
    rng = random.Random(seed)
    times = rng.choice([["15:00-18:00"], STAGGERED])
    rooms = [planted.draw_room(rng, f"R{at}", rng.choice(times), booths=rng.randint(3, 4), size=2)
             for at in range(rng.randint(3, 6))]
    people = planted.members(rooms)
    rng.shuffle(people)
    gone = rng.randint(2, 4)
    people = people[gone:] + [planted.draw_person(rng, f"Spare {at}", rng.choice(planted.LANGUAGES))
                              for at in range(gone + rng.randint(0, 2))]
    rng.shuffle(people)
    try:
        return planted.plan_again([room[0] for room in rooms], people, planted.bookings(rooms))[2]
    except Exception:
        print(f"seed {seed}")
        raise


released = [check_seed(seed) for seed in range(int(sys.argv[1]) if sys.argv[1:] else 400)]
assert sum(count >= 5 for count in released) > len(released) / 20, "too few days needed a long chain of moves"
