#!/usr/bin/env python3
"""Plans drawn conferences with the built program, and checks all that it prints for each.

A failure prints its input. To try more seeds, pass a count: PROGRAM=tmp/booths test/drawn.py 20000
"""
import json
import random
import re

from helpers import program
from helpers.checking import check_seeds, expect, expect_each_kind
from helpers.conferences import LANGUAGES, draw_conference

# The draws have to reach each of these, or a part of the output would go unchecked.
KINDS = [
    r" direct\*", r" direct\s", r" via \w+\*", r" via \w+\s", r" UNCOVERED", r" EMPTY",
    r"\w, the \w+ booth", r"  the \w+ booth", r"booth, the \w+ booth",
    r"too few who work into", r"are free and can follow", r"have no path", r"couldn't be seated",
    r"  2 +\d+\.\d\d\n", r"\.0[1-9]\n", r"Total +0\.00",
    r"\A[^!]*\Z",                     # No gaps.
    r"(?s)\A(?!.*EMPTY).*UNCOVERED",  # The only gaps are pairs.
    r"(?s)\A[^!]*== Session 1.*!",    # The first session has no gaps, but a later one has.
    r"(?s)!.*== Session [^!]*\Z",     # And the other way around.
]


def in_mixed_case(rng, conference):
    codes = "|".join(LANGUAGES)
    return json.loads(re.sub(f'"({codes})"', lambda code: rng.choice([code[0], code[0].upper()]),
                             json.dumps(conference)))


def check_seed(seed):
    """Returns the output."""
    rng = random.Random(seed)
    conference = draw_conference(rng)
    options = ["--relay-cost", rng.choice(["0", "100", "5000"])]
    output = program.plan(conference, *options).stdout
    if seed % 10 == 0:
        # A second run gives the same plan, whatever the case of its languages.
        expect(program.run(in_mixed_case(rng, conference), *options).stdout, output)
    return output


expect_each_kind(KINDS, check_seeds(check_seed, 1000))
