#!/usr/bin/env python3
"""Plans drawn conferences with the built program, and checks all that it prints for each.

A failure prints its input. To try more seeds, pass a count: PROGRAM=tmp/booths test/drawn.py 20000
"""
import json
import random
import re
import sys

from helpers import printed

LANGUAGES = ["es", "en", "fr", "de", "it", "pl"]
DATES = ["2027-03-08", "2027-03-09", "2028-03-08"]
TIMES = [" 09:00-11:00", " 10:59-12:00", " 11:00-13:00", " 15:00-24:00", ""]
NAMES = ["Inés", "Tom", "Zofia", "Jean-Luc", "Ana María"]

# The draws have to reach each of these, or a part of the output would go unchecked.
KINDS = [
    r" direct\*", r" direct\s", r" via \w+\*", r" via \w+\s", r" UNCOVERED", r" EMPTY",
    r"\w, the \w+ booth", r"  the \w+ booth", r"booth, the \w+ booth",
    r"too few who work into", r"are free and can follow", r"have no path", r"couldn't be seated",
    r"  2 +\d+\.\d\d\n", r"\.0[1-9]\n", r"Total +0\.00",
    r"\A[^!]*\Z",                     # No gaps.
    r"(?s)\A(?!.*EMPTY).*UNCOVERED",  # The only gaps are pairs.
    r"(?s)\A[^!]*== Session 1.*!",    # The first session has no gaps, but a later one has.
    r"(?s)!.*== Session [^!]*\Z",     # And the other way around.
]


def draw_session(rng, name, languages, dates):
    spoken = rng.sample(languages, rng.randint(1, len(languages)))
    targets = [language for language in languages if spoken != [language]]
    booths = [{"language": language, "people": rng.choice([1, 1, 2, 2, 3])}
              for language in rng.sample(targets, rng.randint(1, len(targets)))]
    when = rng.choice(dates) + rng.choice(TIMES)
    return {"name": name, "when": when, "spoken": spoken, "booths": booths}


def draw_person(rng, name, languages, dates):
    # A language may be listed twice, and either list may be empty.
    person = {"name": name,
              "understands": rng.choices(languages, k=rng.choice([0, 1, 1, 2, 2, 3])),
              "speaks": rng.choices(languages, k=rng.choice([0, 1, 1, 2, 2, 3])),
              "day_fee": rng.choice([0, 500, 500, 600.05, rng.randrange(100_000) / 100])}
    while rng.random() < 0.2:
        person.setdefault("away", []).append(rng.choice(dates) + rng.choice(TIMES))
    return person


def draw_conference(rng):
    languages = rng.sample(LANGUAGES, rng.randint(2, 6))
    dates = DATES[:rng.randint(1, 3)]
    return {
        "sessions": [draw_session(rng, f"Session {at}", languages, dates)
                     for at in range(rng.randint(1, 4))],
        "interpreters": [draw_person(rng, f"{rng.choice(NAMES)} {at}", languages, dates)
                         for at in range(rng.randint(0, 30))],
    }


def in_mixed_case(rng, conference):
    codes = "|".join(LANGUAGES)
    return json.loads(re.sub(f'"({codes})"', lambda code: rng.choice([code[0], code[0].upper()]),
                             json.dumps(conference)))


def check_seed(seed):
    """Returns the output."""
    rng = random.Random(seed)
    conference = draw_conference(rng)
    options = ["--relay-cost", rng.choice(["0", "100", "5000"])]
    result = printed.run(conference, *options)
    try:
        printed.check(conference, result)
        if seed % 10 == 0:
            # A second run gives the same plan, whatever the case of its languages.
            again = printed.run(in_mixed_case(rng, conference), *options)
            printed.expect(again.stdout, result.stdout)
    except Exception:
        print(f"seed {seed}:", *options, json.dumps(conference), "\n" + result.stdout)
        raise
    return result.stdout


if __name__ == "__main__":
    outputs = [check_seed(seed) for seed in range(int(sys.argv[1]) if sys.argv[1:] else 1000)]
    for kind in KINDS:
        assert any(re.search(kind, output) for output in outputs), f"no plan had {kind}"
