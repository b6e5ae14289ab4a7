"""A large day, on which each room has three sessions and a booth for every language."""
import random

from .conferences import LANGUAGES

TIMES = ["09:00-11:00", "11:00-13:00", "15:00-18:00"]
BOOTH_SIZE = 3


def make_sessions(rooms, date="2027-03-08"):
    """`rooms` has each room's spoken languages."""
    booths = [{"language": language, "people": BOOTH_SIZE} for language in LANGUAGES]
    return [{"name": f"Room {at}", "when": f"{date} {times}", "spoken": spoken, "booths": booths}
            for times in TIMES for at, spoken in enumerate(rooms)]


def make_roster():
    """Plenty of people for three rooms. They're always the same."""
    rng = random.Random(1)
    return [{"name": f"P{at}", "understands": rng.sample(LANGUAGES, 3),
             "speaks": rng.sample(LANGUAGES, rng.choice([1, 1, 2])),
             "day_fee": rng.randrange(400, 900, 10)} for at in range(120)]
