"""Draws small conferences of every shape, which often can't be fully staffed."""
LANGUAGES = ["es", "en", "fr", "de", "it", "pl"]
DATES = ["2027-03-08", "2027-03-09", "2028-03-08"]
TIMES = [" 09:00-11:00", " 10:59-12:00", " 11:00-13:00", " 15:00-24:00", ""]
NAMES = ["Inés", "Tom", "Zofia", "Jean-Luc", "Ana María"]


def draw_session(rng, name, languages, dates):
    spoken = rng.sample(languages, rng.randint(1, len(languages)))
    targets = [language for language in languages if spoken != [language]]
    booths = [{"language": language, "people": rng.choice([1, 1, 2, 2, 3])}
              for language in rng.sample(targets, rng.randint(1, len(targets)))]
    when = rng.choice(dates) + rng.choice(TIMES)
    return {"name": name, "when": when, "spoken": spoken, "booths": booths}


def draw_person(rng, name, languages, dates):
    # A language may be listed twice, and either list may be empty.
    person = {"name": name,
              "understands": rng.choices(languages, k=rng.choice([0, 1, 1, 2, 2, 3])),
              "speaks": rng.choices(languages, k=rng.choice([0, 1, 1, 2, 2, 3])),
              "day_fee": rng.choice([0, 500, 500, 600.05, rng.randrange(100_000) / 100])}
    while rng.random() < 0.2:
        person.setdefault("away", []).append(rng.choice(dates) + rng.choice(TIMES))
    return person


def draw_conference(rng):
    languages = rng.sample(LANGUAGES, rng.randint(2, 6))
    dates = DATES[:rng.randint(1, 3)]
    return {
        "sessions": [draw_session(rng, f"Session {at}", languages, dates)
                     for at in range(rng.randint(1, 4))],
        "interpreters": [draw_person(rng, f"{rng.choice(NAMES)} {at}", languages, dates)
                         for at in range(rng.randint(0, 30))],
    }
