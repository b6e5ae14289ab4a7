"""Draws days that are fully staffed and booked, for scripts to change and plan again."""
from . import rules
from .conferences import LANGUAGES

DATE = "2027-03-08"


def draw_person(rng, name, into):
    """They understand so little that relay is common, and people are hard to replace."""
    others = [language for language in LANGUAGES if language != into]
    return {"name": name, "understands": rng.sample(others, rng.choice([1, 1, 2])),
            "speaks": [into] + rng.sample(others, rng.choice([0, 0, 1])),
            "day_fee": rng.randrange(400, 1000, 50)}


def count_idle(session, teams):
    return sum(not rules.works_from(person, into, session, teams)
               for into in teams for person in teams[into])


def count_faults(session, teams):
    return rules.count_uncovered(session, teams) + count_idle(session, teams)


def draw_room(rng, name, times, booths, size):
    """Returns a session, and teams that staff it with no gaps."""
    session = {"name": name, "when": f"{DATE} {times}",
               "spoken": rng.sample(LANGUAGES, rng.choice([2, 3, 3])),
               "booths": [{"language": into, "people": size}
                          for into in rng.sample(LANGUAGES, booths)]}
    teams = {booth["language"]: [draw_person(rng, f"{name} {booth['language']}{at}",
                                             booth["language"]) for at in range(size)]
             for booth in session["booths"]}
    while faults := count_faults(session, teams):
        into, at = rng.choice(list(teams)), rng.randrange(size)
        team = list(teams[into])
        team[at] = draw_person(rng, team[at]["name"], into)
        if count_faults(session, {**teams, into: team}) <= faults or rng.random() < 0.02:
            teams[into] = team
    return session, teams


def members(rooms):
    return [person for _, teams in rooms for team in teams.values() for person in team]


def bookings(rooms):
    return [{"interpreter": person["name"], "date": DATE, "fee": person["day_fee"],
             "seats": [{"session": session["name"], "when": session["when"], "booth": into}]}
            for session, teams in rooms for into in teams for person in teams[into]]
