"""The scripts' own model of times and paths, from the rules in README.md and NOTES.md.

`teams` has the people in each of a session's booths, by its language.
"""


def date_of(when):
    return when[:10]


def overlap(first, second):
    (start, end), (other_start, other_end) = (
        (when[11:] or "00:00-24:00").split("-") for when in (first, second))
    return date_of(first) == date_of(second) and start < other_end and other_start < end


def minutes(when):
    start, end = (int(time[:2]) * 60 + int(time[3:])
                  for time in (when[11:] or "00:00-24:00").split("-"))
    return set(range(start, end))


def is_away(person, when):
    return any(overlap(absence, when) for absence in person.get("away", []))


def is_available(person, language, session):
    return language in person["speaks"] and not is_away(person, session["when"])


def able(teams, source, target):
    return sum(source in person["understands"] for person in teams[target])


def weaker_legs(teams, source, target):
    return {pivot: min(able(teams, source, pivot), able(teams, pivot, target)) for pivot in teams}


def has_path(teams, source, target):
    return (source == target or able(teams, source, target) > 0
            or any(weaker_legs(teams, source, target).values()))


def works_from(person, target, session, teams):
    sources = [source for source in session["spoken"] if source != target]
    missed = [source for source in sources if source not in person["understands"]]
    return [source for source in sources if source not in missed] + [
        f"the {pivot} booth" for pivot in teams
        if pivot in person["understands"] and pivot != target and pivot not in sources
        and any(able(teams, source, pivot) for source in missed)]


def count_uncovered(session, teams):
    return sum(not has_path(teams, source, target)
               for source in session["spoken"] for target in teams)
