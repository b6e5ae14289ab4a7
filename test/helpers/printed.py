"""Checks every line that a run printed, what it saved, and its exit code.

Only the names in the booths are taken from the output. The rest is worked out again from the input,
by the rules in README.md and NOTES.md.
"""
import re
from collections import Counter
from decimal import Decimal
from itertools import combinations

from .checking import expect


def rows(table):
    return [re.split(r"  +", line) for line in table.splitlines()]


def date_of(when):
    return when[:10]


def overlap(first, second):
    (start, end), (other_start, other_end) = (
        (when[11:] or "00:00-24:00").split("-") for when in (first, second))
    return date_of(first) == date_of(second) and start < other_end and other_start < end


def is_available(person, language, session):
    return language in person["speaks"] and not any(
        overlap(absence, session["when"]) for absence in person.get("away", []))


def able(teams, source, target):
    return sum(source in person["understands"] for person in teams[target])


def weaker_legs(teams, source, target):
    return {pivot: min(able(teams, source, pivot), able(teams, pivot, target)) for pivot in teams}


def has_path(teams, source, target):
    return (source == target or able(teams, source, target) > 0
            or any(weaker_legs(teams, source, target).values()))


def works_from(person, target, session, teams):
    sources = [source for source in session["spoken"] if source != target]
    missed = [source for source in sources if source not in person["understands"]]
    return [source for source in sources if source not in missed] + [
        f"the {pivot} booth" for pivot in teams
        if pivot in person["understands"] and pivot != target and pivot not in sources
        and any(able(teams, source, pivot) for source in missed)]


def check_booths(table, session, people):
    """Returns the people in each booth, by its language."""
    teams = {booth["language"]: [] for booth in session["booths"]}
    for language, name, *_ in rows(table)[1:]:
        if name != "EMPTY":
            teams[language].append(people[name])

    wanted = [["Booth", "Interpreter", "Works from"]]
    for booth in session["booths"]:
        language = booth["language"]
        if teams[language]:
            expect(len(teams[language]), booth["people"])
        else:
            wanted.append([language, "EMPTY"])
        for person in teams[language]:
            assert is_available(person, language, session), f"{person['name']} can't work here"
            sources = works_from(person, language, session, teams)
            assert sources, f"{person['name']} can't take a turn"
            wanted.append([language, person["name"], ", ".join(sources)])
    expect(rows(table), wanted)
    return teams


def allowed_cells(teams, source, target):
    """There's more than one only if relays tie."""
    if source == target:
        return ["floor"]
    if count := able(teams, source, target):
        return ["direct*" if count == 1 else "direct"]
    legs = weaker_legs(teams, source, target)
    if best := max(legs.values()):
        return [f"via {pivot}{'*' if best == 1 else ''}" for pivot in legs if legs[pivot] == best]
    return ["UNCOVERED"]


def check_paths(table, session, teams):
    """Returns the cells."""
    header, *body = rows(table)
    expect(header, ["Spoken"] + [f"To {target}" for target in teams])
    expect([row[0] for row in body], session["spoken"])
    for source, *cells in body:
        expect(len(cells), len(teams))
        for target, cell in zip(teams, cells):
            assert cell in allowed_cells(teams, source, target), (source, target, cell)
    return [cell for row in body for cell in row[1:]]


def gap_lines(session, teams, people):
    everyone = {language: [one for one in people.values() if is_available(one, language, session)]
                for language in teams}
    for booth in session["booths"]:
        target, needed = booth["language"], booth["people"]
        count = len(everyone[target])
        if not teams[target]:
            reason = (f"there are too few who work into {target} ({count} available)"
                      if count < needed else
                      f"too few of the {count} available are free and can follow the session")
            yield f"! The {target} booth is empty: it needs {needed}, and {reason}."
        for source in session["spoken"]:
            if not has_path(teams, source, target):
                reason = ("some available people have a path, but they couldn't be seated"
                          if has_path(everyone, source, target) else
                          "the available people have no path with at most one relay")
                yield f"! {source} to {target} is uncovered: {reason}."


def check_empty_booths(session, teams, people, seats):
    """A booth mustn't be left empty while enough people who could work in it are free."""
    busy = {name for name, when in seats if overlap(when, session["when"])}
    for booth in session["booths"]:
        language = booth["language"]
        if not teams[language]:
            free = [name for name, person in people.items()
                    if name not in busy and is_available(person, language, session)
                    and works_from(person, language, session, teams)]
            assert len(free) < booth["people"], f"{free} could fill the {language} booth"


def key(name):
    """The scripts vary only the case and the spacing of names."""
    return " ".join(name.lower().split())


def places(bookings):
    return [(entry["interpreter"], seat["booth"].lower(), seat["session"], seat["when"])
            for entry in bookings for seat in entry["seats"]]


def place_key(place):
    return tuple(key(part) for part in place)


def has_withdrawn(place, now, people):
    """They've left, or can make neither the seat's booked time nor the one that it has now."""
    return all(any(overlap(absence, when) for absence in person.get("away", []))
               for person in people.values() if key(person["name"]) == key(place[0])
               for when in (place[3], now[3]))


def minutes(when):
    start, end = (int(time[:2]) * 60 + int(time[3:])
                  for time in (when[11:] or "00:00-24:00").split("-"))
    return set(range(start, end))


def follow(place, sessions, taken):
    """Returns the booked place, at the time of the session that it follows.

    `taken` has the session and the time of every booked seat.
    """
    *rest, name, when = place
    times = [session["when"] for session in sessions
             if key(session["name"]) == key(name) and overlap(session["when"], when)]
    free = [time for time in times if (key(name), time) not in taken]
    if when in times or not free:
        return place
    return *rest, name, max(free, key=lambda other: len(minutes(other) & minutes(when)))


def check_changes(table, planned, people, followed):
    seated = {place_key(place) for place in planned}
    held = {place_key(now) for _, now in followed}
    moved = {place_key(now) for place, now in followed if now != place}
    changes = [("withdrawn" if has_withdrawn(place, now, people) else "released", place)
               for place, now in followed if place_key(now) not in seated]
    changes += [("retimed", place) for place in planned if place_key(place) in moved]
    changes += [("added", place) for place in planned if place_key(place) not in held]
    wanted = [[kind, place[0], place[1], f"{place[2]}, {place[3]}"] for kind, place in changes]
    header = ["Change", "Interpreter", "Booth", "Session"]
    expect(rows(table), [header] + wanted if wanted else [["No changes."]])


def count_uncovered(session, teams):
    return sum(not has_path(teams, source, target)
               for source in session["spoken"] for target in teams)


def count_gaps(staffed):
    """Returns the empty booths and the uncovered pairs, or None if anyone can't work their seat."""
    if all(is_available(person, target, session) and works_from(person, target, session, teams)
           for session, teams in staffed for target in teams for person in teams[target]):
        return (sum(not team for _, teams in staffed for team in teams.values()),
                sum(count_uncovered(session, teams) for session, teams in staffed))
    return None


def ways_back(name, booth, seated, staffed):
    """Yields the seats to give up and the seats to take, for each way to get `name` into `booth`.

    A booth is a session's position and a language. `seated` has the booths of each name.
    """
    def overlaps(one, other):
        return overlap(staffed[one[0]][0]["when"], staffed[other[0]][0]["when"])

    at, language = booth
    session, teams = staffed[at]
    clashes = {one for one in seated[name] if overlaps(one, booth)}
    if not teams[language] and {"language": language, "people": 1} in session["booths"]:
        if all(len(staffed[one][1][into]) == 1 for one, into in clashes):
            yield {(name, one) for one in clashes}, {(name, booth)}

    # They take someone's place, and the two may also trade any of their other seats.
    for other in (member["name"] for member in teams[language]):
        rest = [(name, one) for one in seated[name] - clashes]
        rest += [(other, one) for one in seated[other] - {booth}]
        for extra in (some for size in range(len(rest) + 1) for some in combinations(rest, size)):
            given = {(other, booth), *((name, one) for one in clashes), *extra}
            taken = {(other if who == name else name, one) for who, one in given}
            after = [(who, one) for who in (name, other) for one in seated[who]
                     if (who, one) not in given] + list(taken)
            if not any(first[0] == second[0] and overlaps(first[1], second[1])
                       for first, second in combinations(after, 2)):
                yield given, taken


def check_lost_seats(staffed, people, followed):
    """No seat may be lost that putting one person back, or swapping two, would win back with no
    more gaps and no other seat lost."""
    keys = {place_key(now) for _, now in followed}
    held = {(name, (at, language))
            for at, (session, teams) in enumerate(staffed) for language in teams for name in people
            if place_key((name, language, session["name"], session["when"])) in keys}
    seated = {name: {(at, language) for at, (_, teams) in enumerate(staffed)
                     for language in teams if people[name] in teams[language]} for name in people}
    for name, booth in sorted(held):
        session, teams = staffed[booth[0]]
        team = {(member["name"], booth) for member in teams[booth[1]]}
        if booth in seated[name] or (team and team <= held):
            continue
        for given, taken in ways_back(name, booth, seated, staffed):
            if (given - taken) & held:
                continue
            changed = {at: dict(staffed[at][1]) for _, (at, _) in given | taken}
            for who, (at, language) in given:
                changed[at][language] = [one for one in changed[at][language] if one["name"] != who]
            for who, (at, language) in taken:
                changed[at][language] = changed[at][language] + [people[who]]
            gaps = count_gaps([(staffed[at][0], changed[at]) for at in changed])
            assert gaps is None or gaps > count_gaps([staffed[at] for at in changed]), (
                f"{name} could have kept a seat, by changing {given} to {taken}")


def paid_days(planned, people, booked, followed):
    """Returns the entries that should be saved."""
    entries, now = [], dict(followed)
    for name, person in people.items():
        seats = [{"session": session, "when": when, "booth": booth}
                 for holder, booth, session, when in planned if holder == name]
        fees = {date_of(seat["when"]): person["day_fee"] for seat in seats}
        for entry in booked:
            if key(entry["interpreter"]) == key(name):
                withdrawn = [has_withdrawn(place, now[place], people) for place in places([entry])]
                if not (withdrawn and all(withdrawn)):
                    fees[entry["date"]] = entry["fee"]
        entries += [{"interpreter": name, "date": date, "fee": fees[date],
                     "seats": [seat for seat in seats if date_of(seat["when"]) == date]}
                    for date in sorted(fees)]
    return entries


def check_fees(table, days, people):
    wanted, total = [["Interpreter", "Days", "EUR"]], 0
    for name in people:
        if fees := [Decimal(str(day["fee"])) for day in days if day["interpreter"] == name]:
            wanted.append([name, str(len(fees)), f"{sum(fees):.2f}"])
            total += sum(fees)
    expect(rows(table), wanted + [["Total", f"{total:.2f}"]])


def check(result):
    conference, booked, saved = result.conference, result.booked, result.saved
    assert result.stdout, result.stderr
    people = {person["name"]: person for person in conference["interpreters"]}
    blocks = iter(result.stdout.split("\n\n"))
    seats, cells, staffed = [], [], []
    for session in conference["sessions"]:
        expect(next(blocks), f"== {session['name']}, {session['when']} ==")
        teams = check_booths(next(blocks), session, people)
        cells += check_paths(next(blocks), session, teams)
        if gaps := list(gap_lines(session, teams, people)):
            expect(next(blocks).splitlines(), gaps)
        seats += [(person["name"], session["when"]) for team in teams.values() for person in team]
        staffed.append((session, teams))

    held = places(booked or [])
    taken = {(key(session), when) for *_, session, when in held}
    followed = [(place, follow(place, conference["sessions"], taken)) for place in held]
    for session, teams in staffed:
        check_empty_booths(session, teams, people, seats)
    if followed:
        check_lost_seats(staffed, people, followed)

    for (name, when), (other_name, other_when) in combinations(seats, 2):
        assert name != other_name or not overlap(when, other_when), f"{name} is booked twice"

    planned = [(person["name"], language, session["name"], session["when"])
               for session, teams in staffed for language in teams for person in teams[language]]
    if booked is not None:
        expect(next(blocks), "== Changes ==")
        check_changes(next(blocks), planned, people, followed)

    days = paid_days(planned, people, booked or [], followed)
    if saved is not None:
        expect(saved, days)
    expect(next(blocks), "== Fees ==")
    check_fees(next(blocks), days, people)
    if owed := [f"{day['interpreter']} is owed {day['fee']:.2f} for {day['date']}, with no seat."
                for day in days if not day["seats"]]:
        expect(next(blocks).splitlines(), owed)

    kinds = Counter(cell.split()[0].rstrip("*") for cell in cells)
    expect(list(blocks), [
        f"Language pairs: {kinds['direct']} direct, {kinds['via']} by relay, "
        f"{kinds['UNCOVERED']} uncovered.\nA * marks a path that depends on one person.\n"])

    has_gaps = any(line.startswith("!") for line in result.stdout.splitlines())
    complaint = "booths: the plan has gaps, which are on the lines that start with !\n"
    expect((result.exit_code, result.stderr), (1, complaint) if has_gaps else (0, ""))
