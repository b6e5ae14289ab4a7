"""Checks every line that a run printed, what it saved, and its exit code.

Only the names in the booths are taken from the output. The rest is worked out again from the input,
by the models in rules.py and bookings.py.
"""
import re
from collections import Counter
from decimal import Decimal
from itertools import combinations

from .bookings import Bookings, Place
from .checking import expect
from .lost_seats import check_lost_seats
from .rules import able, has_path, is_available, overlap, weaker_legs, works_from


def rows(table):
    return [re.split(r"  +", line) for line in table.splitlines()]


def check_booths(table, session, people):
    """Returns the people in each booth, by its language."""
    teams = {booth["language"]: [] for booth in session["booths"]}
    for language, name, *_ in rows(table)[1:]:
        if name != "EMPTY":
            teams[language].append(people[name])

    wanted = [["Booth", "Interpreter", "Works from"]]
    for booth in session["booths"]:
        language = booth["language"]
        if teams[language]:
            expect(len(teams[language]), booth["people"])
        else:
            wanted.append([language, "EMPTY"])
        for person in teams[language]:
            assert is_available(person, language, session), f"{person['name']} can't work here"
            sources = works_from(person, language, session, teams)
            assert sources, f"{person['name']} can't take a turn"
            wanted.append([language, person["name"], ", ".join(sources)])
    expect(rows(table), wanted)
    return teams


def allowed_cells(teams, source, target):
    """There's more than one only if relays tie."""
    if source == target:
        return ["floor"]
    if count := able(teams, source, target):
        return ["direct*" if count == 1 else "direct"]
    legs = weaker_legs(teams, source, target)
    if best := max(legs.values()):
        return [f"via {pivot}{'*' if best == 1 else ''}" for pivot in legs if legs[pivot] == best]
    return ["UNCOVERED"]


def check_paths(table, session, teams):
    """Returns the cells."""
    header, *body = rows(table)
    expect(header, ["Spoken"] + [f"To {target}" for target in teams])
    expect([row[0] for row in body], session["spoken"])
    for source, *cells in body:
        expect(len(cells), len(teams))
        for target, cell in zip(teams, cells):
            assert cell in allowed_cells(teams, source, target), (source, target, cell)
    return [cell for row in body for cell in row[1:]]


def gap_lines(session, teams, people):
    everyone = {language: [one for one in people.values() if is_available(one, language, session)]
                for language in teams}
    for booth in session["booths"]:
        target, needed = booth["language"], booth["people"]
        count = len(everyone[target])
        if not teams[target]:
            reason = (f"there are too few who work into {target} ({count} available)"
                      if count < needed else
                      f"too few of the {count} available are free and can follow the session")
            yield f"! The {target} booth is empty: it needs {needed}, and {reason}."
        for source in session["spoken"]:
            if not has_path(teams, source, target):
                reason = ("some available people have a path, but they couldn't be seated"
                          if has_path(everyone, source, target) else
                          "the available people have no path with at most one relay")
                yield f"! {source} to {target} is uncovered: {reason}."


def check_empty_booths(session, teams, people, planned):
    """A booth mustn't be left empty while enough people who could work in it are free."""
    busy = {place.person for place in planned if overlap(place.when, session["when"])}
    for booth in session["booths"]:
        language = booth["language"]
        if not teams[language]:
            free = [name for name, person in people.items()
                    if name not in busy and is_available(person, language, session)
                    and works_from(person, language, session, teams)]
            assert len(free) < booth["people"], f"{free} could fill the {language} booth"


def check_double_bookings(planned):
    for one, other in combinations(planned, 2):
        assert one.person != other.person or not overlap(one.when, other.when), (
            f"{one.person} is booked twice")


def check_changes(table, changes):
    header = ["Change", "Interpreter", "Booth", "Session"]
    wanted = [[kind, place.person, place.booth, f"{place.session}, {place.when}"]
              for kind, place in changes]
    expect(rows(table), [header] + wanted if wanted else [["No changes."]])


def check_fees(table, days, people):
    wanted, total = [["Interpreter", "Days", "EUR"]], 0
    for name in people:
        if fees := [Decimal(str(day["fee"])) for day in days if day["interpreter"] == name]:
            wanted.append([name, str(len(fees)), f"{sum(fees):.2f}"])
            total += sum(fees)
    expect(rows(table), wanted + [["Total", f"{total:.2f}"]])


def owed_lines(days):
    return [f"{day['interpreter']} is owed {day['fee']:.2f} for {day['date']}, with no seat."
            for day in days if not day["seats"]]


def summary(cells):
    kinds = Counter(cell.split()[0].rstrip("*") for cell in cells)
    return (f"Language pairs: {kinds['direct']} direct, {kinds['via']} by relay, "
            f"{kinds['UNCOVERED']} uncovered.\nA * marks a path that depends on one person.\n")


def check_exit(result):
    has_gaps = any(line.startswith("!") for line in result.stdout.splitlines())
    complaint = "booths: the plan has gaps, which are on the lines that start with !\n"
    expect((result.exit_code, result.stderr), (1, complaint) if has_gaps else (0, ""))


def check(result):
    """Goes through the report of a program.Run, a paragraph at a time."""
    assert result.stdout, result.stderr
    people = {person["name"]: person for person in result.conference["interpreters"]}
    blocks = iter(result.stdout.split("\n\n"))
    cells, staffed = [], []
    for session in result.conference["sessions"]:
        expect(next(blocks), f"== {session['name']}, {session['when']} ==")
        teams = check_booths(next(blocks), session, people)
        cells += check_paths(next(blocks), session, teams)
        if gaps := list(gap_lines(session, teams, people)):
            expect(next(blocks).splitlines(), gaps)
        staffed.append((session, teams))

    planned = [Place(person["name"], language, session["name"], session["when"])
               for session, teams in staffed for language in teams for person in teams[language]]
    check_double_bookings(planned)
    for session, teams in staffed:
        check_empty_booths(session, teams, people, planned)

    bookings = Bookings(result.booked or [], result.conference)
    if result.booked is not None:
        check_lost_seats(staffed, people, bookings)
        expect(next(blocks), "== Changes ==")
        check_changes(next(blocks), bookings.changes(planned))

    days = bookings.paid_days(planned)
    if result.saved is not None:
        expect(result.saved, days)
    expect(next(blocks), "== Fees ==")
    check_fees(next(blocks), days, people)
    if owed := owed_lines(days):
        expect(next(blocks).splitlines(), owed)

    expect(list(blocks), [summary(cells)])
    check_exit(result)
