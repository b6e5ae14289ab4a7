"""Checks that no lost seat could be won back by putting one person back, or swapping two.

It tries every such move. `staffed` has each session of the plan, with its teams.
"""
from itertools import combinations
from typing import NamedTuple

from .bookings import Place
from .rules import count_uncovered, is_available, overlap, works_from


class Booth(NamedTuple):
    session: int  # A position in `staffed`.
    language: str
    when: str
    size: int


class Seat(NamedTuple):
    person: str
    booth: Booth


class Move(NamedTuple):
    given_up: set
    taken: set


def subsets(items):
    return (set(some) for size in range(len(items) + 1) for some in combinations(items, size))


def has_double_booking(seats):
    return any(one.person == other.person and overlap(one.booth.when, other.booth.when)
               for one, other in combinations(seats, 2))


def seats_of(person, seated):
    return {seat for seat in seated if seat.person == person}


def clashes_with(lost, seated):
    """The seats that the person would have to leave, to take the lost one."""
    return {seat for seat in seats_of(lost.person, seated)
            if overlap(seat.booth.when, lost.booth.when)}


def moves_into_empty_booth(lost, seated):
    """The person has to fill the booth alone, and may leave no other booth partly filled."""
    clashes = clashes_with(lost, seated)
    if all(seat.booth.size == 1 for seat in clashes | {lost}):
        yield Move(given_up=clashes, taken={lost})


def swaps_with(rival, lost, seated):
    """`rival` is a seat in the lost one's booth.

    The two people trade that seat and those that clash with it, and may trade any of their others.
    """
    partner = {lost.person: rival.person, rival.person: lost.person}
    theirs = seats_of(lost.person, seated) | seats_of(rival.person, seated)
    needed = clashes_with(lost, seated) | {rival}
    for extra in subsets(theirs - needed):
        given_up = needed | extra
        taken = {Seat(partner[seat.person], seat.booth) for seat in given_up}
        if not has_double_booking([*(theirs - given_up), *taken]):
            yield Move(given_up, taken)


def ways_back(lost, seated, held):
    """Returns the moves that win back the lost seat, and lose no other that's `held`."""
    team = {seat for seat in seated if seat.booth == lost.booth}
    if team:
        moves = (move for rival in team - held for move in swaps_with(rival, lost, seated))
    else:
        moves = moves_into_empty_booth(lost, seated)
    return [move for move in moves if not (move.given_up - move.taken) & held]


def teams_after(move, at, teams, people):
    """Returns the teams of the session at that position, once the move is made."""
    def names(seats, language):
        return [seat.person for seat in seats
                if (seat.booth.session, seat.booth.language) == (at, language)]

    return {language: [one for one in team if one["name"] not in names(move.given_up, language)]
                      + [people[name] for name in names(move.taken, language)]
            for language, team in teams.items()}


def can_all_work(staffed):
    return all(is_available(person, target, session) and works_from(person, target, session, teams)
               for session, teams in staffed for target in teams for person in teams[target])


def count_gaps(staffed):
    """Returns the number of empty booths, and of uncovered pairs."""
    return (sum(not team for _, teams in staffed for team in teams.values()),
            sum(count_uncovered(session, teams) for session, teams in staffed))


def does_no_harm(move, staffed, people):
    """Everyone can still work their seat, and there are no more gaps."""
    touched = {seat.booth.session for seat in move.given_up | move.taken}
    before, after = [], []
    for at in touched:
        session, teams = staffed[at]
        before.append((session, teams))
        after.append((session, teams_after(move, at, teams, people)))
    return can_all_work(after) and count_gaps(after) <= count_gaps(before)


def check_lost_seats(staffed, people, bookings):
    seated, held = set(), set()
    for at, (session, teams) in enumerate(staffed):
        for wanted in session["booths"]:
            booth = Booth(at, wanted["language"], session["when"], wanted["people"])
            seated |= {Seat(person["name"], booth) for person in teams[booth.language]}
            held |= {Seat(name, booth) for name in people if bookings.is_kept_by(
                Place(name, booth.language, session["name"], booth.when))}

    for lost in sorted(held - seated):
        for move in ways_back(lost, seated, held):
            assert not does_no_harm(move, staffed, people), f"{move} would win back {lost}"
