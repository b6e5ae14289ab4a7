#!/usr/bin/env python3
"""Changes drawn conferences and plans them again, and checks all that's printed and saved.

To try more seeds, pass a count: PROGRAM=tmp/booths test/replan_drawn.py 5000
"""
import random

from helpers import program
from helpers.bookings import key
from helpers.checking import check_seeds, expect_each_kind
from helpers.conferences import DATES, TIMES, draw_conference, draw_person, draw_session
from helpers.rules import date_of

# The draws have to reach each of these.
KINDS = [r"\nwithdrawn", r"\nreleased", r"\nadded", r"No changes", r"no seat\.\n.* is owed",
         r"\nreleased +[A-Z]{3}", r"\A[^!]*\nreleased[^!]*\Z",
         r"\nwithdrawn.*\nretimed", r"\nreleased.*\nretimed", r"\nretimed.*\nadded"]


def change_conference(rng, conference, title):
    sessions, people = conference["sessions"], conference["interpreters"]
    languages = sorted({language for session in sessions for language in session["spoken"]}
                       | {booth["language"] for session in sessions for booth in session["booths"]})
    people[:] = [person for person in people if rng.random() < 0.9]
    for person in people:
        if rng.random() < 0.15:
            absence = rng.choice(DATES) + rng.choice(TIMES)
            person["away"] = rng.choice([[], [absence], [rng.choice(sessions)["when"]]])
        if rng.random() < 0.3:
            person["day_fee"] = rng.randrange(100_000) / 100
    people.insert(0, draw_person(rng, f"Newcomer {title}", languages, DATES))

    session = rng.choice(sessions)
    change = rng.choice(["add", "drop", "move", "resize", "none"])
    if change == "add":
        sessions.append(draw_session(rng, f"Extra {title}", languages, DATES))
    elif change == "drop" and len(sessions) > 1:
        sessions.remove(session)
    elif change == "move":
        session["when"] = date_of(session["when"]) + rng.choice(TIMES)
    elif change == "resize":
        rng.choice(session["booths"])["people"] = rng.randint(1, 3)


def reschedule(rng, conference, _title):
    """Changes most times, and gives sessions a shared name, so a seat may have several to follow.

    Some people are then away at a session's old time, or at its new one.
    """
    sessions, people = conference["sessions"], conference["interpreters"]
    times = [session["when"] for session in sessions]
    for session in sessions:
        start = rng.randint(8, 12)
        hours = f"{start:02}:00-{start + rng.randint(1, 4):02}:{rng.choice(['00', '01'])}"
        when = rng.choice([session["when"]] + [f"{date_of(session['when'])} {hours}"] * 3)
        name = rng.choice([session["name"], "Session 0", "SESSION 0"])
        if all((key(other["name"]), other["when"]) != (key(name), when)
               for other in sessions):
            session.update(name=name, when=when)
    times += [session["when"] for session in sessions]
    for person in people:
        if rng.random() < 0.2:
            person.update(away=[rng.choice(times)], day_fee=rng.randrange(1000))


def edit_by_hand(rng, booked):
    """Reorders and respells the entries, and gives some of them someone else's seat as well."""
    rng.shuffle(booked)
    for entry in booked:
        other = rng.choice(booked)
        if other["date"] == entry["date"] and rng.random() < 0.3:
            entry["seats"] += [seat for seat in other["seats"] if seat not in entry["seats"]]
    for entry in booked:
        if rng.random() < 0.5:
            entry["interpreter"] = entry["interpreter"].upper()
            entry["seats"] = [{field: text.upper() for field, text in seat.items()}
                              for seat in entry["seats"]]


def check_turns(seed, change):
    """Returns the outputs."""
    rng = random.Random(seed)
    conference, booked, outputs = draw_conference(rng), None, []
    for turn in range(3):
        first = program.plan(conference, "--relay-cost", rng.choice(["0", "100"]),
                             booked=booked, save=True)
        booked = first.saved

        # With the same input, only closing a gap may change anything, whatever relay costs.
        again = program.plan(conference, "--relay-cost", rng.choice(["0", "5000"]),
                             booked=booked, save=True)
        if not again.gaps() < first.gaps():
            assert again.saved == booked and "No changes." in again.stdout, "it changed by itself"

        outputs += [first.stdout, again.stdout]
        change(rng, conference, turn)
        if rng.random() < 0.3:
            edit_by_hand(rng, booked)
    return outputs


def check_seed(seed):
    return check_turns(seed, change_conference) + check_turns(seed, reschedule)


expect_each_kind(KINDS, [output for outputs in check_seeds(check_seed, 120) for output in outputs])
