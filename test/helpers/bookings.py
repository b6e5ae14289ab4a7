"""The scripts' own model of bookings, from the rules in README.md and NOTES.md."""
from typing import NamedTuple

from .rules import date_of, is_away, minutes, overlap


def key(name):
    """The scripts vary only the case and the spacing of names."""
    return " ".join(name.lower().split())


class Place(NamedTuple):
    """A person in a seat."""
    person: str
    booth: str
    session: str
    when: str

    def key(self):
        return Place(key(self.person), key(self.booth), key(self.session), self.when)


def places_of(entry):
    return [Place(entry["interpreter"], seat["booth"].lower(), seat["session"], seat["when"])
            for seat in entry["seats"]]


def follow(place, sessions, taken):
    """Returns the booked place, at the time of the session that it follows.

    `taken` has the session and the time of every booked seat.
    """
    name = key(place.session)
    times = [session["when"] for session in sessions
             if key(session["name"]) == name and overlap(session["when"], place.when)]
    free = [when for when in times if (name, when) not in taken]
    if place.when in times or not free:
        return place
    return place._replace(when=max(free, key=lambda when: len(minutes(when) & minutes(place.when))))


class Bookings:
    """Booked entries, and the conference as it now stands. `planned` is a plan's places."""

    def __init__(self, entries, conference):
        self.entries = entries
        self.people = {key(person["name"]): person for person in conference["interpreters"]}
        self.places = [place for entry in entries for place in places_of(entry)]
        taken = {(key(place.session), place.when) for place in self.places}
        self.now = {place: follow(place, conference["sessions"], taken) for place in self.places}
        self.held_keys = {now.key() for now in self.now.values()}

    def is_kept_by(self, place):
        """Whether sitting there keeps a booked seat."""
        return place.key() in self.held_keys

    def has_withdrawn(self, place):
        """They've left, or can make neither the seat's booked time nor the one that it has now."""
        person = self.people.get(key(place.person))
        return not person or (is_away(person, place.when) and is_away(person, self.now[place].when))

    def has_lapsed(self, entry):
        return bool(entry["seats"]) and all(map(self.has_withdrawn, places_of(entry)))

    def changes(self, planned):
        """Returns the kind and the place of each, in the report's order."""
        seated = {place.key() for place in planned}
        moved = {now.key() for place, now in self.now.items() if now != place}
        lost = [place for place in self.places if self.now[place].key() not in seated]
        return ([("withdrawn" if self.has_withdrawn(one) else "released", one) for one in lost]
                + [("retimed", place) for place in planned if place.key() in moved]
                + [("added", place) for place in planned if not self.is_kept_by(place)])

    def paid_days(self, planned):
        """Returns the entries that should be saved."""
        days = []
        for name_key, person in self.people.items():
            seats = [{"session": place.session, "when": place.when, "booth": place.booth}
                     for place in planned if place.person == person["name"]]
            fees = {date_of(seat["when"]): person["day_fee"] for seat in seats}
            for entry in self.entries:
                if key(entry["interpreter"]) == name_key and not self.has_lapsed(entry):
                    fees[entry["date"]] = entry["fee"]
            days += [{"interpreter": person["name"], "date": date, "fee": fees[date],
                      "seats": [seat for seat in seats if date_of(seat["when"]) == date]}
                     for date in sorted(fees)]
        return days
