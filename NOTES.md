# Notes

## Open questions about the spec
None.

## Rules that must always hold
1. Every requested pair has a real path with at most one relay, or is reported as uncovered.
2. Nobody works into a language that they haven't listed.
3. Nobody is in two booths at once, or in a booth while they're away.
4. A booth has exactly the number of people that it requires, or is empty and reported.
5. Everybody in a booth can take a turn, because they can follow something that's said in the room.
6. Each day that's worked or owed is paid exactly once, however often the plan is saved and made
   again.
7. Every booked seat is kept or listed as lost, and no booking overrides rules 1 to 5.
8. Planning again from a saved complete plan, with the same input, changes no seat and no fee.
9. A booked person is never replaced to save money or relay, however long the list of interpreters,
   and even if their seat has followed its session to a new time.
10. Where no seat follows a session to a new time, the rule for following changes nothing in the
    plan, the report or the saved bookings.
11. A day with a kept seat is paid at its booked fee.
12. No seat is lost that putting one person back, or swapping two, would win back with no more gaps
    and no other seat lost. As in the aims, an empty booth outweighs any number of uncovered pairs.

## Other rules that a user would notice
- A person understands only what's in `understands`. Working into a language doesn't add it.
- Not everyone in a booth has to understand every language. Whoever understands the speaker takes
  the microphone.
- A booth has one language, so there's no retour.
- A session with no booths requests nothing, and counts as complete.
- A session may start the minute that another ends, with the same people. No time is allowed for
  breaks or for changing rooms, and there's no limit on a day's hours.
- All times are local to the conference. A period ends by 24:00, so one that passes midnight has to
  be given as two.
- Two names are the same if they differ only in case, in the kind or amount of space around their
  words, in invisible characters, or in the style of a hyphen, an apostrophe or a letter (such as a
  full-width one). Accents count, and so do letters that only look alike, such as a Latin and a
  Cyrillic A, or those of the Turkish "Işık" and "IŞIK". This holds for people and for sessions.
- A language is any code or name, and is compared in the same way. It's printed in that plain form
  and in lower case, where ß becomes ss and ς becomes σ.
- The input is refused if it has an unknown field, two interpreters of the same name, two sessions
  of the same name and time, a spoken language or a booth twice in a session, or a booth with no
  other spoken language to interpret.
- "Works from" lists the spoken languages that the person understands, other than their booth's. Then
  it lists each other booth that they understand, if its language isn't spoken and it works straight
  from a speaker whom they can't follow.
- Where several relays would do, the table shows the one with the most people on its weaker leg.
- The report is for people, and scripts go by the exit code. Names are printed as they are, so the
  row for the language !kung starts with `!`, and a person could be named EMPTY or Total.
- The same input and bookings always give the same plan.

### Bookings
- A seat is a booth in the session of a given name and time. If there's no such session, it follows
  the one of that name that shares the most minutes with its booked time, or the first in the input
  on a tie. So renaming a session, or moving it clear of its booked time, loses all of its seats.
- It passes over any session whose exact name and time a booked seat has, even if that seat's person
  has left or its booth is gone. So if a session is stretched over a dropped one of its name, both
  teams follow to it, and neither comes first. If it's left as it was, it keeps its own team.
- The session is chosen by its name and time alone. If it lacks the booth, or the person can't sit
  there, the seat is lost, even if another session of that name would do.
- A seat that has followed counts the same as one that hasn't. If two of a person's seats follow to
  one booth, sitting there keeps both. They count as two in the aims, and share one `retimed` row.
- A seat that's kept at a new time is listed as `retimed`, and saved with that time. A lost seat is
  listed with its booked time.
- A booked name that matches nobody is someone who has left, even if it's only misspelled.
- A file of bookings is refused if it has an unknown or a missing field, gives a person's date or
  seat twice, or has a seat on another date than its entry's. Two booths of one session are two
  seats, of which at most one is kept.
- Someone has withdrawn from a seat if they're no longer listed, or are away during some of its
  booked time and, if it follows its session, during some of the new time too. The new time counts
  even if the session no longer has the booth. Any other lost seat is released, even if they no
  longer work into its language.
- A booked day is owed at its booked fee, unless the person is no longer listed, or it has seats and
  they've withdrawn from all of them. So a day that's saved with no seats stays owed even if they're
  later away for all of it.
- Saved entries are in the order of the interpreters and then by date, with their seats in the
  report's order. Names are spelled as in the conference's file.
- `--save` replaces whatever it names, even the conference's own file, or bookings that weren't read
  with `--booked`.
- Nothing is saved if the plan couldn't be printed.
- With the same input, planning again from a saved plan that has gaps may move people, but only if
  that leaves fewer empty booths, or as many and fewer uncovered pairs.
