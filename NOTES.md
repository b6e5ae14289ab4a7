# Notes

## Open questions about the spec
None.

## Rules that must always hold
1. Every requested pair has a real path with at most one relay, or is reported as uncovered.
2. Nobody works into a language that they haven't listed.
3. Nobody is in two booths at once, or in a booth while they're away.
4. A booth has exactly the number of people that it requires, or is empty and reported.
5. Everybody in a booth can take a turn, because they can follow something that's said in the room.
6. Each day that's worked or owed is paid exactly once, however often the plan is saved and made
   again. A day with a kept seat is paid at its booked fee.
7. Every booked seat is kept or listed as lost, and no booking overrides rules 1 to 5.
8. Planning again from a saved plan, with the same input, changes no seat and no fee, unless that
   leaves fewer gaps. So a complete plan never changes.
9. A booked person is never replaced to save money or relay, however long the list of interpreters,
   and even if their seat has followed its session to a new time.
10. No seat is lost that putting one person back, or swapping two, would win back with no more gaps
    and no other seat lost.

Where rules 8 and 10 count gaps, an empty booth outweighs any number of uncovered pairs.

## Other rules that a user would notice
- A person understands only what's in `understands`. Working into a language doesn't add it.
- Not everyone in a booth has to understand every language. Whoever understands the speaker takes
  the microphone.
- A booth has one language, so there's no retour.
- A session with no booths requests nothing, and counts as complete.
- A session may start the minute that another ends, with the same people. No time is allowed for
  breaks or for changing rooms, and there's no limit on a day's hours.
- All times are local to the conference. A period ends by 24:00, so one that passes midnight has to
  be given as two.
- Two names are the same if they differ only in case, in the kind or amount of space around their
  words, in invisible characters, or in the style of a hyphen, an apostrophe or a letter (such as a
  full-width one). Accents count, and so do letters that only look alike, such as a Latin and a
  Cyrillic A, or those of the Turkish "Işık" and "IŞIK". This holds for people and for sessions.
- A language is any code or name, and is compared in the same way. It's printed in that plain form
  and in lower case, where ß becomes ss and ς becomes σ.
- The input is refused if it has an unknown field, a spoken language or a booth twice in a session,
  or a booth with no other spoken language to interpret.
- "Works from" lists the spoken languages that the person understands, other than their booth's. Then
  it lists each other booth that they understand, if its language isn't spoken and it works straight
  from a speaker whom they can't follow.
- The report is for people, and scripts go by the exit code. Names are printed as they are, so the
  row for the language !kung starts with `!`, and a person could be named EMPTY or Total.
- The same input and bookings always give the same plan.

### Bookings
- A following seat passes over a session that has a booked seat of its own, even if that seat's
  person has left or its booth is gone.
- If a session is stretched over a dropped one of its name, both teams follow to it, and neither
  comes first.
- The session that a seat follows is chosen by its name and time alone. If it lacks the booth, or
  the person can't sit there, the seat is lost, even if another session of that name would do.
- A seat that has followed counts the same as one that hasn't. If two of a person's seats follow to
  one booth, sitting there keeps both. They count as two in the aims, and share one `retimed` row.
- In deciding who has withdrawn, a seat's new time counts even if the session no longer has the
  booth. Someone who no longer works into the booth's language hasn't withdrawn for that reason.
- A file of bookings is refused if it has an unknown or a missing field.
- A person may be booked for two booths of one session. Those are two seats, of which at most one is
  kept.
- Saved entries are in the order of the interpreters and then by date, with their seats in the
  report's order. Names are spelled as in the conference's file.
