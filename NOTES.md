# Notes

## Open questions about the spec
- **What if a booth can't be filled?** The spec wants every booth full, and allows only pairs to be
  uncovered. Such a booth is left empty and reported, since a short team can't take turns.
- **Must everyone in a booth understand every language?** We assume not: whoever understands the
  speaker takes the microphone.
- **What does a fee buy?** We assume a day, however many sessions it has.
- **How much is less relay worth?** The spec asks for both low fees and little relay. The user sets
  a price on relay, which is 100 euros unless they say otherwise.
- **Which pairs are requested?** We assume each of a session's spoken languages into the language of
  each of its booths.
- **Can a booth work in two directions (retour)?** We assume not. A booth has one language.
- **When people are short, which gap is worse?** We fill as many booths as we can, and only then
  cover as many pairs. So two people go to two small booths, even if together in another they would
  have covered more pairs. The alternative is to put pairs first, or to let sessions have priorities.
- **Should names that only look alike be refused?** A Latin "Ana" and one with a Cyrillic А count as
  two people, and so do the Turkish "Işık" and "IŞIK". Someone who was listed both ways could be
  booked twice. The alternative is to give each interpreter an id.
- **Is a repeated session, or one with no booths, a mistake?** Both are accepted. Two sessions with
  the same name and time are taken to be two rooms, and both are staffed and paid for. One with no
  booths requests nothing, so it counts as complete. The alternative is to refuse them.
- **Will scripts read the report?** We assume that people do, and that scripts go by the exit code.
  Names are printed as they are, so the row for the language !kung starts with `!` like a gap's line,
  and a person could be named EMPTY or Total. The alternative is a JSON output.

## Rules that must always hold
1. Every requested pair has a real path with at most one relay, or is reported as uncovered.
2. Nobody works into a language that they haven't listed.
3. Nobody is in two booths at once, or in a booth while they're away.
4. A booth has exactly the number of people that it requires, or is empty and reported.
5. Everybody in a booth can take a turn, because they can follow something that's said in the room.
6. Each person is paid their fee once for each day that they work.

## Other rules that a user would notice
- A person understands only what's in `understands`. Working into a language doesn't add it.
- A session may start the minute that another ends, with the same people. No time is allowed for
  breaks or for changing rooms, and there's no limit on a day's hours.
- All times are local to the conference. A period ends by 24:00, so one that passes midnight has to
  be given as two.
- Two names are the same if they differ only in case, in the kind or amount of space around their
  words, in invisible characters, or in the style of a hyphen, an apostrophe or a letter (such as a
  full-width one). Accents count.
- A language is any code or name, and is compared in the same way. It's printed in that plain form
  and in lower case, where ß becomes ss and ς becomes σ.
- The input is refused if it has an unknown field, two interpreters of the same name, a spoken
  language or a booth twice in a session, or a booth with no other spoken language to interpret.
- "Works from" lists the spoken languages that the person understands, other than their booth's. Then
  it lists each other booth that they understand, if its language isn't spoken and it works straight
  from a speaker whom they can't follow.
- Where several relays would do, the table shows the one with the most people on its weaker leg.
- The same input always gives the same plan.
