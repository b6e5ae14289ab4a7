# Conference Interpreter Booths

`booths` is a command for an agency that staffs the interpreting booths of conferences. You give it
the sessions, their booths and the people that you could hire. It chooses teams so that every spoken
language reaches every audience, either directly or through one *relay*, where an interpreter works
from a colleague's translation. It looks for economical teams that use little relay, and prints the
booths, a table of how each language reaches each audience, and the fees.

## Making a plan
From the top of this project, build the program and plan the example, which is a single hearing:

    stet build -o tmp/booths
    tmp/booths examples/hearing.json

It prints this report:

```
== Witness hearing, 2027-03-08 09:30-13:00 ==

Booth  Interpreter  Works from
es     Inés         en, pl
es     Mateo        en
en     Emily        es
en     Tom          es

Spoken  To es    To en
es      floor    direct
en      direct   floor
pl      direct*  via es*

== Fees ==

Interpreter  Days      EUR
Inés            1   700.00
Mateo           1   550.00
Emily           1   600.00
Tom             1   620.00
Total              2470.00

Language pairs: 3 direct, 1 by relay, 0 uncovered.
A * marks a path that depends on one person.
```

`floor` means that the audience listens to the speaker, and `via es` that its booth works from the
Spanish booth. A booth that can't be filled is `EMPTY`, and a pair with no path is `UNCOVERED`. Each
of those also gets a line that starts with `!` and says why.

Polish reaches the English audience by relay here. If avoiding a relay is worth 300 euros to you, it
pays 230 more for Zofia, who takes Polish straight into English:

    tmp/booths --relay-cost 300 examples/hearing.json

The exit code is 0 for a complete plan, 1 for a plan with gaps, 2 for bad input, and 3 if the output
or the bookings couldn't be written. An option that's given twice is bad input, even with the same
value.

## The input
The input is one JSON file, or `-` for standard input. This is examples/hearing.json:

```json
{
  "sessions": [
    {"name": "Witness hearing", "when": "2027-03-08 09:30-13:00", "spoken": ["es", "en", "pl"],
     "booths": [{"language": "es", "people": 2}, {"language": "en", "people": 2}]}
  ],
  "interpreters": [
    {"name": "Inés", "understands": ["en", "pl"], "speaks": ["es"], "day_fee": 700},
    {"name": "Mateo", "understands": ["en"], "speaks": ["es"], "day_fee": 550},
    {"name": "Emily", "understands": ["es"], "speaks": ["en"], "day_fee": 600},
    {"name": "Tom", "understands": ["es"], "speaks": ["en", "es"], "day_fee": 620},
    {"name": "Zofia", "understands": ["es", "pl"], "speaks": ["en"], "day_fee": 850,
     "away": ["2027-03-08 15:00-18:00", "2027-03-09"]}
  ]
}
```

- `when` and each entry of `away` are a date, with a start and an end unless it's the whole day.
  Only `away` may be left out. No two sessions may have the same name and time.
- Each booth is an audience, and needs every `spoken` language other than its own. `people` is how
  many take turns in it.
- `speaks` lists the languages that a person works into. `day_fee` is in euros, and is paid once for
  each day that they work.

## Planning again
When people have been booked and something changes, you can plan again and keep as many of them as
possible. First save the bookings of the plan that you confirmed:

    tmp/booths --save tmp/booked.json examples/hearing.json

Now suppose that Tom cancels. examples/cancellation.json is the same input, with
`"away": ["2027-03-08"]` added to his entry. Plan it from the bookings, and save the new ones:

    tmp/booths --booked tmp/booked.json --save tmp/booked.json examples/cancellation.json

Inés, Mateo and Emily keep their seats. The report now lists its changes before the fees:

```
== Changes ==

Change     Interpreter  Booth  Session
withdrawn  Tom          en     Witness hearing, 2027-03-08 09:30-13:00
added      Zofia        en     Witness hearing, 2027-03-08 09:30-13:00
```

Zofia takes Tom's seat, and he isn't paid. She's now in the bookings, so if you run the same command
again, it says `No changes.` Changes don't affect the exit code.

Take care over three things:
- **`--save` replaces whatever it names,** without asking. That may be the conference's own file, or
  bookings that you didn't read with `--booked`, whose owed days are then forgotten.
- **A booked name that matches nobody counts as someone who has left,** even if it's only
  misspelled. Their seats are withdrawn and their days lapse. If an entry has no seats, nothing in
  the report mentions it.
- **Taking someone off the list drops their fees even for days that they've already worked,** and
  gives those seats to someone else. Leave them on it, and mark them `away` for the times that they
  can't make.

### When a session moves
A seat follows its session to a new time. To go on with the example, delay the hearing by a quarter
of an hour:

    sed 's/09:30-13:00/09:45-13:15/' examples/cancellation.json > tmp/delayed.json
    tmp/booths --booked tmp/booked.json --save tmp/booked.json tmp/delayed.json

Everyone keeps their seat, which is saved with its new time and listed as `retimed`. Such rows come
after the lost seats and before the added ones.

```
Change   Interpreter  Booth  Session
retimed  Inés         es     Witness hearing, 2027-03-08 09:45-13:15
retimed  Mateo        es     Witness hearing, 2027-03-08 09:45-13:15
retimed  Emily        en     Witness hearing, 2027-03-08 09:45-13:15
retimed  Zofia        en     Witness hearing, 2027-03-08 09:45-13:15
```

If no session has a booked seat's name and time, the seat goes to the session of that name that
shares the most minutes with the booked time, or the first in the input on a tie. It passes over any
session whose exact name and time anyone's booked seat has, and is lost if none of the others shares
a minute. So renaming a session, or moving it clear of its booked time, loses all of its seats.

Sessions of one name that slip together may still mix their teams, so give them distinct names, such
as "Workshop A" and "Workshop B".

### Lost seats and owed days
A lost seat is listed with its booked time. It's `withdrawn` if its person is no longer among the
interpreters or is away during some of that time, and otherwise `released`. But where a seat follows
its session, someone who's free for all of either time, the booked or the new, hasn't withdrawn.

A booked day is owed at its booked fee, whatever `day_fee` now says, and even if the person ends up
with no seat. Such a day counts in the fees, gets a line below them, and is saved again. It lapses
only if they're no longer among the interpreters, or if it has seats and they've withdrawn from
every one. So a day with a kept seat never lapses, and a day that was saved with no seats stays owed
even if they're later away for all of it. Any work on a lapsed day is paid at `day_fee`.

### The file of bookings
`--save` writes its file after the plan is printed, even if that has gaps. If it can't, the old file
stays whole. There's an entry for each person and paid day, and you can also write them by hand:

```json
{"bookings": [{"interpreter": "Tom", "date": "2027-03-08", "fee": 620,
  "seats": [{"session": "Witness hearing", "when": "2027-03-08 09:30-13:00", "booth": "en"}]}]}
```

## How teams are chosen
The program aims, in order, for the fewest empty booths, the fewest uncovered pairs, the fewest
booked seats lost, the lowest sum of fees and relay costs, and the least relay. So a booked person
may be moved to close a gap, but not to save money or relay, even if their session's time has
changed. Seating someone on a day that they're owed costs nothing.

`--relay-cost`, 100 euros by default, is counted for each relayed pair in a session, and for each
seat whose holder can work only by relay. It isn't billed. Use 0 for the cheapest teams, or a large
amount for the least relay.

The search is a heuristic, so there may be a cheaper plan, or one with fewer gaps or lost seats,
that it doesn't find. But if a gap's reason says "too few who work into" a language, or "no path",
then no choice of the available people could close it.

With few people to spare, listed people who can follow nothing in the rooms make it likelier that
planning again leaves a gap. Leaving out those of them who aren't booked, or planning afresh, may
close it.

Whenever a plan loses a seat, a second search tries to win it back, with fees and relay counting for
nothing. That looks for a rare skill as hard as a common one, however many people are listed. It
leaves no lost seat that putting one person back, or swapping two, would win back with no more gaps
and no other seat lost. With very few people to spare, it can still miss a better plan that differs
in many seats at once.

On four cores, a day of 12 sessions in three rooms with 120 people to choose from takes about 2
seconds, and one of 40 sessions in ten rooms with 600 people takes about a minute. A day that
can't be fully staffed may take a few times as long. Planning again usually takes less time than
planning afresh.

## What's proved and what's tested
`stet prove --thorough` checks the proofs, which hold for every input.
`stet test --thorough --scripts` runs the tests in src/ and the scripts in test/, which try many
inputs but not all.

### Proved
- The table of paths is true of the chosen teams. A pair that's called direct or relayed really has
  those interpreters in the booths, with at most one relay. It's `UNCOVERED` just when it has no
  such path.
- A path has a `*` just when only one person can take it, or can take one leg of its relay. Of
  several relays, the one that's shown has the most people on its weaker leg.
- The table of booths has a row for each person who is seated and each empty booth, and no other.
- The program finds every empty booth and uncovered pair, and counts nothing else as a gap.
- When it judges that no choice of the available people could close a gap, it's right. That just
  those gaps say "too few who work into" or "no path" is only tested.
- Each person is paid exactly once for each date that they work or are owed, and for no other. An
  owed day is paid at its booked fee, and any other at their day fee. A day with a kept seat is
  always paid at its booked fee. The table of fees lists just those who are paid, and its total is
  the sum of their fees.
- A booked seat follows the session that "When a session moves" describes. It never leaves a session
  that still has its name and time, and never goes to one that shares no minute with its booked
  time. Nobody is `retimed` into a session that anyone is booked for as it stands. This says where
  the seat is, and not that its person keeps it.
- The list of changes has every seat that's lost, retimed or added, and nothing else. A lost seat is
  `withdrawn` just when its person has left, or is away during some of its booked time and some of
  the time that it has now.
- No plan is made from an input with two people of one name, or two sessions of one name and time.
  Nor is one made from bookings that give a person's date or seat twice, or put a seat under the
  wrong date.
- Bookings are saved only after their plan has been printed.
- The exit code is 3 if the plan couldn't be printed or saved. Otherwise a plan gives 0 if every
  booth is staffed and every requested pair has a path, and 1 if not.
- If the input or the bookings are refused, no plan is printed and the exit code is 2. Once the
  options are accepted, the program never exits with 0 without printing a plan.

These proofs begin once the files have been read, and end before the text is written.

### Checked on every run
The search's teams go through a check before anything is printed, and the program would stop if they
failed it. It's proved that these rules hold in any plan that passes, whatever was booked:
- The sessions are exactly those of the input, and the people come from it.
- Nobody works into a language that they haven't listed, while they're away, in two overlapping
  sessions, or in two seats of one session.
- Each booth has exactly its required number of people, or none.
- Everybody in a booth can follow some speaker, directly or through one relay.

### Only tested
- Reading the input, the bookings and the options is only tested. That includes which spellings
  count as one name, and refusing a missing or damaged file of bookings instead of planning without
  it.
- Writing the saved file and the report is only tested. That includes putting the tables together,
  amounts in euros, the "Works from" column, the lines that start with `!`, the lines for owed days
  with no seat, and the counts at the end. In the list of changes, it includes the Session column,
  the order of the rows, and that none is repeated.
- The printed report is right. The scripts take the names in the booths, work out every other line
  and the exit code from the input, and compare them. They do so for 1,000 drawn conferences, with
  gaps, absences and several dates, and for two large ones. The columns' spacing is checked on
  examples.
- The search's teams pass the check above, fill the booths, keep booked seats and keep fees and
  relay low. On random small conferences, the search has to equal a planner that tries every
  possibility. They have up to three dates, and some have bookings or sessions that have moved. On a
  large conference with a known best cost, it has to come within 3%.
- A booked person is never replaced to save money or relay. Besides those small conferences,
  test/long_lists.py draws 60 days on which the people who would let everyone stay are dear, and
  hidden among hundreds or thousands of cheap ones.
- No lost seat could be won back by putting one person back or swapping two. The scripts try every
  such move after each replan, and test/few_spares.py draws 400 days with few people to spare.
- Planning again from a saved plan, with the same input, changes no seat and no fee unless it closes
  a gap. test/replan_drawn.py changes 120 drawn conferences twice each, and then does so again with
  changes of time. At each turn it also checks the whole report and the saved file.
- A large day loses no more seats than it must after six kinds of change, and takes at most twice as
  long as planning afresh. test/replan_large_day.py checks both.
- A crash, a power loss or a failing disk leaves the old bookings or the new ones.
- A day with many empty booths takes at most ten times as long as an ordinary one of its size, for
  five kinds of shortage.
- The same input gives the same plan.
