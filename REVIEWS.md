# Reviews
Both bugs below have since been fixed, and their examples are in src/staffing.tests.

## 2027-01-09, at bd4dfa8
One new bug was found. The bug in the review below is still open.

### Bug: after cancellations, a booked person is sent home on full pay for nothing
This script writes an afternoon in three rooms, and bookings that staffed it with no gaps. Dora and
Nuria have since left, so there are 21 people for 20 seats. Each row has a name, what they work
into, what they understand, their fee and their booked seat.

```python
import json
spoken = {"A": "pl es it", "B": "pl fr en", "C": "fr it pl"}
booths = {"A": "es fr de", "B": "es en fr de", "C": "es en de"}
rows = [row.split() for row in """Ana fr en 700 B:fr; Bea es de 750 A:es
  Carl de,fr fr,es 450 A:de; Dora fr it 950 A:fr; Eva de,en it 550 A:de; Finn en fr 650 B:en
  Gil de,fr it,fr 450 C:de; Hans de en 650 -; Iria es,de it 500 C:es; Jan de,fr pl 600 B:de
  Kai es,en de 550 B:es; Lena de en 550 B:de; Max de,fr es 700 C:de; Nuria es fr 450 A:es
  Olga es de,pl 600 C:es; Paul fr pl 850 B:fr; Quinn en it 950 -; Rose en de 550 B:en
  Sara es en,de 450 B:es; Teo es de 850 -; Ula fr de,pl 900 A:fr; Vera en pl,es 550 C:en
  Will en it,fr 900 C:en""".replace("\n", ";").split(";")]
when = "2027-03-08 15:00-18:00"
sessions = [{"name": room, "when": when, "spoken": spoken[room].split(),
             "booths": [{"language": into, "people": 2} for into in booths[room].split()]}
            for room in "ABC"]
people = [{"name": name, "speaks": into.split(","), "understands": heard.split(","),
           "day_fee": int(fee)}
          for name, into, heard, fee, _ in rows if name not in ["Dora", "Nuria"]]
booked = [{"interpreter": name, "date": when[:10], "fee": int(fee),
           "seats": [{"session": seat[0], "when": when, "booth": seat[2:]}]}
          for name, _, _, fee, seat in rows if seat != "-"]
json.dump({"sessions": sessions, "interpreters": people}, open("day.json", "w"))
json.dump({"bookings": booked}, open("booked.json", "w"))
```

    tmp/main --booked booked.json day.json

**The right answer** keeps Will in the en booth of C. He's booked there, he's free, and he's owed
his 900 either way. README.md says that a booked person may be moved to close a gap, and releasing
him closes none. It allows that the search may miss the best plan, but no owner would pay one person
to stay at home and hire another who can do less. There's a plan with no gaps that keeps him,
releases 5 seats and costs 12750.00. The program prints it if the interpreters are listed in reverse.

**The program** released Will, who understands Italian and French, and gave that very seat to Quinn,
who wasn't booked and understands only Italian. It released 9 seats and exited with 0:

    released   Will         en     C, 2027-03-08 15:00-18:00
    added      Quinn        en     C, 2027-03-08 15:00-18:00
    Total              13700.00
    Will is owed 900.00 for 2027-03-08, with no seat.

Putting Will back, and changing nothing else, leaves no gap, saves 950 and relays one pair fewer.
Bea and Kai also swap rooms, though swapping them back leaves no gap. Once the plan is saved,
planning again says `No changes.`

Unlike the earlier bug, this needs no long list of interpreters, and the plan costs more, not less.
It showed on days with few people to spare, and depends on their order: 5 of 100 other orders of
this list had a release that could be undone by putting one person back, or by swapping two. So did
9 of 7,728 drawn replans with up to 28 people, and at least 5 of 471 with up to four rooms and
staggered times. In one of those, with no gaps, it released 31 seats where 16 would do. It's older
than the last ticket, since c4d2ece releases the same seats.

### For the owner to decide
These use the people in examples/hearing.json, except for the last.
- **Of two `--booked` files, the first is ignored without a word,** even if it doesn't exist. With
  `--booked monday.json --booked wednesday.json --save monday.json`, Monday's team was `added`
  afresh, and Tom's agreed fee of 500 was overwritten with his present 620.
- **A day that's been worked is planned again like any other.** Tom works on Monday, and is then
  taken off the list because he can't come on Wednesday. His fee for Monday is dropped, and Zofia is
  `added` and paid for that day. README.md doesn't warn that he should be marked `away` instead.
- **A fresh plan can hire the dearer of two people who are otherwise the same.** In 4 of 1,927 drawn
  days, someone who wasn't hired was cheaper than someone who was, and had all of their languages.
  The worst paid 950 for what another person would do for 750.

### What else was tried, with no fault found
- The ticket's second "must hold", against the program built at c4d2ece. In 1,906 runs where no seat
  follows a session, the reports, saved bookings and exit codes were the same, on one core or four.
- 1,155 replans where each person who left had a dearer double. Nobody else lost a seat.
- 7,344 replans, and their fresh plans, with and without 5 to 40 cheap spare people for each booth.
  The spares never brought more gaps, or as many and more lost seats.
- Ten days of nine sessions, with one person away for one day. It took 3 s, and no other day changed.
- Options that are empty, misplaced or at their limits. `--save` to a private file, a dangling link,
  odd and long names, and past a limit on file size. Twenty runs saving one file at once, and runs
  that were interrupted or killed, left the bookings whole.

## 2027-01-08, at bdac774
One bug was found. It's rare, and needs a long list of interpreters.

### Bug: a booked person who works only by relay is replaced to save money
This script writes a hearing with 214 people to choose from. In 2.json it has slipped by a quarter
of an hour, and Zofia has left.

```python
import json
people = [("Inés", "pl", "es", 600), ("Lucía", "pl", "es", 600), ("Mateo", "en", "es", 400),
          ("Zofia", "es pl", "en", 600), ("Emily", "es fr de", "en", 500),
          ("Tom", "es fr de", "en", 500), ("Pablo", "pl", "es", 650)]
people += [(f"{into}{at}", "es pl", into, 600) for into in ["fr", "de"] for at in range(3)]
people += [(f"E{at}", "es", "en", 550) for at in range(200)] + [("Marta", "es pl", "en", 1400)]
for file, times, gone in [("1.json", "09:30-13:00", ""), ("2.json", "09:45-13:15", "Zofia")]:
    booths = [{"language": into, "people": 3} for into in ["fr", "en", "de", "es"]]
    session = {"name": "Hearing", "when": f"2027-03-08 {times}", "spoken": ["es", "pl"],
               "booths": booths}
    roster = [{"name": name, "understands": heard.split(), "speaks": [into], "day_fee": fee}
              for name, heard, into, fee in people if name != gone]
    json.dump({"sessions": [session], "interpreters": roster}, open(file, "w"))
```

    tmp/main --save booked.json 1.json
    tmp/main --booked booked.json 2.json

The first run books Mateo, who works from the en booth, where Zofia understands Polish.

**The right answer** is to give Zofia's seat to Marta, the only other person who takes Polish into
English, and to keep all eleven other seats. That plan has no gaps and costs 7600.00. The ticket and
rule 9 of NOTES.md say that a booked person is never replaced to save money or relay. README.md
allows that the search may lose more seats than it must, but that rule has no such exception.

**The program** released Mateo, though that closed no gap. It exited with 0 and a total of 7400.00:

    released   Mateo        es     Hearing, 2027-03-08 09:30-13:00
    withdrawn  Zofia        en     Hearing, 2027-03-08 09:30-13:00
    (ten retimed rows)
    added      E0           en     Hearing, 2027-03-08 09:45-13:15
    added      Pablo        es     Hearing, 2027-03-08 09:45-13:15

Money decides it. Mateo is kept if Marta's fee is 640, or with `--relay-cost 1000`. He's released if
her fee is 700 or 850, though keeping him would then be cheaper too. He's also released if the time
doesn't change. With three to five booths of three, 100 or 300 spare English interpreters, and the
people and booths in random order, it happened in 8 of 360 runs. It never did with 60 spares or
fewer, or with booths of two.

### For the owner to decide
Each of these follows the ticket, README.md or NOTES.md, but could hurt a user. Tom is booked at 620
in examples/hearing.json.
- **A kept seat can lose its agreed fee.** Tom is away 09:00-09:45, so the hearing moves to
  09:45-13:15. He's `retimed`, but if his `day_fee` is now 900 he's paid that, and nothing says so.
- **Someone who can't come is still paid.** After the same move, Tom is away 13:00-14:00. He's
  released and owed 620. Once that's saved, he's owed it even if he's then away all day.
- **Sessions of one name can mix their teams when they slip together.** Two rooms both hold a
  "Workshop", at 09:00-12:00 and 09:00-11:00 in that order, and both slip by 15 minutes. The tie
  sends both teams to the longer one, and half of the people change rooms. Back-to-back sessions of
  one name also both follow to the first, if they slip by more than half of their length.
- **Correcting a name drops its bookings.** With Inés respelled as Ines, she's `withdrawn` and
  `added`, and is paid her present fee and not the booked one.
- **`--save` can destroy data without a word.** It replaced the conference's own file when it named
  that. An owed day that was added to the bookings during a long run was lost too.
- **Planning again can leave a gap that planning afresh closes.** In one of 200 rescheduled days,
  which was short of people, it left 8 pairs uncovered where a fresh plan left 7.

### What else was tried, with no fault found
- Input that's cut short, doubled, in another encoding, or has repeated, missing or null fields. The
  edges of fees, dates and times, and odd names and languages, saved and read back.
- Files through links, pipes and /dev/stdout, a closed output, and the report as input.
- 56 conferences built from a known complete plan with no spare people, planned afresh and from half
  of its bookings. Chains of up to five moves to close a gap. Days of 2 to 16 identical slots, which
  cost at most 1.8% more than one slot.
- 4,300 drawn replans after slips or cancellations. Where seats were lost they were planned again
  with no fees, which never gave the same gaps with fewer lost seats. 500 new seeds of
  test/replanned.py.
- Size: 5,000 people, 24 languages, a year of hearings, 72 sessions in a day, and 40 sessions with
  600 people under ties, shortages and a language that nobody understands. None took over 30 s.
