# Reviews

## 2027-01-08, at bdac774
One bug was found. It's rare, and needs a long list of interpreters.

### Bug: a booked person who works only by relay is replaced to save money
This script writes a hearing with 214 people to choose from. In 2.json it has slipped by a quarter
of an hour, and Zofia has left.

```python
import json
people = [("Inés", "pl", "es", 600), ("Lucía", "pl", "es", 600), ("Mateo", "en", "es", 400),
          ("Zofia", "es pl", "en", 600), ("Emily", "es fr de", "en", 500),
          ("Tom", "es fr de", "en", 500), ("Pablo", "pl", "es", 650)]
people += [(f"{into}{at}", "es pl", into, 600) for into in ["fr", "de"] for at in range(3)]
people += [(f"E{at}", "es", "en", 550) for at in range(200)] + [("Marta", "es pl", "en", 1400)]
for file, times, gone in [("1.json", "09:30-13:00", ""), ("2.json", "09:45-13:15", "Zofia")]:
    booths = [{"language": into, "people": 3} for into in ["fr", "en", "de", "es"]]
    session = {"name": "Hearing", "when": f"2027-03-08 {times}", "spoken": ["es", "pl"],
               "booths": booths}
    roster = [{"name": name, "understands": heard.split(), "speaks": [into], "day_fee": fee}
              for name, heard, into, fee in people if name != gone]
    json.dump({"sessions": [session], "interpreters": roster}, open(file, "w"))
```

    tmp/main --save booked.json 1.json
    tmp/main --booked booked.json 2.json

The first run books Mateo, who works from the en booth, where Zofia understands Polish.

**The right answer** is to give Zofia's seat to Marta, the only other person who takes Polish into
English, and to keep all eleven other seats. That plan has no gaps and costs 7600.00. The ticket and
rule 9 of NOTES.md say that a booked person is never replaced to save money or relay. README.md
allows that the search may lose more seats than it must, but that rule has no such exception.

**The program** released Mateo, though that closed no gap. It exited with 0 and a total of 7400.00:

    released   Mateo        es     Hearing, 2027-03-08 09:30-13:00
    withdrawn  Zofia        en     Hearing, 2027-03-08 09:30-13:00
    (ten retimed rows)
    added      E0           en     Hearing, 2027-03-08 09:45-13:15
    added      Pablo        es     Hearing, 2027-03-08 09:45-13:15

Money decides it. Mateo is kept if Marta's fee is 640, or with `--relay-cost 1000`. He's released if
her fee is 700 or 850, though keeping him would then be cheaper too. He's also released if the time
doesn't change. With three to five booths of three, 100 or 300 spare English interpreters, and the
people and booths in random order, it happened in 8 of 360 runs. It never did with 60 spares or
fewer, or with booths of two.

### For the owner to decide
Each of these follows the ticket, README.md or NOTES.md, but could hurt a user. Tom is booked at 620
in examples/hearing.json.
- **A kept seat can lose its agreed fee.** Tom is away 09:00-09:45, so the hearing moves to
  09:45-13:15. He's `retimed`, but if his `day_fee` is now 900 he's paid that, and nothing says so.
- **Someone who can't come is still paid.** After the same move, Tom is away 13:00-14:00. He's
  released and owed 620. Once that's saved, he's owed it even if he's then away all day.
- **Sessions of one name can mix their teams when they slip together.** Two rooms both hold a
  "Workshop", at 09:00-12:00 and 09:00-11:00 in that order, and both slip by 15 minutes. The tie
  sends both teams to the longer one, and half of the people change rooms. Back-to-back sessions of
  one name also both follow to the first, if they slip by more than half of their length.
- **Correcting a name drops its bookings.** With Inés respelled as Ines, she's `withdrawn` and
  `added`, and is paid her present fee and not the booked one.
- **`--save` can destroy data without a word.** It replaced the conference's own file when it named
  that. An owed day that was added to the bookings during a long run was lost too.
- **Planning again can leave a gap that planning afresh closes.** In one of 200 rescheduled days,
  which was short of people, it left 8 pairs uncovered where a fresh plan left 7.

### What else was tried, with no fault found
- Input that's cut short, doubled, in another encoding, or has repeated, missing or null fields. The
  edges of fees, dates and times, and odd names and languages, saved and read back.
- Files through links, pipes and /dev/stdout, a closed output, and the report as input.
- 56 conferences built from a known complete plan with no spare people, planned afresh and from half
  of its bookings. Chains of up to five moves to close a gap. Days of 2 to 16 identical slots, which
  cost at most 1.8% more than one slot.
- 4,300 drawn replans after slips or cancellations. Where seats were lost they were planned again
  with no fees, which never gave the same gaps with fewer lost seats. 500 new seeds of
  test/replanned.py.
- Size: 5,000 people, 24 languages, a year of hearings, 72 sessions in a day, and 40 sessions with
  600 people under ties, shortages and a language that nobody understands. None took over 30 s.
