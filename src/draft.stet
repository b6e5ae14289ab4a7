// One day's teams while they're being chosen. It's a compact copy of the day, with numbers in place
// of names, that's quick to change and to score.
import time
import ./bookings { Booking, Seat, SeatKey }
import ./commitments { Commitments }
import ./conference { Booth, Conference, Interpreter, Language, Price, Session }
import ./period { Period }

pub type PersonId = Size  // A position in the list of interpreters.
pub type BoothId = Size   // The booths are numbered through the day's sessions, in order.
type LanguageId = Size

// Lower is better, and each field outweighs all those after it.
pub data Score {
  empty_booths: Int = 0,
  uncovered_pairs: Int = 0,
  lost_seats: Int = 0,  // Leaves out the booked seats that no plan could keep.
  cents: i128 = 0,      // The fees, and the cost of the relays.
  relays: Int = 0,
}

pub Score is Ordered

fn Score.add(edit self, other: Score) {
  @empty_booths += other.empty_booths
  @uncovered_pairs += other.uncovered_pairs
  @lost_seats += other.lost_seats
  @cents += other.cents
  @relays += other.relays
}

pub type DraftBooth {
  pub readonly headcount: Int,              // How many people it needs.
  pub readonly candidates: List<PersonId>,  // They list the language, and aren't away.
  pub readonly booked: List<PersonId>,      // The candidates, once for each seat booked here.
  pub readonly team: List<PersonId> = [],
  when: Period,
  room: Size,
  language: LanguageId,
  understood_by: List<Int>,   // For each language, how many of the team understand it.
  follows_floor: List<Bool>,  // For each person, whether they could work here without relay.
}

// A session's booths are `first_booth..end_booth`. Its score has no fees, and is none when stale.
type Room {
  spoken: List<LanguageId>,
  first_booth: BoothId,
  end_booth: BoothId,
  score: Score? = none,
}

pub type Person {
  pub readonly booths: List<BoothId> = [],
  fee_cents: Int,  // It's 0 if the day is owed to them anyway.
  understands: List<LanguageId>,
}

pub type Draft {
  pub readonly booths: List<DraftBooth>,
  pub readonly people: List<Person>,
  rooms: List<Room>,
  relay_cents: i128,
  fees_cents: i128 = 0,
  lost_seats: Int,
}

// One date of the conference. Every booth starts empty.
pub fn Draft.new(
  conference: Conference,
  date: time.Date,
  relay_cost: Price,
  commitments: Commitments,
) -> Draft {
  sessions = conference.sessions.filter(session => session.when.date == date)
  interpreters = conference.interpreters
  held = commitments.held_on(date)
  languages = languages_of(sessions)
  holders = holders_by_seat(held, commitments)

  var booths = List<DraftBooth>(), rooms = List<Room>()
  for room, session in sessions {
    first_booth = booths.size
    for booth in session.booths {
      booths.push(DraftBooth(booth, session, room, interpreters, holders, languages))
    }

    spoken = ids_of(session.spoken, languages)
    rooms.push(Room { spoken, first_booth, end_booth: booths.size })
  }

  people = List.filled_by(interpreters.size, id => {
    Person(interpreters[id], held.get(id), commitments, languages)
  })

  lost_seats = booths.sum(booth => booth.booked.size)
  Draft { booths, people, rooms, relay_cents: relay_cost.units, lost_seats }
}

// The languages that play a part in the day. A LanguageId is a position in this list.
fn languages_of(sessions: [Session]) -> List<Language> {
  var languages = List<Language>()
  for session in sessions {
    for language in session.spoken { languages.push_unique(language) }
    for booth in session.booths { languages.push_unique(booth.language) }
  }

  languages
}

// Who is booked for each seat, at the time that it has now.
fn holders_by_seat(
  held: Map<PersonId, Booking>,
  commitments: Commitments,
) -> Map<SeatKey, List<PersonId>> {
  var holders = Map<SeatKey, List<PersonId>>()
  for id, entry in held {
    for seat in entry.seats {
      holders.get_or_insert(commitments.follow(seat).key(), []).push(id)
    }
  }

  holders
}

fn DraftBooth.new(
  booth: Booth,
  session: Session,
  room: Size,
  interpreters: [Interpreter],
  holders: Map<SeatKey, List<PersonId>>,
  languages: [Language],
) -> DraftBooth {
  var candidates = List<PersonId>()
  for id, person in interpreters {
    if person.can_work(booth.language, session.when) { candidates.push(id) }
  }

  held_by = holders.get(Seat.of(session, booth.language).key()) else []
  DraftBooth {
    headcount: booth.people,
    booked: held_by.filter(id => candidates.has(id)),
    candidates,
    when: session.when,
    room,
    language: languages.find(booth.language) else panic("every booth's language was listed"),
    understood_by: List.filled(languages.size, 0),
    follows_floor: interpreters.map(person => {
      session.spoken.any(source => source != booth.language and person.understands.has(source))
    }),
  }
}

// `booking` is the one that they hold for the day, if any.
fn Person.new(
  person: Interpreter,
  booking: read Booking?,
  commitments: Commitments,
  languages: [Language],
) -> Person {
  is_owed = booking is some(entry) and not commitments.has_lapsed(entry, person)
  Person {
    fee_cents: if is_owed { 0 } else { person.day_fee.units },
    understands: ids_of(person.understands, languages),
  }
}

// Groups a booth's candidates by which of the session's languages they understand.
pub fn Draft.group_candidates(self, booth: DraftBooth) -> List<List<PersonId>> {
  room = @rooms[booth.room]
  heard = room.spoken + @booths[room.first_booth..room.end_booth].map(other => other.language)
  booth.candidates.group_by(id => heard.filter(one => @people[id].understands.has(one))).values()
}

// Leaves out the languages that play no part in the day.
fn ids_of(wanted: [Language], languages: [Language]) -> List<LanguageId> {
  wanted.filter_map(language => languages.find(language))
}

// A booth that the person is in, and that keeps them out of this one. It may be this one.
pub fn Draft.clash(self, person: PersonId, booth: BoothId) -> BoothId? {
  @people[person].booths.first_where(other => @overlap(other, booth))
}

pub fn Draft.overlap(self, one: BoothId, other: BoothId) -> Bool {
  @booths[one].when.overlaps(@booths[other].when)
}

// The booths of the same session, including this one.
pub fn Draft.booths_beside(self, booth: BoothId) -> List<BoothId> {
  room = @rooms[@booths[booth].room]
  List.filled_by(room.end_booth - room.first_booth, at => room.first_booth + at)
}

pub fn Draft.seat(edit self, person: PersonId, booth: BoothId) {
  @fees_cents += @extra_fee_cents(person)
  @lost_seats -= @booths[booth].seats_kept_by(person)
  @people[person].booths.push(booth)
  @booths[booth].team.push(person)
  @add_languages(person, booth, 1)
  @rooms[@booths[booth].room].score = none
}

pub fn Draft.unseat(edit self, person: PersonId, booth: BoothId) {
  @people[person].booths.retain(other => other != booth)
  @fees_cents -= @extra_fee_cents(person)
  @lost_seats += @booths[booth].seats_kept_by(person)
  @booths[booth].team.retain(other => other != person)
  @add_languages(person, booth, -1)
  @rooms[@booths[booth].room].score = none
}

// Adds `count` to the booth's tally of each language that the person understands.
fn Draft.add_languages(edit self, person: PersonId, booth: BoothId, count: Int) {
  for language in @people[person].understands { @booths[booth].understood_by[language] += count }
}

pub fn Draft.score(edit self) -> Score {
  var total = Score { lost_seats: @lost_seats, cents: @fees_cents }
  for room in 0..@rooms.size {
    score = @rooms[room].score else @score_room(@rooms[room])
    @rooms[room].score = score
    total.add(score)
  }

  total
}

// Ranks the people who could join a booth, by that session's score with them, any new fee and any
// booking that it would keep.
pub fn Draft.score_with(edit self, person: PersonId, booth: BoothId) -> Score {
  @add_languages(person, booth, 1)
  var score = @score_paths(@rooms[@booths[booth].room])
  @add_languages(person, booth, -1)

  if @needs_relay(person, booth) { score.add(@score_relays(1)) }
  score.lost_seats -= @booths[booth].seats_kept_by(person)
  score.cents += @extra_fee_cents(person)
  score
}

// What `score_with` would give for someone who understood everything, charged nothing and
// wasn't booked.
pub fn Draft.score_with_ideal_person(edit self, booth: BoothId) -> Score {
  for edit count in @booths[booth].understood_by { count += 1 }
  score = @score_paths(@rooms[@booths[booth].room])
  for edit count in @booths[booth].understood_by { count -= 1 }
  score
}

// Someone who already has a seat today costs no more for another.
pub fn Draft.extra_fee_cents(self, person: PersonId) -> Int {
  if @people[person].booths.is_empty() { @people[person].fee_cents } else { 0 }
}

fn Draft.score_room(self, room: Room) -> Score {
  var score = @score_paths(room)
  for booth in room.first_booth..room.end_booth {
    team = @booths[booth].team
    if team.is_empty() { score.empty_booths += 1 }
    score.add(@score_relays(team.count(person => @needs_relay(person, booth))))
  }

  score
}

fn Draft.score_paths(self, room: Room) -> Score {
  booths = @booths[room.first_booth..room.end_booth]
  var uncovered_pairs = 0, relayed_pairs = 0
  for booth in booths {
    for source in room.spoken {
      if source == booth.language or booth.understands(source) { continue }
      if booths.any(pivot => pivot.understands(source) and booth.understands(pivot.language)) {
        relayed_pairs += 1
      } else {
        uncovered_pairs += 1
      }
    }
  }

  Score { ..@score_relays(relayed_pairs), uncovered_pairs }
}

fn Draft.score_relays(self, relays: Int) -> Score { Score { cents: @relay_cents * relays, relays } }

// Whether the person could follow anything in that booth, from the floor or by relay.
pub fn Draft.has_work(self, person: PersonId, booth: BoothId) -> Bool {
  target = @booths[booth]
  room = @rooms[target.room]
  not @needs_relay(person, booth) or @booths[room.first_booth..room.end_booth].any(pivot => {
    pivot.language != target.language
      and @people[person].understands.has(pivot.language)
      and room.spoken.any(source => source != target.language and pivot.understands(source))
  })
}

// How many of the session's booked seats would still be stranded if the person joined this booth.
pub fn Draft.count_stranded_with(edit self, person: PersonId, booth: BoothId) -> Int {
  @add_languages(person, booth, 1)
  seats = @count_stranded(@rooms[@booths[booth].room])
  @add_languages(person, booth, -1)
  seats
}

// The booked seats that will be lost, unless someone is hired who gives their holders a relay.
fn Draft.count_stranded(self, room: Room) -> Int {
  var seats = 0
  for booth in room.first_booth..room.end_booth {
    for person in @booths[booth].team {
      if not @has_work(person, booth) { seats += @booths[booth].seats_kept_by(person) }
    }
  }

  seats
}

pub fn Draft.booth_with_idle_person(self) -> BoothId? {
  for id, booth in @booths {
    if booth.team.any(person => not @has_work(person, id)) { return id }
  }

  none
}

fn Draft.needs_relay(self, person: PersonId, booth: BoothId) -> Bool {
  not @booths[booth].follows_floor[person]
}

fn DraftBooth.understands(self, language: LanguageId) -> Bool { @understood_by[language] > 0 }

// There can be more than one, since the seats of several sessions may have followed to this one.
fn DraftBooth.seats_kept_by(self, person: PersonId) -> Int { @booked.count(id => id == person) }

pub fn DraftBooth.vacancies(self) -> Int { @headcount - @team.size }

// Those who are booked here, but aren't in the team.
pub fn DraftBooth.displaced(self) -> List<PersonId> { @booked.filter(id => not @team.has(id)) }

// Those who are in the team, but aren't booked here.
pub fn DraftBooth.newcomers(self) -> List<PersonId> { @team.filter(id => not @booked.has(id)) }

pub fn DraftBooth.is_as_booked(self) -> Bool {
  @vacancies() == 0 and @displaced().is_empty() and @newcomers().is_empty()
}

// Whether someone who is displaced would keep more seats here than a member, or than a vacancy.
pub fn DraftBooth.could_keep_more(self) -> Bool {
  @displaced().any(person => {
    @vacancies() > 0 or @team.any(member => @seats_kept_by(member) < @seats_kept_by(person))
  })
}
