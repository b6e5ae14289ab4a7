// What the agency knows before it plans: the sessions, their booths and the people it can hire.
import json { Json }
import unicode
import ./period { Period }

pub type Euros = Decimal(2)
pub type Price = Euros where it >= 0, "can't be negative"
pub type Name = Text where not name_key(it).is_empty(), "can't be blank"
pub type Headcount = Int where it >= 1

// Two names of people, sessions or languages are the same if their keys are. The key leaves out
// what depends on where a name was typed or pasted from: case, spacing, invisible characters, and
// the style of its letters, hyphens and apostrophes.
pub fn name_key(name: Str) -> Text {
  var plain = ""
  for char in name.chars {
    if not unicode.is_default_ignorable(char) { plain.push_char(plain_punctuation(char)) }
  }

  // NFKC has to come after that, or it would turn the ´ of O´Neil into a space and an accent.
  unicode.name_key(unicode.words(unicode.nfkc(plain)).join(" "))
}

fn plain_punctuation(char: Char) -> Char {
  if char is '`' | '\u{b4}' | '\u{2bc}' | '\u{2018}' | '\u{2019}' { return '\'' }
  if unicode.category(char) is :dash_punctuation or char == '\u{2212}' { '-' } else { char }
}

// Any code or name will do. It's kept in lower case, so that "ES" and "es" are one language.
pub data Language { code: Text }

pub Language is Shown, FromText {
  misfit = "must name a language"

  fn text(self) -> Text { @code }

  fn read(text: Str) -> Language? {
    code = name_key(text)
    if code.is_empty() { none } else { Language { code } }
  }
}

// A code is already a key, but it can change again when it's saved and read back, as when a
// full-width ` becomes a plain one and then an apostrophe. Its own key survives that. So seats are
// matched by it, and a session can't have two languages that share it.
pub fn Language.key(self) -> Text { name_key(@code) }

pub data Interpreter {
  name: Name,
  understands: List<Language>,
  speaks: List<Language>,  // The languages that they work into.
  day_fee: Price,
  away: List<Period> = [],
}

pub fn Interpreter.can_work(self, target: Language, when: Period) -> Bool {
  @speaks.has(target) and not @is_away(when)
}

pub fn Interpreter.is_away(self, when: Period) -> Bool {
  @away.any(absence => absence.overlaps(when))
}

// A booth serves the audience that listens in its language.
pub data Booth { language: Language, people: Headcount }

pub data Session { name: Name, when: Period, spoken: List<Language>, booths: List<Booth> }

pub data Conference { sessions: List<Session>, interpreters: List<Interpreter> }

Conference is Json

pub data InvalidInput { message: Text }

pub spec fn has_distinct_names(interpreters: [Interpreter]) -> Bool {
  interpreters.all_distinct(person => name_key(person.name))
}

// Reads a conference from JSON. An unknown field is refused, since a misspelled "away" would
// otherwise book someone who can't come.
pub fn parse(source: [u8]) -> Conference {
  claim if succeeds { has_distinct_names(result.interpreters) }
  claim if succeeds {
    result.sessions.all_distinct(session => (name_key(session.name), session.when))
  }

  // A language has one booth, so the people who work into it are all in one team.
  claim if succeeds {
    every session in result.sessions {
      session.booths.all_distinct(booth => booth.language)
        and session.spoken.all_distinct(language => language)
    }
  }

  conference = json.decode_strict<Conference>(source) catch e {
    fail InvalidInput { message: "{e}" }
  }

  // Someone who was listed twice could be booked twice.
  if find_repeat(conference.interpreters.map(person => name_key(person.name))) is some(at) {
    fail InvalidInput { message: "two interpreters are named {conference.interpreters[at].name}" }
  }

  // A booking tells sessions apart by their name and time.
  session_keys = conference.sessions.map(session => (name_key(session.name), session.when))
  if find_repeat(session_keys) is some(at) {
    session = conference.sessions[at]
    fail InvalidInput { message: "two sessions at {session.when} are named {session.name}" }
  }

  for session in conference.sessions {
    if session.mistake() is some(mistake) {
      fail InvalidInput { message: "{session.name} ({session.when}): {mistake}" }
    }
  }

  conference
}

fn Session.mistake(self) -> Text? {
  claim if result is none {
    @booths.all_distinct(booth => booth.language) and @spoken.all_distinct(language => language)
  }

  if find_repeat(@spoken.map(language => language.key())) is some(at) {
    return "{@spoken[at]} is listed twice as spoken"
  }

  if find_repeat(@booths.map(booth => booth.language.key())) is some(at) {
    return "there are two {@booths[at].language} booths"
  }

  idle = try @booths.first_where(booth => @spoken.all(language => language == booth.language))
  "the {idle.language} booth has nothing to interpret, as no other language is spoken"
}

// The position of the first key that's the same as an earlier one.
pub fn find_repeat<K: Key + Copy>(keys: [K]) -> Size? {
  claim (result is none) == keys.all_distinct(key => key)

  var seen = Set<K>()
  for at, key in keys {
    invariant every earlier in seen { keys[..at].has(earlier) }

    if not seen.add(key) { return at }
  }

  none
}
