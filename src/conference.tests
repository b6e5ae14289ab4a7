import random

const hearing = `
  {
    "sessions": [
      {"name": "Hearing", "when": "2027-03-08 09:30-13:00", "spoken": ["EN", "fr"],
       "booths": [{"language": "es", "people": 2}, {"language": "fr", "people": 3}]}
    ],
    "interpreters": [
      {"name": "Inés", "understands": ["en"], "speaks": ["es"], "day_fee": 600.50},
      {"name": "Luc", "understands": ["en"], "speaks": ["fr"], "day_fee": 0, "away": ["2027-03-09"]}
    ]
  }
  `

// What the user is told once a part of the hearing has been replaced.
fn complaint(part: Str, replacement: Str) -> Text {
  _ = parse(hearing.replace(part, replacement)) catch e { return e.message }
  "accepted"
}

test "a conference is read, with its languages in lower case" {
  conference = parse(hearing)
  expect "{conference.sessions[0].when}" == "2027-03-08 09:30-13:00"
  expect conference.sessions[0].spoken.map(language => language.code) == ["en", "fr"]
  expect conference.sessions[0].booths.map(booth => booth.people) == [2, 3]
  expect conference.interpreters[0].day_fee == 600.50
  expect conference.interpreters.map(person => person.away.size) == [0, 1]
}

test "a bad value is refused, with its place" {
  expect complaint(`"Luc"`, `" "`) == `"interpreters[1].name": can't be blank`
  expect complaint("600.50", "-1") == `"interpreters[0].day_fee": can't be negative`
  expect complaint("600.50", "600.505").contains("at most 2 digits after the point")
  expect complaint(`"people": 2`, `"people": 0`).contains("must be at least 1")
  expect complaint(`"EN"`, `""`) == `"sessions[0].spoken[0]": must name a language`
  expect complaint("13:00", "08:00").starts_with(`"sessions[0].when": must be a date`)
  expect complaint(`"fr"],`, `"fr"]`).contains("line 4")
}

test "a misspelled field is refused" {
  expect complaint(`"away"`, `"awya"`).contains("awya isn't allowed here")
}

test "a person can't be listed twice" {
  expect complaint("Luc", "INÉS") == "two interpreters are named INÉS"
}

test "a name is the same in any case, with outer spaces, or with its accent typed separately" {
  spelling = each("Inés", "inés", " Inés", "Inés ", `Inés\u00a0`, `Ine\u0301s`)
  expect complaint("Luc", spelling).starts_with("two interpreters are named ")
}

// The tables don't show these, so one person could have filled a booth for two.
test "a character that can't be seen doesn't make a new person or language" {
  hidden = each(`\u200e`, `\u200f`, `\u200b`, `\u00ad`, `\ufeff`)
  expect complaint("Luc", "Inés{hidden}").starts_with("two interpreters are named ")
  expect complaint("Luc", "{hidden} In{hidden}és").starts_with("two interpreters are named ")
  expect complaint("Luc", hidden).ends_with("can't be blank")
  expect parse(hearing.replace("EN", "EN{hidden}")) == parse(hearing)
}

test "a no-break space doesn't make a new person" {
  twice = hearing.replace("Inés", "Ana María").replace("Luc", `Ana\u00a0María`)
  expect parse(twice) fails InvalidInput { .. }
}

test "names that are only alike are different people" {
  expect complaint("Luc", each("Ines", "Inés M.", "Iné")) == "accepted"
}

// Each is a way to type one of three names.
table Spelling | typed: Str | person: Int {
  ana          | "Ana"      | 0
  loud_ana     | "ANA"      | 0
  blas         | "Blas"     | 1
  spaced_blas  | " blas "   | 1
  carmen       | "Carmen"   | 2
}

test "a list of people is refused just when someone is in it twice" (spellings: List<Spelling>) {
  people = spellings.map(spelling => {
    `{"understands": [], "speaks": [], "day_fee": 1, "name": "` + spelling.typed + `"}`
  })

  source = `{"sessions": [], "interpreters": [` + people.join(",") + "]}"
  if Set.of(spellings.map(spelling => spelling.person)).size == spellings.size {
    expect parse(source).interpreters.size == spellings.size
  } else {
    expect parse(source) fails InvalidInput { .. }
  }
}

// What may come between the parts of a name, with the ways that keyboards, word processors and web
// pages write it.
type Joint = nothing | space | hyphen | apostrophe

fn Joint.ways(self) -> List<Text> {
  match self {
    :nothing => ["", "\u{ad}", "\u{200e}"]
    :space => [" ", "  ", "\t", "\r\n", "\u{a0}", "\u{202f}", "\u{3000}", " \u{200b} "]
    :hyphen => ["-", "\u{2010}", "\u{2011}", "\u{2013}", "\u{2014}", "\u{2212}", "\u{ff0d}"]
    :apostrophe => ["'", "`", "\u{b4}", "\u{2bc}", "\u{2018}", "\u{2019}", "\u{ff07}"]
  }
}

// A name with these joints, typed in one of the many ways that it could be.
fn typed_name(joints: [Joint], edit rng: random.Rng) -> Text {
  var name = ""
  for at in 0..=joints.size {
    name.add(["Iñés", "IÑÉS", "in\u{303}e\u{301}s", "\u{ff29}ñés"][rng.below(4)])
    if joints.get(at) is some(joint) { name.add(joint.ways()[rng.below(joint.ways().size)]) }
  }

  name
}

test "it's the name that tells people and languages apart, however it's typed" (seed: Int) {
  var rng = random.new(seed)
  first = [each(Joint.all), Joint.all[rng.below(4)]]
  second = [each(Joint.all), first[1]]
  (one, other) = (typed_name(first, edit rng), typed_name(second, edit rng))
  source = hearing.replace(`"Inés"`, json.encode(one)).replace(`"Luc"`, json.encode(other))
  if first == second {
    expect parse(source) fails InvalidInput { .. }
  } else {
    expect parse(source) succeeds
  }

  expect (Language.read(one) == Language.read(other)) == (first == second)
}

test "a session that makes no sense is refused by name" {
  session = "Hearing (2027-03-08 09:30-13:00)"
  expect complaint(`"EN"`, `"FR"`) == "{session}: fr is listed twice as spoken"
  expect complaint(`"language": "es"`, `"language": "Fr"`) == "{session}: there are two fr booths"
  expect complaint(`"EN", `, "")
    == "{session}: the fr booth has nothing to interpret, as no other language is spoken"
}

test "a session can't have two languages that would be one once they're saved" {
  expect complaint(`"EN"`, `"'", "\uff40"`).ends_with("is listed twice as spoken")
  booths = hearing
    .replace(`"language": "es"`, `"language": "'"`)
    .replace(`"language": "fr"`, `"language": "\uff40"`)
  expect parse(booths) fails InvalidInput { .. }
}

// What the user is told when there's another session before the hearing.
fn complaint_with_session(name: Str, when: Str) -> Text {
  other = `{"spoken": [], "booths": [], "name": "` + name + `", "when": "` + when + `"}`
  complaint(`"sessions": [`, `"sessions": [` + other + ",")
}

test "two sessions can share a name or a time, but not both" {
  expect complaint_with_session(
    each("Hearing", " HEARING", `Hear\u00ading`),
    "2027-03-08 9:30-13:00",
  ) == "two sessions at 2027-03-08 09:30-13:00 are named Hearing"
  expect complaint_with_session("Hearing 2", "2027-03-08 09:30-13:00") == "accepted"
  expect complaint_with_session("Hearing", each("2027-03-08 09:30-13:01", "2027-03-09 09:30-13:00"))
    == "accepted"
}
