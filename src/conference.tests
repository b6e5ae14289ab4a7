const hearing = `
  {
    "sessions": [
      {"name": "Hearing", "when": "2027-03-08 09:30-13:00", "spoken": ["EN", "fr"],
       "booths": [{"language": "es", "people": 2}, {"language": "fr", "people": 3}]}
    ],
    "interpreters": [
      {"name": "Inés", "understands": ["en"], "speaks": ["es"], "day_fee": 600.50},
      {"name": "Luc", "understands": ["en"], "speaks": ["fr"], "day_fee": 0, "away": ["2027-03-09"]}
    ]
  }
  `

// What the user is told once a part of the hearing has been replaced.
fn complaint(part: Str, replacement: Str) -> Text {
  _ = parse(hearing.replace(part, replacement)) catch e { return e.message }
  "accepted"
}

test "a conference is read, with its languages in lower case" {
  conference = parse(hearing)
  expect "{conference.sessions[0].when}" == "2027-03-08 09:30-13:00"
  expect conference.sessions[0].spoken.map(language => language.code) == ["en", "fr"]
  expect conference.sessions[0].booths.map(booth => booth.people) == [2, 3]
  expect conference.interpreters[0].day_fee == 600.50
  expect conference.interpreters.map(person => person.away.size) == [0, 1]
}

test "a bad value is refused, with its place" {
  expect complaint(`"Luc"`, `" "`) == `"interpreters[1].name": can't be blank`
  expect complaint("600.50", "-1") == `"interpreters[0].day_fee": can't be negative`
  expect complaint("600.50", "600.505").contains("at most 2 digits after the point")
  expect complaint(`"people": 2`, `"people": 0`).contains("must be at least 1")
  expect complaint(`"EN"`, `""`) == `"sessions[0].spoken[0]": must name a language`
  expect complaint("13:00", "08:00").starts_with(`"sessions[0].when": must be a date`)
  expect complaint(`"fr"],`, `"fr"]`).contains("line 4")
}

test "a misspelled field is refused" {
  expect complaint(`"away"`, `"awya"`).contains("awya isn't allowed here")
}

test "a person can't be listed twice" {
  expect complaint("Luc", "INÉS") == "two interpreters are named INÉS"
}

test "a session that makes no sense is refused by name" {
  session = "Hearing (2027-03-08 09:30-13:00)"
  expect complaint(`"EN"`, `"FR"`) == "{session}: fr is listed twice as spoken"
  expect complaint(`"language": "es"`, `"language": "Fr"`) == "{session}: there are two fr booths"
  expect complaint(`"EN", `, "")
    == "{session}: the fr booth has nothing to interpret, as no other language is spoken"
}
