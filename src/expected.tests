// Puts together the report that a test expects. The test gives the rows that matter, and still
// compares the whole output. This calls none of the program's code.

pub data Report {
  sessions: List<Text>,
  changes: Text? = none,          // The table under "Changes".
  fees: List<(Text, Int, Text)>,  // Each person, their days and their euros.
  total: Text,
  owed: List<Text> = [],  // The lines for days with no seat.
  direct: Int,
  relayed: Int = 0,
  uncovered: Int = 0,
}

pub fn Report.text(self) -> Text {
  var parts = copy @sessions
  if @changes is some(table) { parts += ["== Changes ==", table] }

  rows = [fee_row("Interpreter", "Days", "EUR", @total)][..]
    + @fees.map(((name, days, euros)) => fee_row(name, "{days}", euros, @total))
    + [fee_row("Total", "", @total, @total)]
  parts += ["== Fees ==", rows.join("\n")]
  if not @owed.is_empty() { parts.push(@owed.join("\n")) }

  parts.push("Language pairs: {@direct} direct, {@relayed} by relay, {@uncovered} uncovered.")
  parts.join("\n\n") + "\nA * marks a path that depends on one person.\n"
}

// No name may be wider than its heading. The total is the widest amount.
fn fee_row(name: Str, days: Str, euros: Str, total: Str) -> Text {
  "{name.pad_end(11)}  {days.pad_start(4)}  {euros.pad_start(total.size)}"
}

// A session with one booth, where the whole team understands every spoken language.
pub fn direct_session(title: Str, spoken: Str, booth: Str, team: [Str]) -> Text {
  sources = spoken.words().list()
  path = if team.size == 1 { "direct*" } else { "direct" }
  seats = team.map(name => "\n{booth.pad_end(5)}  {name.pad_end(11)}  {sources.join(", ")}")
  paths = sources.map(source => "\n{source.pad_end(6)}  {path}")
  "== {title} ==\n\nBooth  Interpreter  Works from{seats.join("")}"
    + "\n\nSpoken  To {booth}{paths.join("")}"
}
