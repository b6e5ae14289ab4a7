// These tests run the real main on a simulated machine.
import server/scenarios { CommandResult, run_command }

const hearing: Str = embed "../examples/hearing.json"
const hearing_plan: Str = embed "../examples/hearing.txt"

fn with_tool(scene: fn()) {
  scenarios.run(main, autostart: false, files: [("hearing.json", hearing)], scene)
}

test "a plan is printed from a file or from standard input" with scenarios {
  with_tool(() => {
    expect run_command("hearing.json") == CommandResult { stdout: hearing_plan }
    expect run_command("-", input: hearing) == CommandResult { stdout: hearing_plan }
  })
}

test "a higher price on relay buys a direct path" with scenarios {
  with_tool(() => {
    stdout = run_command("--relay-cost 300 hearing.json").stdout
    expect stdout.contains("en     Zofia        es, pl\n")
    expect stdout.contains("4 direct, 0 by relay, 0 uncovered")
  })
}

test "someone who works only by relay is shown with the booth that they follow" with scenarios {
  with_tool(() => {
    stdout = run_command(
      "-",
      input: hearing
        .replace(`["es", "en", "pl"]`, `["pl"]`)
        .replace("850", "8500")
        .replace(`["en"], "speaks": ["es"]`, `["pl"], "speaks": ["es"]`),
    ).stdout
    expect stdout.contains("en     Emily        the es booth\n")
    expect stdout.contains("pl      direct  via es\n")
  })
}

test "a plan with gaps is still printed, and exits with 1" with scenarios {
  with_tool(() => {
    result = run_command("-", input: hearing.replace(`"en", "people": 2`, `"en", "people": 4`))
    expect result.exit_code == 1
    expect result.stderr == "booths: the plan has gaps, which are on the lines that start with !\n"
    expect result.stdout.contains("en     EMPTY\n")
    expect result.stdout.contains("pl      direct*  UNCOVERED\n")
    expect result.stdout.contains("! The en booth is empty: it needs 4")
    expect result.stdout.contains("! pl to en is uncovered")
    expect result.stdout.contains("2 direct, 0 by relay, 2 uncovered")
  })
}

test "the largest fees add up exactly" with scenarios {
  with_tool(() => {
    largest = "92233720368547758.07"
    input = hearing.replace("700", largest).replace("600", largest).replace("620", largest)
    expect run_command("--relay-cost {largest} -", input: input).stdout
      .contains(" 184467440737096916.14\n")
  })
}

test "names can't send control characters to the terminal" with scenarios {
  with_tool(() => {
    input = hearing.replace("Witness", `\u001b[2J`).replace("Mateo", `\u001b[2J`)
    result = run_command("-", input: input)
    expect result.exit_code == 0 and not result.stdout.has(0x1b)
  })
}

test "bad input prints no plan, and exits with 2" with scenarios {
  with_tool(() => {
    expect run_command("x")
      == CommandResult { exit_code: 2, stderr: "booths: \"x\": no such file or folder\n" }
    expect run_command("-", input: hearing.replace("Emily", "Tom"))
      == CommandResult { exit_code: 2, stderr: "booths: two interpreters are named Tom\n" }
    expect run_command("--relay-cost -1 hearing.json").exit_code == 2
  })
}
