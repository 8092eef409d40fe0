// How the command takes its input and options. command.tests says where its other tests are.
import time
import server/scenarios { CommandResult, run_command }
import ./command { hana, hana_statement, with_tool }

test "a statement is printed for a file or for standard input" with scenarios {
  with_tool(() => {
    expect run_command("hana.json --on 2027-01-09") == CommandResult { stdout: hana_statement }
    expect run_command("--on 2027-01-09", input: hana) == CommandResult { stdout: hana_statement }
  })
}

test "the date is today's in the local time zone" with scenarios {
  with_tool(() => {
    // At any moment, these two zones are on different dates.
    (rule, offset) = each(("EAST-13", 13h), ("WEST11", -11h))
    expect run_command("TZ={rule} hana.json").stdout
      .starts_with("As of {time.date(Clock.now() + offset)}\n")
  })
}

test "a missing file, a wrong option or an unknown time zone exits with 2" with scenarios {
  with_tool(() => {
    expect run_command("x --on 2027-01-09")
      == CommandResult { exit_code: 2, stderr: "promise: \"x\": no such file or folder\n" }
    expect run_command("hana.json --on 2027-02-30").exit_code == 2
    expect run_command("TZ=No/Where hana.json").exit_code == 2
  })
}
