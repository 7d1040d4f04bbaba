// These tests run the real main on a simulated machine. Those here try its options, and command/
// has a file for each other subject.
import server/scenarios { CommandResult, run_command, write_file }
import ./command/inputs { example_client, example_insurers }

// Runs the command on a machine that has just these two files, called "insurers" and "client".
pub fn run(
  terms: [u8],
  client: [u8],
  options: Str = "--on 2027-01-07",
  paths: Str = "insurers client",
) -> CommandResult {
  var ended = CommandResult {}
  scenarios.run(main, autostart: false, () => {
    write_file("insurers", terms)
    write_file("client", client)
    ended = run_command("{paths} {options}")
  })

  ended
}

test "each car is shown with each insurer, at best and at worst if a claim is open" with scenarios {
  expected = """
    Golf (entitlement since 2018-03-01), at renewal on 2027-03-01
    Claim C3 of 2026-10-02 is open.
    Insurer         Best              Worst
    Harbour Mutual  level 5, 65% off  level 5, 65% off
    Kestrel Direct  level 7, 70% off  level 4, 55% off
    Plain Cover     level 3, 50% off  level 0, 0% off

    Mini (entitlement since 2021-06-01), at renewal on 2027-09-01
    Claim C4 of 2026-11-20 is awaiting recovery.
    Insurer         Best              Worst
    Harbour Mutual  level 2, 40% off  level 1, 30% off
    Kestrel Direct  level 4, 55% off  level 1, 25% off
    Plain Cover     level 2, 35% off  level 2, 35% off

    """
  expect run(example_insurers, example_client) == CommandResult { stdout: expected }
}

test "a missing file or a wrong option exits with 2" with scenarios {
  expect run(example_insurers, example_client, paths: "insurers nobody")
    == CommandResult { exit_code: 2, stderr: "ncd: \"nobody\": no such file or folder\n" }
  expect run(example_insurers, example_client, "--on 2027-02-30").exit_code == 2
}

test "--help prints the usage, and exits with 0" with scenarios {
  stdout = """
    usage: ncd [options] INSURERS CLIENT
    Shows a client's no-claims discount at renewal under each insurer's ladder.
      INSURERS   each insurer's terms, as JSON
      CLIENT     the client's vehicles, policies and claims, as JSON
      --on DATE  use this date in place of today's
      --explain  also show how each policy year changed the level
      -h, --help

    """
  (paths, option) = each(("", "--help"), ("", "-h"), ("insurers client", "--help"))
  expect run(example_insurers, example_client, option, paths) == CommandResult { stdout }
}
