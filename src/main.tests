// These tests run the real main on a simulated machine. Those here try its options, and command/
// has a file for each other subject.
import server/scenarios { CommandResult, run_command, write_file }
import ./command/inputs { example_client, example_insurers }

// Runs the command on a machine that has just these two files, called "insurers" and "client".
pub fn run(
  terms: [u8],
  client: [u8],
  options: Str = "--on 2027-01-07",
  paths: Str = "insurers client",
) -> CommandResult {
  var ended = CommandResult {}
  scenarios.run(main, autostart: false, () => {
    write_file("insurers", terms)
    write_file("client", client)
    ended = run_command("{paths} {options}")
  })

  ended
}

test "each car is shown with each insurer, at best and at worst if a claim is open" with scenarios {
  expected = """
    Golf (entitlement since 2018-03-01), at renewal on 2027-03-01
    Claim C3 of 2026-10-02 is open.
    Insurer         Best              Worst
    Harbour Mutual  level 5, 65% off  level 5, 65% off
    Kestrel Direct  level 7, 70% off  level 4, 55% off
    Plain Cover     level 3, 50% off  level 0, 0% off

    Mini (entitlement since 2021-06-01), at renewal on 2027-09-01
    Claim C4 of 2026-11-20 is awaiting recovery.
    Insurer         Best              Worst
    Harbour Mutual  level 2, 40% off  level 1, 30% off
    Kestrel Direct  level 4, 55% off  level 1, 25% off
    Plain Cover     level 2, 35% off  level 2, 35% off

    """
  expect run(example_insurers, example_client) == CommandResult { stdout: expected }
}

test "a missing file or a wrong option exits with 2" with scenarios {
  expect run(example_insurers, example_client, paths: "insurers nobody")
    == CommandResult { exit_code: 2, stderr: "ncd: \"nobody\": no such file or folder\n" }
  expect run(example_insurers, example_client, "--on 2027-02-30").exit_code == 2
}

test "--help prints the usage, and exits with 0" with scenarios {
  stdout = """
    usage: ncd [options] INSURERS CLIENT
    Shows a client's no-claims discount at renewal under each insurer's ladder.
      INSURERS   each insurer's terms, as JSON
      CLIENT     the client's vehicles, policies and claims, as JSON
      --on DATE  use this date in place of today's
      --explain  also show how each policy year changed the level
      -h, --help

    """
  (paths, option) = each(("", "--help"), ("", "-h"), ("insurers client", "--help"))
  expect run(example_insurers, example_client, option, paths) == CommandResult { stdout }
}

fn expect_one_line(error: json.Error, source: [u8]) {
  // A field may be called "line 1".
  message = with_line(error, source).replace(`"line 1" isn't allowed here`, "")
  expect message.starts_with("line ") and message.count("line ") == 1
}

test "wherever a slip is made in either file, its message begins with a line and gives no other" {
  slip = each("x", "9", "-", ",", "/", "]", "}", "\n", `"`, `\`, `"line 1": 0,`, `"id": "line 1",`)
  for at in 0..example_client.size {
    source = concat([example_client[..at], slip, example_client[at..]])
    _ = json.decode_strict<History>(source) catch error { expect_one_line(error, source) }
  }

  for at in 0..example_insurers.size {
    source = concat([example_insurers[..at], slip, example_insurers[at..]])
    _ = insurers.parse(source) catch e {
      if e is json.Error(error) { expect_one_line(error, source) }
    }
  }
}

// Adds the field to each object of the file in turn.
fn expect_named(file: [u8], name: Str, read: fn([u8]) fails json.Error | insurers.Problem) {
  for at, byte in file {
    if byte != '{' { continue }

    source = concat([file[..at + 1], json.quote(name), " :\n \"value\",", file[at + 1..]])
    var message = ""
    read(source) catch json.Error(error) { message = with_line(error, source) }
    expect message.starts_with("line {file[..at].count(each => each == '\n') + 1}: ")
    expect [name, json.quote(name)].any(shown => {
      (before, some(after)) = message.cut_text(": {shown} isn't allowed here") else return false
      (before + after).count("line ") == 1
    })
  }
}

test "any unknown field, anywhere in either file, is named and has its line given once" (
  ending: Text,
) {
  name = "x{ending}"  // No known field begins with an x.
  changes = `"vehicle_changes": [{"date": "2023-01-01", "vehicle": "Fiesta"}], "protected"`
  client = example_client.replace(`"protected"`, changes)
  expect_named(client, name, source => { _ = json.decode_strict<History>(source) })
  expect_named(example_insurers, name, source => { _ = insurers.parse(source) })
}
