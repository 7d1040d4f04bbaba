// These tests run the real main on a simulated machine.
import server/scenarios { CommandResult, run_command, write_file }
import ./claims { Claim, Name }
import ./policies { Policy }
import ./samples { crash, day }

const example_insurers: [u8] = embed "../examples/insurers.json"
const example_client: [u8] = embed "../examples/client.json"

fn with_examples(scene: fn()) {
  scenarios.run(main, autostart: false, () => {
    write_file("insurers", example_insurers)
    write_file("client", example_client)
    scene()
  })
}

// Runs the command after one slip has been made in one of the files.
fn run_with_slip(file: Str, right: Str, wrong: Str) -> CommandResult {
  source = if file == "client" { example_client } else { example_insurers }
  write_file(file, source.replace(right, wrong))
  run_command("insurers client --on 2027-01-07")
}

test "each car is shown with each insurer, at best and at worst if a claim is open" with scenarios {
  expected = """
    Golf (entitlement since 2018-03-01), at renewal on 2027-03-01
    Claim C3 of 2026-10-02 is open.
    Insurer         Best              Worst
    Harbour Mutual  level 5, 65% off  level 5, 65% off
    Kestrel Direct  level 7, 70% off  level 4, 55% off
    Plain Cover     level 3, 50% off  level 0, 0% off

    Mini (entitlement since 2021-06-01), at renewal on 2027-09-01
    Claim C4 of 2026-11-20 is awaiting recovery.
    Insurer         Best              Worst
    Harbour Mutual  level 2, 40% off  level 1, 30% off
    Kestrel Direct  level 4, 55% off  level 1, 25% off
    Plain Cover     level 2, 35% off  level 2, 35% off

    """
  with_examples(() => {
    expect run_command("insurers client --on 2027-01-07") == CommandResult { stdout: expected }
  })
}

test "a car without cover is shown as of the date" with scenarios {
  expected = """
    Mini (entitlement since 2021-06-01), without cover from 2023-06-01, if insured again on 2025-01-01
    Insurer         Standing
    Harbour Mutual  level 2, 40% off
    Kestrel Direct  level 2, 35% off
    Plain Cover     level 0, 0% off (lapsed)

    """
  with_examples(() => {
    expect run_command("insurers client --on 2025-01-01").stdout.ends_with(expected)
    expect run_command("insurers client --on 2010-01-01").stdout
      == "No policy had begun by 2010-01-01.\n"
  })
}

test "a mistake in a file exits with 1, and says where it is" with scenarios {
  (file, right, wrong, message) = each(
    (
      "insurers",
      "[4, 2, 0]",
      "[4, 5]",
      "Kestrel Direct: level 7 steps back less far for more claims",
    ),
    ("insurers", "62.5", "625", `line 29: "[1].ladder[5].discount": must be 0 to 100`),
    ("client", "2023-05-31", "2020-05-31", `line 7: "policies[2]": ends before it begins`),
    (
      "client",
      "2022-02-28",
      "2022-03-01",
      "policy P2 takes its bonus from Fiesta, which has none that's out of use by then",
    ),
  )
  with_examples(() => {
    expect run_with_slip(file, right, wrong)
      == CommandResult { exit_code: 1, stderr: "ncd: {file}: {message}\n" }
  })
}

test "a name can't control the terminal" with scenarios {
  (file, name) = each(("client", "Golf"), ("client", "C3"), ("insurers", "Plain"))
  with_examples(() => {
    run = run_with_slip(file, name, `\u001b[2J`)
    expect run.exit_code == 0 and not run.stdout.bytes.has(27)
  })
}

test "a missing file or a wrong option exits with 2" with scenarios {
  with_examples(() => {
    expect run_command("insurers nobody --on 2027-01-07")
      == CommandResult { exit_code: 2, stderr: "ncd: \"nobody\": no such file or folder\n" }
    expect run_command("insurers client --on 2027-02-30").exit_code == 2
  })
}

test "--explain shows each year, and both outlooks where they differ" with scenarios {
  held = """
      Harbour Mutual, at worst
        2018-03-01 to 2019-03-01  0 -> 1  claim-free
        2019-03-01 to 2020-03-01  1 -> 2  claim-free
        2020-03-01 to 2021-03-01  2 -> 3  claim-free
        2021-03-01 to 2022-03-01  3 -> 4  claim-free
        2022-03-01 to 2023-03-01  4 -> 5  claim-free
        2023-03-01 to 2024-03-01  5 -> 5  claim-free
        2024-03-01 to 2025-03-01  5 -> 5  1 claim, 1 forgiven
        2025-03-01 to 2026-03-01  5 -> 5  claim-free
        2026-03-01 to 2027-03-01  5 -> 5  1 claim, 1 forgiven
    """
  lapsed = """
      Plain Cover
        2021-06-01 to 2022-06-01  0 -> 1  claim-free
        2022-06-01 to 2023-06-01  1 -> 2  claim-free
        the gap in cover is too long, so the level returns to 0

    """
  with_examples(() => {
    output = run_command("insurers client --on 2027-01-07 --explain").stdout
    expect output.contains(held)
    expect output.contains("    2026-03-01 to 2027-03-01  7 -> 4  1 claim (C3 accident: counts)\n")
    expect output.contains(lapsed + "    2025-09-01 to 2026-09-01  0 -> 1  claim-free\n")
    expect run_command("insurers client --on 2025-01-01 --explain").stdout.ends_with(lapsed)

    write_file("client", example_client.replace("2027-08-31", "2027-01-31"))
    output_if_cancelled = run_command("insurers client --on 2027-01-07 --explain").stdout
    expect output_if_cancelled.ends_with("2026-09-01 to 2027-02-01  1 -> 1  less than a year\n")
  })
}

// The Golf earns seven years of its own, and is then insured with the Mini's one.
const swapped = `
  {"vehicles": ["Golf", "Mini"], "policies": [
    {"id": "P1", "vehicle": "Golf", "first_day": "2018-01-01", "last_day": "2024-12-31"},
    {"id": "P2", "vehicle": "Mini", "first_day": "2024-01-01", "last_day": "2024-12-31"},
    {"id": "P3", "vehicle": "Golf", "first_day": "2025-01-01", "last_day": "2025-06-30",
     "bonus_from": "Mini"}]}
  `

test "an entitlement that a transfer set aside isn't shown as its car's" with scenarios {
  (date, timing) = each(
    ("2025-03-01", "at renewal on 2025-07-01"),
    ("2025-09-01", "without cover from 2025-07-01, if insured again on 2025-09-01"),
  )
  expected = """
    Spare entitlement since 2018-01-01, unused from 2025-01-01, as of {date}
    It was last used on Golf (policy P1), which has taken another since.
    Insurer         Standing
    Harbour Mutual  level 5, 65% off
    Kestrel Direct  level 7, 70% off
    Plain Cover     level 3, 50% off

    Golf (entitlement since 2024-01-01), {timing}
    Insurer         Standing
    Harbour Mutual  level 1, 30% off
    Kestrel Direct  level 1, 25% off
    Plain Cover     level 1, 20% off

    """
  with_examples(() => {
    write_file("client", swapped)
    expect run_command("insurers client --on {date}") == CommandResult { stdout: expected }
  })
}

test "a name in a spare's heading can't control the terminal" with scenarios {
  name = each("Golf", "P1")
  with_examples(() => {
    write_file("client", swapped.replace(name, `\u001b[2J`))
    output = run_command("insurers client --on 2027-01-07").stdout
    expect output.starts_with("Spare") and not output.bytes.has(27)
  })
}

const kestrel = `
  [{"name": "Kestrel Direct", "lapse_months": 36,
    "protection": {"min_level": 3, "claims": 1, "window_months": 36},
    "ladder": [
      {"discount": 0, "step_back": [0]}, {"discount": 25, "step_back": [0]},
      {"discount": 35, "step_back": [0]}, {"discount": 45, "step_back": [1, 0]},
      {"discount": 55, "step_back": [2, 0]}, {"discount": 62.5, "step_back": [3, 1, 0]},
      {"discount": 67.5, "step_back": [3, 1, 0]}, {"discount": 70, "step_back": [4, 2, 0]}]}]
  `

fn expect_with_kestrel(
  take policies: List<Policy>,
  expected: CommandResult,
  options: Str = "--on 2027-01-07",
) {
  history = History { vehicles: ["Golf", "Ka", "Mini", "Polo"], policies }
  scenarios.run(main, autostart: false, () => {
    write_file("insurers", kestrel)
    write_file("client", json.encode(history))
    expect run_command("insurers client {options}") == expected
  })
}

fn cover(id: Str, vehicle: Str, first_day: Str, last_day: Str) -> Policy {
  Policy { ..samples.policy(vehicle, first_day, last_day), id }
}

fn in_2026(id: Str, vehicle: Str, take bonus_from_policy: Name? = none) -> Policy {
  Policy { ..cover(id, vehicle, "2026-03-01", "2027-02-28"), bonus_from_policy }
}

fn golf_and_mini() -> List<Policy> {
  [cover("G1", "Golf", "2018-03-01", "2025-02-28"), cover("M1", "Mini", "2024-03-01", "2025-02-28")]
}

// The Golf's seven years move to the Mini, whose own year becomes a spare.
fn golf_sold() -> List<Policy> {
  moved = Policy { ..cover("M2", "Mini", "2025-03-01", "2026-02-28"), bonus_from: "Golf" }
  golf_and_mini() + [moved]
}

test "a new car can take the spare on the day that the other car renews" with scenarios {
  stdout = """
    Mini (entitlement since 2018-03-01), at renewal on 2027-03-01
    Insurer         Standing
    Kestrel Direct  level 7, 70% off

    Polo (entitlement since 2024-03-01), at renewal on 2027-03-01
    Insurer         Standing
    Kestrel Direct  level 2, 35% off

    """
  policies = golf_sold() + [in_2026("M3", "Mini"), in_2026("P1", "Polo", "M1")]
  expect_with_kestrel(policies, CommandResult { stdout })
}

test "a car can go back to its own spare" with scenarios {
  stdout = """
    Golf (entitlement since 2018-03-01), at renewal on 2027-03-01
    Insurer         Standing
    Kestrel Direct  level 7, 70% off

    Spare entitlement since 2024-03-01, unused from 2026-03-01, as of 2027-01-07
    It was last used on Golf (policy G2), which has taken another since.
    Insurer         Standing
    Kestrel Direct  level 2, 35% off

    """
  moved = Policy { ..cover("G2", "Golf", "2025-03-01", "2026-02-28"), bonus_from: "Mini" }
  policies = golf_and_mini() + [moved, in_2026("G3", "Golf", "G1")]
  expect_with_kestrel(policies, CommandResult { stdout })
}

test "a policy that names its bonus goes before one that names the car" with scenarios {
  stdout = """
    Polo (entitlement since 2018-03-01), at renewal on 2027-03-01
    Insurer         Standing
    Kestrel Direct  level 7, 70% off

    Ka (entitlement since 2024-03-01), at renewal on 2027-03-01
    Insurer         Standing
    Kestrel Direct  level 2, 35% off

    """
  ka = Policy { ..in_2026("A1", "Ka"), bonus_from: "Mini" }
  expect_with_kestrel(golf_sold() + [ka, in_2026("P1", "Polo", "M2")], CommandResult { stdout })
}

test "a named bonus that can't be taken exits with 1, and says why" with scenarios {
  polo = in_2026("P1", "Polo", "M2")
  takes = "takes its bonus from policy"
  (refused, reason) = each(
    (in_2026("P1", "Polo", "M9"), "{takes} M9, which doesn't exist"),
    (
      Policy { ..polo, first_day: day("2026-02-28"), last_day: day("2027-02-27") },
      "{takes} M2, which hasn't ended before P1 begins",
    ),
    (in_2026("P1", "Polo", "G1"), "{takes} G1, whose entitlement policy M2 has already continued"),
    (in_2026("P1", "Polo", "M1"), "{takes} M1, whose entitlement policy K1 has already continued"),
    (Policy { ..polo, bonus_from: "Mini" }, "can't have both bonus_from and bonus_from_policy"),
  )
  expect_with_kestrel(golf_sold() + [in_2026("K1", "Ka", "M1"), refused], CommandResult {
    exit_code: 1,
    stderr: "ncd: client: policy P1 {reason}\n",
  })
}

test "four years from a leap day earn four levels, as one policy or as four" with scenarios {
  stdout = """
    Golf (entitlement since 2020-02-29), at renewal on 2024-02-29
    Insurer         Standing
    Kestrel Direct  level 4, 55% off

      Kestrel Direct
        2020-02-29 to 2021-03-01  0 -> 1  claim-free
        2021-03-01 to 2022-03-01  1 -> 2  claim-free
        2022-03-01 to 2023-03-01  2 -> 3  claim-free
        2023-03-01 to 2024-02-29  3 -> 4  claim-free

    """
  as_one: List<Policy> = [cover("P1", "Golf", "2020-02-29", "2024-02-28")]
  as_four: List<Policy> = [
    cover("P1", "Golf", "2020-02-29", "2021-02-28"),
    cover("P2", "Golf", "2021-03-01", "2022-02-28"),
    cover("P3", "Golf", "2022-03-01", "2023-02-28"),
    cover("P4", "Golf", "2023-03-01", "2024-02-28"),
  ]
  expect_with_kestrel(each(as_one, as_four), CommandResult { stdout }, "--on 2024-02-01 --explain")
}

test "365 days that include a leap day earn a level, and 364 days don't" with scenarios {
  stdout = """
    Golf (entitlement since 2023-06-01), at renewal on 2025-05-30
    Insurer         Standing
    Kestrel Direct  level 1, 25% off

      Kestrel Direct
        2023-06-01 to 2024-05-31  0 -> 1  claim-free
        2024-05-31 to 2025-05-30  1 -> 1  less than a year

    """
  policies: List<Policy> = [
    cover("P1", "Golf", "2023-06-01", "2024-05-30"),
    cover("P2", "Golf", "2024-05-31", "2025-05-29"),
  ]
  expect_with_kestrel(policies, CommandResult { stdout }, "--on 2025-05-01 --explain")
}

test "a misspelled field or a syntax error gives its line once" with scenarios {
  misspelled = `line 6: "policies[1]": protectd isn't allowed here. Did you mean protected?`
  (file, right, wrong, message) = each(
    ("client", "protected", "protectd", misspelled),
    ("client", `protected":`, "protectd\":\n", misspelled),
    ("client", "true", "tru", "line 6: must be JSON, but has a syntax error at column 43"),
    ("insurers", "62.5", "62.5.", "line 29: must be JSON, but has a syntax error at column 20"),
  )
  with_examples(() => {
    expect run_with_slip(file, right, wrong)
      == CommandResult { exit_code: 1, stderr: "ncd: {file}: {message}\n" }
  })
}

fn expect_one_line(error: json.Error, source: [u8]) {
  // A field may be called "line 1".
  message = with_line(error, source).replace(`"line 1" isn't allowed here`, "")
  expect message.starts_with("line ") and message.count("line ") == 1
}

test "wherever a slip is made in either file, its message begins with a line and gives no other" {
  slip = each("x", "9", "-", ",", "/", "]", "}", "\n", `"`, `\`, `"line 1": 0,`, `"id": "line 1",`)
  for at in 0..example_client.size {
    source = concat([example_client[..at], slip, example_client[at..]])
    _ = json.decode_strict<History>(source) catch error { expect_one_line(error, source) }
  }

  for at in 0..example_insurers.size {
    source = concat([example_insurers[..at], slip, example_insurers[at..]])
    _ = insurers.parse(source) catch e {
      if e is json.Error(error) { expect_one_line(error, source) }
    }
  }
}

test "--help prints the usage, and exits with 0" with scenarios {
  stdout = """
    usage: ncd [options] INSURERS CLIENT
    Shows a client's no-claims discount at renewal under each insurer's ladder.
      INSURERS   each insurer's terms, as JSON
      CLIENT     the client's vehicles, policies and claims, as JSON
      --on DATE  use this date in place of today's
      --explain  also show how each policy year changed the level
      -h, --help

    """
  arguments = each("--help", "-h", "insurers client --help")
  with_examples(() => { expect run_command(arguments) == CommandResult { stdout } })
}

test "a claim that awaits recovery is listed, even if no level depends on it" with scenarios {
  expected = """
    Golf (entitlement since 2018-03-01), at renewal on 2027-03-01
    Claim C3 of 2026-10-02 is awaiting recovery.
    Insurer         Best              Worst
    Harbour Mutual  level 5, 65% off  level 5, 65% off
    Kestrel Direct  level 7, 70% off  level 7, 70% off
    Plain Cover     level 3, 50% off  level 3, 50% off

    """
  with_examples(() => {
    // Every insurer here takes a fire by its fault.
    blameless = run_with_slip(
      "client",
      `"undecided"`,
      `"not_at_fault", "kind": "fire", "recovery_pending": true`,
    )
    expect blameless.stdout.starts_with(expected)

    // An undecided claim is open already.
    expect run_with_slip("client", `"undecided"`, `"undecided", "recovery_pending": true`)
      == run_with_slip("client", `"undecided"`, `"undecided", "recovery_pending": false`)
  })
}

test "a claim of an unknown kind exits with 1, and gives the line and the field" with scenarios {
  kinds = "accident, glass, theft, fire, vandalism, weather or uninsured_driver"
  stderr = "ncd: client: line 14: \"claims[2].kind\": must be {kinds}\n"
  with_examples(() => {
    expect run_with_slip("client", `"C3",`, `"C3", "kind": "windscreen",`)
      == CommandResult { exit_code: 1, stderr }
  })
}

test "an unknown or repeated kind in claim_terms, or an unknown term, does too" with scenarios {
  (terms, message) = each(
    (`"thfet": "counts"`, `"[0].claim_terms.thfet": thfet isn't allowed here. Did you mean theft?`),
    (`"windscreen": "counts"`, `"[0].claim_terms.windscreen": windscreen isn't allowed here`),
    (`"line 1": "counts"`, `"[0].claim_terms": "line 1" isn't allowed here`),
    (`"theft": "holds"`, `"[0].claim_terms.theft": must be by_fault, counts, pauses or ignored`),
    (`"fire": "counts", "fire": "pauses"`, `"[0].claim_terms.fire": appears twice`),
    (`"fire": "by_fault", "fire": "by_fault"`, `"[0].claim_terms.fire": appears twice`),
  )
  with_examples(() => {
    write_file(
      "insurers",
      kestrel.replace(`"ladder"`, "\"claim_terms\": \{\n{terms}},\n\"ladder\""),
    )
    expect run_command("insurers client --on 2027-01-07")
      == CommandResult { exit_code: 1, stderr: "ncd: insurers: line 4: {message}\n" }
  })
}

test "an unknown kind can't control the terminal" with scenarios {
  with_examples(() => {
    write_file("insurers", kestrel.replace(`"ladder"`, `"claim_terms": {"\u001b[2J": 0}, "ladder"`))
    run = run_command("insurers client --on 2027-01-07")
    expect run.exit_code == 1 and not run.stderr.bytes.has(27)
  })
}

// Uses the first few insurers of the example, and a client who only has a Golf.
fn expect_for_golf(
  insurer_count: Int,
  policies: List<Policy>,
  claims: Str,
  stdout: Str,
  options: Str = "--explain",
) {
  terms = json.decode<List<json.RawJson>>(example_insurers)[..insurer_count].map(entry => entry)
  client = json.encode(History { vehicles: ["Golf"], policies })
  on_golf = claims.replace(`{`, `{"vehicle": "Golf", `)
  scenarios.run(main, autostart: false, () => {
    write_file("insurers", json.encode(terms))
    write_file("client", client.replace(`"claims":[]`, "\"claims\": [{on_golf}]"))
    expect run_command("insurers client --on 2027-01-07 {options}") == CommandResult { stdout }
  })
}

test "one theft holds the level, steps back or is overlooked, as each insurer says" with scenarios {
  claims = `
    {"id": "C1", "date": "2026-06-10", "fault": "not_at_fault", "kind": "theft", "cost": 5000}
    `
  stdout = """
    Golf (entitlement since 2022-03-01), at renewal on 2027-03-01
    Insurer         Standing
    Harbour Mutual  level 4, 60% off
    Kestrel Direct  level 2, 35% off
    Plain Cover     level 3, 50% off

      Harbour Mutual
        2022-03-01 to 2023-03-01  0 -> 1  claim-free
        2023-03-01 to 2024-03-01  1 -> 2  claim-free
        2024-03-01 to 2025-03-01  2 -> 3  claim-free
        2025-03-01 to 2026-03-01  3 -> 4  claim-free
        2026-03-01 to 2027-03-01  4 -> 4  paused (C1 theft: pauses)

      Kestrel Direct
        2022-03-01 to 2023-03-01  0 -> 1  claim-free
        2023-03-01 to 2024-03-01  1 -> 2  claim-free
        2024-03-01 to 2025-03-01  2 -> 3  claim-free
        2025-03-01 to 2026-03-01  3 -> 4  claim-free
        2026-03-01 to 2027-03-01  4 -> 2  1 claim (C1 theft: counts)

      Plain Cover
        2022-03-01 to 2023-03-01  0 -> 1  claim-free
        2023-03-01 to 2024-03-01  1 -> 2  claim-free
        2024-03-01 to 2025-03-01  2 -> 3  claim-free
        2025-03-01 to 2026-03-01  3 -> 3  claim-free
        2026-03-01 to 2027-03-01  3 -> 3  claim-free

    """
  expect_for_golf(3, [cover("G1", "Golf", "2022-03-01", "2027-02-28")], claims, stdout)
}

test "only the claims that count with an insurer use its protection" with scenarios {
  claims = `
    {"id": "C1", "date": "2023-05-01", "fault": "at_fault", "kind": "glass"},
    {"id": "C2", "date": "2024-05-01", "fault": "not_at_fault", "kind": "theft"},
    {"id": "C3", "date": "2025-05-01", "fault": "at_fault"},
    {"id": "C9", "date": "2026-05-01", "fault": "not_at_fault", "kind": "vandalism"},
    {"id": "C10", "date": "2026-05-01", "fault": "not_at_fault", "kind": "glass"},
    {"id": "C11", "date": "2026-08-01", "fault": "at_fault", "kind": "fire"}
    `
  stdout = """
    Golf (entitlement since 2019-03-01), at renewal on 2027-03-01
    Insurer         Standing
    Harbour Mutual  level 5, 65% off
    Kestrel Direct  level 0, 0% off

      Harbour Mutual
        2019-03-01 to 2020-03-01  0 -> 1  claim-free
        2020-03-01 to 2021-03-01  1 -> 2  claim-free
        2021-03-01 to 2022-03-01  2 -> 3  claim-free
        2022-03-01 to 2023-03-01  3 -> 4  claim-free
        2023-03-01 to 2024-03-01  4 -> 5  claim-free (C1 glass: ignored)
        2024-03-01 to 2025-03-01  5 -> 5  paused (C2 theft: pauses)
        2025-03-01 to 2026-03-01  5 -> 5  1 claim, 1 forgiven
        2026-03-01 to 2027-03-01  5 -> 5  1 claim, 1 forgiven (C10 glass: ignored, C9 vandalism: pauses)

      Kestrel Direct
        2019-03-01 to 2020-03-01  0 -> 1  claim-free
        2020-03-01 to 2021-03-01  1 -> 2  claim-free
        2021-03-01 to 2022-03-01  2 -> 3  claim-free
        2022-03-01 to 2023-03-01  3 -> 4  claim-free
        2023-03-01 to 2024-03-01  4 -> 4  paused (C1 glass: pauses)
        2024-03-01 to 2025-03-01  4 -> 4  1 claim, 1 forgiven (C2 theft: counts)
        2025-03-01 to 2026-03-01  4 -> 2  1 claim (C3 accident: counts)
        2026-03-01 to 2027-03-01  2 -> 0  1 claim (C10 glass: pauses)

    """
  policies: List<Policy> = [
    Policy { ..cover("G1", "Golf", "2019-03-01", "2027-02-28"), protected: true },
  ]
  expect_for_golf(2, policies, claims, stdout)
}

test "a blameless client is shown that her bonus depends on a recovery" with scenarios {
  claims = `
    {"id": "C1", "date": "2026-06-10", "fault": "not_at_fault",
     "cost": 5000, "recoveries": [2000], "recovery_pending": true}
    `
  stdout = """
    Golf (entitlement since 2022-03-01), at renewal on 2027-03-01
    Claim C1 of 2026-06-10 is awaiting recovery.
    Insurer         Best                Worst
    Harbour Mutual  level 5, 65% off    level 5, 65% off
    Kestrel Direct  level 5, 62.5% off  level 2, 35% off
    Plain Cover     level 3, 50% off    level 3, 50% off

    """
  expect_for_golf(3, [cover("G1", "Golf", "2022-03-01", "2027-02-28")], claims, stdout, options: "")
}

test "a fully recovered claim isn't open or in the workings, under any term" with scenarios {
  claims = `
    {"id": "C1", "date": "2025-06-10", "fault": "not_at_fault", "kind": "theft",
     "cost": 900, "recoveries": [400, 500], "recovery_pending": true},
    {"id": "C2", "date": "2026-06-10", "fault": "undecided", "kind": "glass",
     "cost": 300, "recoveries": [300]}
    `
  stdout = """
    Golf (entitlement since 2022-03-01), at renewal on 2027-03-01
    Insurer         Standing
    Harbour Mutual  level 5, 65% off
    Kestrel Direct  level 5, 62.5% off

      Harbour Mutual
        2022-03-01 to 2023-03-01  0 -> 1  claim-free
        2023-03-01 to 2024-03-01  1 -> 2  claim-free
        2024-03-01 to 2025-03-01  2 -> 3  claim-free
        2025-03-01 to 2026-03-01  3 -> 4  claim-free
        2026-03-01 to 2027-03-01  4 -> 5  claim-free

      Kestrel Direct
        2022-03-01 to 2023-03-01  0 -> 1  claim-free
        2023-03-01 to 2024-03-01  1 -> 2  claim-free
        2024-03-01 to 2025-03-01  2 -> 3  claim-free
        2025-03-01 to 2026-03-01  3 -> 4  claim-free
        2026-03-01 to 2027-03-01  4 -> 5  claim-free

    """
  expect_for_golf(2, [cover("G1", "Golf", "2022-03-01", "2027-02-28")], claims, stdout)
}

test "undecided and pending claims are both recovered at best" with scenarios {
  claims = `
    {"id": "C2", "date": "2026-06-10", "fault": "at_fault", "recovery_pending": true},
    {"id": "C1", "date": "2025-06-10", "fault": "undecided", "kind": "theft"}
    `
  stdout = """
    Golf (entitlement since 2022-03-01), at renewal on 2027-03-01
    Claim C1 of 2025-06-10 is open.
    Claim C2 of 2026-06-10 is awaiting recovery.
    Insurer         Best              Worst
    Harbour Mutual  level 5, 65% off  level 1, 30% off

      Harbour Mutual, at best
        2022-03-01 to 2023-03-01  0 -> 1  claim-free
        2023-03-01 to 2024-03-01  1 -> 2  claim-free
        2024-03-01 to 2025-03-01  2 -> 3  claim-free
        2025-03-01 to 2026-03-01  3 -> 4  claim-free
        2026-03-01 to 2027-03-01  4 -> 5  claim-free

      Harbour Mutual, at worst
        2022-03-01 to 2023-03-01  0 -> 1  claim-free
        2023-03-01 to 2024-03-01  1 -> 2  claim-free
        2024-03-01 to 2025-03-01  2 -> 3  claim-free
        2025-03-01 to 2026-03-01  3 -> 3  paused (C1 theft: pauses)
        2026-03-01 to 2027-03-01  3 -> 1  1 claim

    """
  expect_for_golf(1, [cover("G1", "Golf", "2022-03-01", "2027-02-28")], claims, stdout)
}

test "a short year is paused too, and an ignored claim leaves its year's reason as it was"
    with scenarios {
  claims = `
    {"id": "C1", "date": "2025-08-31", "fault": "not_at_fault", "kind": "vandalism"},
    {"id": "C2", "date": "2025-09-01", "fault": "at_fault", "kind": "glass"},
    {"id": "C3", "date": "2026-06-10", "fault": "not_at_fault", "kind": "uninsured_driver",
     "cost": 4000},
    {"id": "C4", "date": "2026-07-01", "fault": "not_at_fault", "kind": "weather", "cost": 800}
    `
  stdout = """
    Golf (entitlement since 2024-03-01), at renewal on 2027-03-01
    Insurer         Standing
    Harbour Mutual  level 2, 40% off

      Harbour Mutual
        2024-03-01 to 2025-03-01  0 -> 1  claim-free
        2025-03-01 to 2025-09-01  1 -> 1  paused (C1 vandalism: pauses)
        2025-09-01 to 2026-03-01  1 -> 1  less than a year (C2 glass: ignored)
        2026-03-01 to 2027-03-01  1 -> 2  claim-free (C3 uninsured_driver: ignored)

    """
  policies: List<Policy> = [
    cover("G1", "Golf", "2024-03-01", "2025-08-31"),
    cover("G2", "Golf", "2025-09-01", "2026-02-28"),
    cover("G3", "Golf", "2026-03-01", "2027-02-28"),
  ]
  expect_for_golf(1, policies, claims, stdout)
}

// Kestrel's entry under another name, with this value for keeps_earning.
fn like_kestrel(name: Str, keeps_earning: Str) -> Text {
  kestrel.replace("Kestrel Direct", name).replace("36}", "36, \"keeps_earning\": {keeps_earning}}")
}

const osprey = like_kestrel("Osprey", "true")
const heron = like_kestrel("Heron", "true")
const wren = like_kestrel("Wren", "false")

fn protected_from(first_day: Str, vehicle: Str = "Golf") -> Policy {
  Policy { ..samples.policy(vehicle, first_day, "2027-02-28"), protected: true }
}

// Each of the entries is a JSON list of one insurer.
fn expect_with_insurers(entries: List<Text>, history: History, options: Str, stdout: Str) {
  terms = entries.flat_map(entry => json.decode<List<json.RawJson>>(entry))
  scenarios.run(main, autostart: false, () => {
    write_file("insurers", json.encode(terms))
    write_file("client", json.encode(history))
    expect run_command("insurers client {options}") == CommandResult { stdout }
  })
}

test "a forgiven year earns a level only where keeps_earning is true" with scenarios {
  stdout = """
    Golf (entitlement since 2021-03-01), at renewal on 2026-03-01
    Insurer         Standing
    Kestrel Direct  level 4, 55% off
    Osprey          level 5, 62.5% off
    Wren            level 4, 55% off

      Kestrel Direct
        2021-03-01 to 2022-03-01  0 -> 1  claim-free
        2022-03-01 to 2023-03-01  1 -> 2  claim-free
        2023-03-01 to 2024-03-01  2 -> 3  claim-free
        2024-03-01 to 2025-03-01  3 -> 4  claim-free
        2025-03-01 to 2026-03-01  4 -> 4  1 claim, 1 forgiven

      Osprey
        2021-03-01 to 2022-03-01  0 -> 1  claim-free
        2022-03-01 to 2023-03-01  1 -> 2  claim-free
        2023-03-01 to 2024-03-01  2 -> 3  claim-free
        2024-03-01 to 2025-03-01  3 -> 4  claim-free
        2025-03-01 to 2026-03-01  4 -> 5  1 claim, 1 forgiven

      Wren
        2021-03-01 to 2022-03-01  0 -> 1  claim-free
        2022-03-01 to 2023-03-01  1 -> 2  claim-free
        2023-03-01 to 2024-03-01  2 -> 3  claim-free
        2024-03-01 to 2025-03-01  3 -> 4  claim-free
        2025-03-01 to 2026-03-01  4 -> 4  1 claim, 1 forgiven

    """
  policy = Policy { ..protected_from("2021-03-01"), last_day: day("2026-02-28") }
  history = samples.client([policy], [crash("Golf", "2025-06-10")])
  expect_with_insurers([kestrel, osprey, wren], history, "--on 2026-01-07 --explain", stdout)
}

test "keeps_earning reaches the top of the ladder, and stops there" with scenarios {
  stdout = """
    Golf (entitlement since 2019-03-01), at renewal on 2027-03-01
    Insurer         Standing
    Kestrel Direct  level 7, 70% off
    Osprey          level 7, 70% off

    Mini (entitlement since 2020-03-01), at renewal on 2027-03-01
    Insurer         Standing
    Kestrel Direct  level 6, 67.5% off
    Osprey          level 7, 70% off

    """
  history = samples.client(
    [protected_from("2019-03-01"), protected_from("2020-03-01", "Mini")],
    [crash("Golf", "2026-06-10"), crash("Mini", "2026-07-01")],
  )
  expect_with_insurers([kestrel, osprey], history, "--on 2027-01-07", stdout)
}

test "two forgiven claims earn one level, and one of two still steps back" with scenarios {
  stdout = """
    Golf (entitlement since 2022-03-01), at renewal on 2027-03-01
    Insurer  Standing
    Osprey   level 2, 35% off
    Heron    level 5, 62.5% off

      Osprey
        2022-03-01 to 2023-03-01  0 -> 1  claim-free
        2023-03-01 to 2024-03-01  1 -> 2  claim-free
        2024-03-01 to 2025-03-01  2 -> 3  claim-free
        2025-03-01 to 2026-03-01  3 -> 4  claim-free
        2026-03-01 to 2027-03-01  4 -> 2  2 claims, 1 forgiven

      Heron
        2022-03-01 to 2023-03-01  0 -> 1  claim-free
        2023-03-01 to 2024-03-01  1 -> 2  claim-free
        2024-03-01 to 2025-03-01  2 -> 3  claim-free
        2025-03-01 to 2026-03-01  3 -> 4  claim-free
        2026-03-01 to 2027-03-01  4 -> 5  2 claims, 2 forgiven

    """
  history = samples.client(
    [protected_from("2022-03-01")],
    [crash("Golf", "2026-04-02"), crash("Golf", "2026-11-20")],
  )
  forgives_two = heron.replace(`"claims": 1`, `"claims": 2`)
  expect_with_insurers([osprey, forgives_two], history, "--on 2027-01-07 --explain", stdout)
}

test "a forgiven claim uses up protection though its year earned a level" with scenarios {
  stdout = """
    Golf (entitlement since 2022-03-01), at renewal on 2027-03-01
    Insurer  Standing
    Osprey   level 2, 35% off
    Heron    level 5, 62.5% off

      Osprey
        2022-03-01 to 2023-03-01  0 -> 1  claim-free
        2023-03-01 to 2024-03-01  1 -> 2  claim-free
        2024-03-01 to 2025-03-01  2 -> 3  claim-free
        2025-03-01 to 2026-03-01  3 -> 4  1 claim, 1 forgiven
        2026-03-01 to 2027-03-01  4 -> 2  1 claim

      Heron
        2022-03-01 to 2023-03-01  0 -> 1  claim-free
        2023-03-01 to 2024-03-01  1 -> 2  claim-free
        2024-03-01 to 2025-03-01  2 -> 3  claim-free
        2025-03-01 to 2026-03-01  3 -> 4  1 claim, 1 forgiven
        2026-03-01 to 2027-03-01  4 -> 5  1 claim, 1 forgiven

    """
  history = samples.client(
    [protected_from("2022-03-01")],
    [crash("Golf", "2025-06-10"), crash("Golf", "2026-06-10")],
  )
  forgives_yearly = heron.replace(`"window_months": 36`, `"window_months": 12`)
  expect_with_insurers([osprey, forgives_yearly], history, "--on 2027-01-07 --explain", stdout)
}

test "keeps_earning does nothing without protection, or below min_level" with scenarios {
  stdout = """
    Mini (entitlement since 2022-03-01), at renewal on 2027-03-01
    Insurer  Standing
    Osprey   level 2, 35% off

      Osprey
        2022-03-01 to 2023-03-01  0 -> 1  claim-free
        2023-03-01 to 2024-03-01  1 -> 2  claim-free
        2024-03-01 to 2025-03-01  2 -> 3  claim-free
        2025-03-01 to 2026-03-01  3 -> 4  claim-free
        2026-03-01 to 2027-03-01  4 -> 2  1 claim

    Golf (entitlement since 2024-03-01), at renewal on 2027-03-01
    Insurer  Standing
    Osprey   level 0, 0% off

      Osprey
        2024-03-01 to 2025-03-01  0 -> 1  claim-free
        2025-03-01 to 2026-03-01  1 -> 2  claim-free
        2026-03-01 to 2027-03-01  2 -> 0  1 claim

    """
  history = samples.client(
    [samples.policy("Mini", "2022-03-01", "2027-02-28"), protected_from("2024-03-01")],
    [crash("Golf", "2026-06-10"), crash("Mini", "2026-07-01")],
  )
  expect_with_insurers([osprey], history, "--on 2027-01-07 --explain", stdout)
}

test "an open claim that's forgiven earns at worst too, and is still listed" with scenarios {
  stdout = """
    Golf (entitlement since 2023-03-01), at renewal on 2027-03-01
    Claim C1 of 2026-10-02 is open.
    Insurer         Best              Worst
    Kestrel Direct  level 4, 55% off  level 3, 45% off
    Osprey          level 4, 55% off  level 4, 55% off

      Kestrel Direct, at best
        2023-03-01 to 2024-03-01  0 -> 1  claim-free
        2024-03-01 to 2025-03-01  1 -> 2  claim-free
        2025-03-01 to 2026-03-01  2 -> 3  claim-free
        2026-03-01 to 2027-03-01  3 -> 4  claim-free

      Kestrel Direct, at worst
        2023-03-01 to 2024-03-01  0 -> 1  claim-free
        2024-03-01 to 2025-03-01  1 -> 2  claim-free
        2025-03-01 to 2026-03-01  2 -> 3  claim-free
        2026-03-01 to 2027-03-01  3 -> 3  1 claim, 1 forgiven

      Osprey, at best
        2023-03-01 to 2024-03-01  0 -> 1  claim-free
        2024-03-01 to 2025-03-01  1 -> 2  claim-free
        2025-03-01 to 2026-03-01  2 -> 3  claim-free
        2026-03-01 to 2027-03-01  3 -> 4  claim-free

      Osprey, at worst
        2023-03-01 to 2024-03-01  0 -> 1  claim-free
        2024-03-01 to 2025-03-01  1 -> 2  claim-free
        2025-03-01 to 2026-03-01  2 -> 3  claim-free
        2026-03-01 to 2027-03-01  3 -> 4  1 claim, 1 forgiven

    """
  open = Claim { ..crash("Golf", "2026-10-02", :undecided), id: "C1" }
  history = samples.client([protected_from("2023-03-01")], [open])
  expect_with_insurers([kestrel, osprey], history, "--on 2027-01-07 --explain", stdout)
}

test "a forgiven theft earns a level, and later years build on it" with scenarios {
  stdout = """
    Golf (entitlement since 2021-03-01), at renewal on 2027-03-01
    Insurer  Standing
    Osprey   level 6, 67.5% off
    Wren     level 5, 62.5% off

      Osprey
        2021-03-01 to 2022-03-01  0 -> 1  claim-free
        2022-03-01 to 2023-03-01  1 -> 2  claim-free
        2023-03-01 to 2024-03-01  2 -> 3  claim-free
        2024-03-01 to 2025-03-01  3 -> 4  1 claim, 1 forgiven (C1 theft: counts)
        2025-03-01 to 2026-03-01  4 -> 5  claim-free
        2026-03-01 to 2027-03-01  5 -> 6  claim-free

      Wren
        2021-03-01 to 2022-03-01  0 -> 1  claim-free
        2022-03-01 to 2023-03-01  1 -> 2  claim-free
        2023-03-01 to 2024-03-01  2 -> 3  claim-free
        2024-03-01 to 2025-03-01  3 -> 3  1 claim, 1 forgiven (C1 theft: counts)
        2025-03-01 to 2026-03-01  3 -> 4  claim-free
        2026-03-01 to 2027-03-01  4 -> 5  claim-free

    """
  stolen = Claim { ..crash("Golf", "2024-08-15", :not_at_fault), id: "C1", kind: :theft }
  history = samples.client([protected_from("2021-03-01")], [stolen])
  terms = `"claim_terms": {"theft": "counts"}, "ladder"`
  entries = [osprey, wren].map(entry => entry.replace(`"ladder"`, terms))
  expect_with_insurers(entries, history, "--on 2027-01-07 --explain", stdout)
}

test "any other value for keeps_earning exits with 1, and gives the line and the field"
    with scenarios {
  value = each(`"yes"`, `"true"`, "1", "0", "null", "[]", `{}`)
  reason = if value == "null" { "is null" } else { "must be true or false" }
  stderr = "ncd: insurers: line 2: \"[0].protection.keeps_earning\": {reason}\n"
  with_examples(() => {
    write_file("insurers", like_kestrel("Osprey", value))
    expect run_command("insurers client --on 2027-01-07") == CommandResult { exit_code: 1, stderr }
  })
}

// A Golf with five years of cover, and a claim on line 3 that has these fields too.
fn golf_with_claim(fields: Str) -> Text {
  client = `
    {"vehicles": ["Golf"], "policies": [
     {"id": "G1", "vehicle": "Golf", "first_day": "2021-03-01", "last_day": "2026-02-28"}],
     "claims": [{"id": "C1", "vehicle": "Golf", "date": "2025-06-10", FIELDS}]}
    `
  client.replace("FIELDS", fields)
}

test "recoveries above the cost exit with 1, even by a penny or after the date" with scenarios {
  fields = each(
    `"fault": "at_fault", "cost": 2000, "recoveries": [50000]`,
    `"fault": "not_at_fault", "cost": 2000, "recoveries": [1500, 500, 0.01]`,
  )
  date = each("2026-01-07", "2020-01-01")
  stderr = "ncd: client: line 3: \"claims[0]\": has recoveries of more than its cost\n"
  with_examples(() => {
    write_file("insurers", kestrel)
    write_file("client", golf_with_claim(fields))
    expect run_command("insurers client --on {date}") == CommandResult { exit_code: 1, stderr }
  })
}

test "a car is without cover from when its own cover ended, and lapses from its entitlement's date"
    with scenarios {
  stdout = """
    Polo (entitlement since 2015-01-01), at renewal on 2027-01-01
    Insurer         Standing
    Kestrel Direct  level 7, 70% off

    Mini (entitlement since 2021-01-01), without cover from 2026-01-07, if insured again on 2026-01-07
    This entitlement has been unused from 2022-01-01 (policy M1).
    Insurer         Standing
    Kestrel Direct  level 0, 0% off (lapsed)

    """
  moved = Policy { ..cover("M2", "Mini", "2022-01-01", "2026-12-31"), bonus_from: "Golf" }
  policies: List<Policy> = [
    cover("G1", "Golf", "2015-01-01", "2021-12-31"),
    cover("M1", "Mini", "2021-01-01", "2021-12-31"),
    samples.changed_to("Polo", "2026-01-07", moved),
  ]
  expect_with_kestrel(policies, CommandResult { stdout }, "--on 2026-01-07")
}

test "a car without cover is told that its bonus is promised to another" with scenarios {
  stdout = """
    Golf (entitlement since 2020-01-01), without cover from 2026-01-01, if insured again on 2026-01-07
    Policy P1 takes this entitlement for Polo on 2026-02-01.
    Insurer         Standing
    Kestrel Direct  level 6, 67.5% off

    """
  policies: List<Policy> = [
    cover("G1", "Golf", "2020-01-01", "2025-12-31"),
    Policy { ..cover("P1", "Polo", "2026-02-01", "2027-01-31"), bonus_from: "Golf" },
  ]
  expect_with_kestrel(policies, CommandResult { stdout }, "--on 2026-01-07")
}

test "an insured car is told too, and so is a spare that goes back to its own car" with scenarios {
  stdout = """
    Mini (entitlement since 2021-03-01), at renewal on 2026-03-01
    Policy P1 takes this entitlement for Polo on 2026-03-01.
    Insurer         Standing
    Kestrel Direct  level 5, 62.5% off

    Spare entitlement since 2023-03-01, unused from 2025-03-01, as of 2026-01-07
    It was last used on Mini (policy M1), which has taken another since.
    Policy M3 takes this entitlement for Mini on 2026-03-01.
    Insurer         Standing
    Kestrel Direct  level 2, 35% off

    """
  policies: List<Policy> = [
    cover("G1", "Golf", "2021-03-01", "2025-02-28"),
    cover("M1", "Mini", "2023-03-01", "2025-02-28"),
    Policy { ..cover("M2", "Mini", "2025-03-01", "2026-02-28"), bonus_from: "Golf" },
    in_2026("M3", "Mini", "M1"),
    in_2026("P1", "Polo", "M2"),
  ]
  expect_with_kestrel(policies, CommandResult { stdout }, "--on 2026-01-07")
}

test "a promised bonus is given last before the open claims, and a renewal isn't" with scenarios {
  stdout = """
    Polo (entitlement since 2019-01-01), at renewal on 2026-03-01
    Insurer         Standing
    Kestrel Direct  level 7, 70% off

    Mini (entitlement since 2021-01-01), without cover from 2025-01-01, if insured again on 2026-01-07
    This entitlement has been unused from 2024-01-01 (policy M1).
    Policy K1 takes this entitlement for Ka on 2026-02-01.
    Claim C1 of 2023-06-10 is open.
    Insurer         Best              Worst
    Kestrel Direct  level 3, 45% off  level 0, 0% off

    """
  history = History {
    vehicles: ["Golf", "Ka", "Mini", "Polo"],
    policies: [
      cover("G1", "Golf", "2019-01-01", "2023-12-31"),
      cover("M1", "Mini", "2021-01-01", "2023-12-31"),
      Policy { ..cover("M2", "Mini", "2024-01-01", "2024-12-31"), bonus_from: "Golf" },
      Policy { ..cover("P1", "Polo", "2025-03-01", "2026-02-28"), bonus_from: "Mini" },
      in_2026("P2", "Polo"),
      Policy { ..cover("K1", "Ka", "2026-02-01", "2027-01-31"), bonus_from_policy: "M1" },
      cover("M3", "Mini", "2026-06-01", "2027-05-31"),
    ],
    claims: [Claim { ..crash("Mini", "2023-06-10", :undecided), id: "C1" }],
  }

  expect_with_insurers([kestrel], history, "--on 2026-01-07", stdout)
}

test "an unknown field is named, even if it's like no known one" with scenarios {
  (file, source, message) = each(
    (
      "insurers",
      kestrel.replace(`"ladder"`, `"keeps_earning": true, "ladder"`),
      `line 3: "[0]": keeps_earning isn't allowed here`,
    ),
    (
      "client",
      golf_with_claim(`"fault": "at_fault", "excess": 250`),
      `line 3: "claims[0]": excess isn't allowed here`,
    ),
  )
  with_examples(() => {
    write_file(file, source)
    expect run_command("insurers client --on 2026-01-07")
      == CommandResult { exit_code: 1, stderr: "ncd: {file}: {message}\n" }
  })
}

// Adds the field to each object of the file in turn.
fn expect_named(file: [u8], name: Str, read: fn([u8]) fails json.Error | insurers.Problem) {
  for at, byte in file {
    if byte != '{' { continue }

    source = concat([file[..at + 1], json.quote(name), " :\n \"value\",", file[at + 1..]])
    var message = ""
    read(source) catch json.Error(error) { message = with_line(error, source) }
    expect message.starts_with("line {file[..at].count(each => each == '\n') + 1}: ")
    expect [name, json.quote(name)].any(shown => {
      (before, some(after)) = message.cut_text(": {shown} isn't allowed here") else return false
      (before + after).count("line ") == 1
    })
  }
}

test "any unknown field, anywhere in either file, is named and has its line given once" (
  ending: Text,
) {
  name = "x{ending}"  // No known field begins with an x.
  changes = `"vehicle_changes": [{"date": "2023-01-01", "vehicle": "Fiesta"}], "protected"`
  client = example_client.replace(`"protected"`, changes)
  expect_named(client, name, source => { _ = json.decode_strict<History>(source) })
  expect_named(example_insurers, name, source => { _ = insurers.parse(source) })
}

test "an odd name is given whole and in quotes, and can't control the terminal" with scenarios {
  long = "long ".repeat(40)
  (written, shown) = each(
    ("", `"" isn't allowed here`),
    ("line 3: at line 3, ", `"line 3: at line 3, " isn't allowed here`),
    (`co\u00fbt total`, `"coût total" isn't allowed here`),
    (`\"a\\\"b\\`, `"\"a\\\"b\\" isn't allowed here`),
    (`\u001b[2J\n\u007f\u009b\u202e`, `"\u001b[2J\n\x7f\xc2\x9b\xe2\x80\xae" isn't allowed here`),
    (`recoveries\t`, `"recoveries\t" isn't allowed here. Did you mean recoveries?`),
    (`recoverie\u001b`, `"recoverie\u001b" isn't allowed here. Did you mean recoveries?`),
    (`x\"ecoveries`, `"x\"ecoveries" isn't allowed here. Did you mean recoveries?`),
    (long, "\"{long}\" isn't allowed here"),
  )
  with_examples(() => {
    write_file("client", golf_with_claim("\"{written}\": 0"))
    expect run_command("insurers client --on 2026-01-07")
      == CommandResult { exit_code: 1, stderr: "ncd: client: line 3: \"claims[0]\": {shown}\n" }
  })
}
