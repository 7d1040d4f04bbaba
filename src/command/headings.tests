// The lines that the command prints above each table.
import server/scenarios { CommandResult }
import ../main { run }
import ../policies { Policy }
import ../samples { changed_to, cover, in_2026, incident }
import ./inputs { client_file, edited, example_client, example_insurers, insurers_file, kestrel }

test "nothing is listed on the day before the first policy" with scenarios {
  client = client_file([in_2026("G1", "Golf")])
  expect run(insurers_file([kestrel]), client, "--on 2026-02-28")
    == CommandResult { stdout: "No policy had begun by 2026-02-28.\n" }
}

test "a car without cover is shown as of the date" with scenarios {
  expected = """
    Mini (entitlement since 2021-06-01), without cover from 2023-06-01, if insured again on 2025-01-01
    Insurer         Standing
    Harbour Mutual  level 2, 40% off
    Kestrel Direct  level 2, 35% off
    Plain Cover     level 0, 0% off (lapsed)

    """
  expect run(example_insurers, example_client, "--on 2025-01-01").stdout.ends_with(expected)
  expect run(example_insurers, example_client, "--on 2010-01-01").stdout
    == "No policy had begun by 2010-01-01.\n"
}

test "a car is without cover from when its own cover ended, and lapses from its entitlement's date"
    with scenarios {
  stdout = """
    Polo (entitlement since 2015-01-01), at renewal on 2027-01-01
    Insurer         Standing
    Kestrel Direct  level 7, 70% off

    Mini (entitlement since 2021-01-01), without cover from 2026-01-07, if insured again on 2026-01-07
    This entitlement has been unused from 2022-01-01 (policy M1).
    Insurer         Standing
    Kestrel Direct  level 0, 0% off (lapsed)

    """
  moved = Policy { ..cover("M2", "Mini", "2022-01-01", "2026-12-31"), bonus_from: "Golf" }
  policies: List<Policy> = [
    cover("G1", "Golf", "2015-01-01", "2021-12-31"),
    cover("M1", "Mini", "2021-01-01", "2021-12-31"),
    changed_to("Polo", "2026-01-07", moved),
  ]
  expect run(insurers_file([kestrel]), client_file(policies), "--on 2026-01-07")
    == CommandResult { stdout }
}

// The Golf earns seven years of its own, and is then insured with the Mini's one.
fn swapped() -> List<Policy> {
  [
    cover("P1", "Golf", "2018-01-01", "2024-12-31"),
    cover("P2", "Mini", "2024-01-01", "2024-12-31"),
    Policy { ..cover("P3", "Golf", "2025-01-01", "2025-06-30"), bonus_from: "Mini" },
  ]
}

test "an entitlement that a transfer set aside isn't shown as its car's" with scenarios {
  (date, timing) = each(
    ("2025-03-01", "at renewal on 2025-07-01"),
    ("2025-09-01", "without cover from 2025-07-01, if insured again on 2025-09-01"),
  )
  expected = """
    Spare entitlement since 2018-01-01, unused from 2025-01-01, as of {date}
    It was last used on Golf (policy P1), which has taken another since.
    Insurer         Standing
    Harbour Mutual  level 5, 65% off
    Kestrel Direct  level 7, 70% off
    Plain Cover     level 3, 50% off

    Golf (entitlement since 2024-01-01), {timing}
    Insurer         Standing
    Harbour Mutual  level 1, 30% off
    Kestrel Direct  level 1, 25% off
    Plain Cover     level 1, 20% off

    """
  expect run(example_insurers, client_file(swapped()), "--on {date}")
    == CommandResult { stdout: expected }
}

test "a car without cover is told that its bonus is promised to another" with scenarios {
  stdout = """
    Golf (entitlement since 2020-01-01), without cover from 2026-01-01, if insured again on 2026-01-07
    Policy P1 takes this entitlement for Polo on 2026-02-01.
    Insurer         Standing
    Kestrel Direct  level 6, 67.5% off

    """
  policies: List<Policy> = [
    cover("G1", "Golf", "2020-01-01", "2025-12-31"),
    Policy { ..cover("P1", "Polo", "2026-02-01", "2027-01-31"), bonus_from: "Golf" },
  ]
  expect run(insurers_file([kestrel]), client_file(policies), "--on 2026-01-07")
    == CommandResult { stdout }
}

test "an insured car is told too, and so is a spare that goes back to its own car" with scenarios {
  stdout = """
    Mini (entitlement since 2021-03-01), at renewal on 2026-03-01
    Policy P1 takes this entitlement for Polo on 2026-03-01.
    Insurer         Standing
    Kestrel Direct  level 5, 62.5% off

    Spare entitlement since 2023-03-01, unused from 2025-03-01, as of 2026-01-07
    It was last used on Mini (policy M1), which has taken another since.
    Policy M3 takes this entitlement for Mini on 2026-03-01.
    Insurer         Standing
    Kestrel Direct  level 2, 35% off

    """
  policies: List<Policy> = [
    cover("G1", "Golf", "2021-03-01", "2025-02-28"),
    cover("M1", "Mini", "2023-03-01", "2025-02-28"),
    Policy { ..cover("M2", "Mini", "2025-03-01", "2026-02-28"), bonus_from: "Golf" },
    in_2026("M3", "Mini", "M1"),
    in_2026("P1", "Polo", "M2"),
  ]
  expect run(insurers_file([kestrel]), client_file(policies), "--on 2026-01-07")
    == CommandResult { stdout }
}

test "a promised bonus is given last before the open claims, and a renewal isn't" with scenarios {
  stdout = """
    Polo (entitlement since 2019-01-01), at renewal on 2026-03-01
    Insurer         Standing
    Kestrel Direct  level 7, 70% off

    Mini (entitlement since 2021-01-01), without cover from 2025-01-01, if insured again on 2026-01-07
    This entitlement has been unused from 2024-01-01 (policy M1).
    Policy K1 takes this entitlement for Ka on 2026-02-01.
    Claim C1 of 2023-06-10 is open.
    Insurer         Best              Worst
    Kestrel Direct  level 3, 45% off  level 0, 0% off

    """
  policies: List<Policy> = [
    cover("G1", "Golf", "2019-01-01", "2023-12-31"),
    cover("M1", "Mini", "2021-01-01", "2023-12-31"),
    Policy { ..cover("M2", "Mini", "2024-01-01", "2024-12-31"), bonus_from: "Golf" },
    Policy { ..cover("P1", "Polo", "2025-03-01", "2026-02-28"), bonus_from: "Mini" },
    in_2026("P2", "Polo"),
    Policy { ..cover("K1", "Ka", "2026-02-01", "2027-01-31"), bonus_from_policy: "M1" },
    cover("M3", "Mini", "2026-06-01", "2027-05-31"),
  ]
  client = client_file(policies, [incident("C1", "Mini", "2023-06-10", :undecided)])
  expect run(insurers_file([kestrel]), client, "--on 2026-01-07") == CommandResult { stdout }
}

test "a name can't control the terminal" with scenarios {
  ended = each(
    run(example_insurers, edited(example_client, "Golf", `\u001b[2J`)),
    run(example_insurers, edited(example_client, "C3", `\u001b[2J`)),
    run(edited(example_insurers, "Plain", `\u001b[2J`), example_client),
  )
  expect ended.exit_code == 0 and not ended.stdout.bytes.has(27)
}

test "a name in a spare's heading can't control the terminal" with scenarios {
  name = each("Golf", "P1")
  output = run(example_insurers, edited(client_file(swapped()), name, `\u001b[2J`)).stdout
  expect output.starts_with("Spare") and not output.bytes.has(27)
}
