// The years and the gaps that --explain lists.
import server/scenarios { CommandResult }
import ../claims { Claim }
import ../ladder { Rung }
import ../main { run }
import ../policies { Policy }
import ../samples { cover, incident }
import ./inputs {
  InsurerEntry, client_file, edited, example_client, example_insurers, insurers_file, kestrel,
}

test "--explain shows each year, and both outlooks where they differ" with scenarios {
  held = """
      Harbour Mutual, at worst
        2018-03-01 to 2019-03-01  0 -> 1  claim-free
        2019-03-01 to 2020-03-01  1 -> 2  claim-free
        2020-03-01 to 2021-03-01  2 -> 3  claim-free
        2021-03-01 to 2022-03-01  3 -> 4  claim-free
        2022-03-01 to 2023-03-01  4 -> 5  claim-free
        2023-03-01 to 2024-03-01  5 -> 5  claim-free
        2024-03-01 to 2025-03-01  5 -> 5  1 claim, 1 forgiven
        2025-03-01 to 2026-03-01  5 -> 5  claim-free
        2026-03-01 to 2027-03-01  5 -> 5  1 claim, 1 forgiven
    """
  lapsed = """
      Plain Cover
        2021-06-01 to 2022-06-01  0 -> 1  claim-free
        2022-06-01 to 2023-06-01  1 -> 2  claim-free
        the gap in cover is too long, so the level returns to 0

    """
  output = run(example_insurers, example_client, "--on 2027-01-07 --explain").stdout
  expect output.contains(held)
  expect output.contains("    2026-03-01 to 2027-03-01  7 -> 4  1 claim (C3 accident: counts)\n")
  expect output.contains(lapsed + "    2025-09-01 to 2026-09-01  0 -> 1  claim-free\n")
  expect run(example_insurers, example_client, "--on 2025-01-01 --explain").stdout.ends_with(lapsed)

  cancelled = edited(example_client, "2027-08-31", "2027-01-31")
  output_if_cancelled = run(example_insurers, cancelled, "--on 2027-01-07 --explain").stdout
  expect output_if_cancelled.ends_with("2026-09-01 to 2027-02-01  1 -> 1  less than a year\n")
}

test "four years from a leap day earn four levels, as one policy or as four" with scenarios {
  stdout = """
    Golf (entitlement since 2020-02-29), at renewal on 2024-02-29
    Insurer         Standing
    Kestrel Direct  level 4, 55% off

      Kestrel Direct
        2020-02-29 to 2021-03-01  0 -> 1  claim-free
        2021-03-01 to 2022-03-01  1 -> 2  claim-free
        2022-03-01 to 2023-03-01  2 -> 3  claim-free
        2023-03-01 to 2024-02-29  3 -> 4  claim-free

    """
  as_one: List<Policy> = [cover("P1", "Golf", "2020-02-29", "2024-02-28")]
  as_four: List<Policy> = [
    cover("P1", "Golf", "2020-02-29", "2021-02-28"),
    cover("P2", "Golf", "2021-03-01", "2022-02-28"),
    cover("P3", "Golf", "2022-03-01", "2023-02-28"),
    cover("P4", "Golf", "2023-03-01", "2024-02-28"),
  ]
  policies = each(as_one, as_four)
  expect run(insurers_file([kestrel]), client_file(policies), "--on 2024-02-01 --explain")
    == CommandResult { stdout }
}

test "365 days that include a leap day earn a level, and 364 days don't" with scenarios {
  stdout = """
    Golf (entitlement since 2023-06-01), at renewal on 2025-05-30
    Insurer         Standing
    Kestrel Direct  level 1, 25% off

      Kestrel Direct
        2023-06-01 to 2024-05-31  0 -> 1  claim-free
        2024-05-31 to 2025-05-30  1 -> 1  less than a year

    """
  policies: List<Policy> = [
    cover("P1", "Golf", "2023-06-01", "2024-05-30"),
    cover("P2", "Golf", "2024-05-31", "2025-05-29"),
  ]
  expect run(insurers_file([kestrel]), client_file(policies), "--on 2025-05-01 --explain")
    == CommandResult { stdout }
}

test "a gap of the insurer's limit loses the level, and a day less doesn't" with scenarios {
  stdout = """
    Golf (entitlement since 2020-01-01), at renewal on 2027-01-01
    Insurer         Standing
    Kestrel Direct  level 1, 25% off

      Kestrel Direct
        2020-01-01 to 2021-01-01  0 -> 1  claim-free
        2021-01-01 to 2022-01-01  1 -> 2  claim-free
        2022-01-01 to 2023-01-01  2 -> 3  claim-free
        the gap in cover is too long, so the level returns to 0
        2026-01-01 to 2027-01-01  0 -> 1  claim-free

    Mini (entitlement since 2021-01-01), at renewal on 2026-12-31
    Insurer         Standing
    Kestrel Direct  level 3, 45% off

      Kestrel Direct
        2021-01-01 to 2022-01-01  0 -> 1  claim-free
        2022-01-01 to 2023-01-01  1 -> 2  claim-free
        2025-12-31 to 2026-12-31  2 -> 3  claim-free

    """
  client = client_file([
    cover("G1", "Golf", "2020-01-01", "2022-12-31"),
    cover("G2", "Golf", "2026-01-01", "2026-12-31"),
    cover("M1", "Mini", "2021-01-01", "2022-12-31"),
    cover("M2", "Mini", "2025-12-31", "2026-12-30"),
  ])
  expect run(insurers_file([kestrel]), client, "--on 2026-06-01 --explain")
    == CommandResult { stdout }
}

test "the last step back in a row stands for any more claims" with scenarios {
  stdout = """
    Golf (entitlement since 2023-03-01), at renewal on 2027-03-01
    Insurer  Standing
    Tern     level 1, 20% off

      Tern
        2023-03-01 to 2024-03-01  0 -> 1  claim-free
        2024-03-01 to 2025-03-01  1 -> 2  claim-free
        2025-03-01 to 2026-03-01  2 -> 3  claim-free
        2026-03-01 to 2027-03-01  3 -> 1  3 claims

    """
  tern = InsurerEntry {
    name: "Tern",
    lapse_months: 24,
    ladder: [
      Rung { discount: 0, step_back: [0] },
      Rung { discount: 20, step_back: [0] },
      Rung { discount: 30, step_back: [1, 0] },
      Rung { discount: 40, step_back: [2, 1] },
    ],
  }

  claims: List<Claim> = [
    incident("C1", "Golf", "2026-03-01", :at_fault),
    incident("C2", "Golf", "2026-07-01", :at_fault),
    incident("C3", "Golf", "2027-02-28", :at_fault),
  ]
  client = client_file([cover("G1", "Golf", "2023-03-01", "2027-02-28")], claims)
  expect run(insurers_file([tern]), client, "--on 2027-01-07 --explain") == CommandResult { stdout }
}
