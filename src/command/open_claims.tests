// Claims that are undecided, awaiting recovery or fully recovered.
import server/scenarios { CommandResult }
import ../claims { Claim }
import ../main { run }
import ../samples { cover, incident }
import ./inputs { client_file, edited, example_client, example_insurers, first_insurers }

test "a claim that awaits recovery is listed, even if no level depends on it" with scenarios {
  expected = """
    Golf (entitlement since 2018-03-01), at renewal on 2027-03-01
    Claim C3 of 2026-10-02 is awaiting recovery.
    Insurer         Best              Worst
    Harbour Mutual  level 5, 65% off  level 5, 65% off
    Kestrel Direct  level 7, 70% off  level 7, 70% off
    Plain Cover     level 3, 50% off  level 3, 50% off

    """

  // Every insurer here takes a fire by its fault.
  fire = `"not_at_fault", "kind": "fire", "recovery_pending": true`
  blameless = edited(example_client, `"undecided"`, fire)
  expect run(example_insurers, blameless).stdout.starts_with(expected)

  // An undecided claim is open already.
  pending = edited(example_client, `"undecided"`, `"undecided", "recovery_pending": true`)
  not_pending = edited(example_client, `"undecided"`, `"undecided", "recovery_pending": false`)
  expect run(example_insurers, pending) == run(example_insurers, not_pending)
}

test "a blameless client is shown that her bonus depends on a recovery" with scenarios {
  claims: List<Claim> = [
    Claim {
      ..incident("C1", "Golf", "2026-06-10", :not_at_fault),
      cost: 5000,
      recoveries: [2000],
      recovery_pending: true,
    },
  ]
  stdout = """
    Golf (entitlement since 2022-03-01), at renewal on 2027-03-01
    Claim C1 of 2026-06-10 is awaiting recovery.
    Insurer         Best                Worst
    Harbour Mutual  level 5, 65% off    level 5, 65% off
    Kestrel Direct  level 5, 62.5% off  level 2, 35% off
    Plain Cover     level 3, 50% off    level 3, 50% off

    """
  client = client_file([cover("G1", "Golf", "2022-03-01", "2027-02-28")], claims)
  expect run(example_insurers, client) == CommandResult { stdout }
}

test "undecided and pending claims are both recovered at best" with scenarios {
  claims: List<Claim> = [
    Claim { ..incident("C2", "Golf", "2026-06-10", :at_fault), recovery_pending: true },
    incident("C1", "Golf", "2025-06-10", :undecided, :theft),
  ]
  stdout = """
    Golf (entitlement since 2022-03-01), at renewal on 2027-03-01
    Claim C1 of 2025-06-10 is open.
    Claim C2 of 2026-06-10 is awaiting recovery.
    Insurer         Best              Worst
    Harbour Mutual  level 5, 65% off  level 1, 30% off

      Harbour Mutual, at best
        2022-03-01 to 2023-03-01  0 -> 1  claim-free
        2023-03-01 to 2024-03-01  1 -> 2  claim-free
        2024-03-01 to 2025-03-01  2 -> 3  claim-free
        2025-03-01 to 2026-03-01  3 -> 4  claim-free
        2026-03-01 to 2027-03-01  4 -> 5  claim-free

      Harbour Mutual, at worst
        2022-03-01 to 2023-03-01  0 -> 1  claim-free
        2023-03-01 to 2024-03-01  1 -> 2  claim-free
        2024-03-01 to 2025-03-01  2 -> 3  claim-free
        2025-03-01 to 2026-03-01  3 -> 3  paused (C1 theft: pauses)
        2026-03-01 to 2027-03-01  3 -> 1  1 claim

    """
  client = client_file([cover("G1", "Golf", "2022-03-01", "2027-02-28")], claims)
  expect run(first_insurers(1), client, "--on 2027-01-07 --explain") == CommandResult { stdout }
}

test "a fully recovered claim isn't open or in the workings, under any term" with scenarios {
  claims: List<Claim> = [
    Claim {
      ..incident("C1", "Golf", "2025-06-10", :not_at_fault, :theft),
      cost: 900,
      recoveries: [400, 500],
      recovery_pending: true,
    },
    Claim {
      ..incident("C2", "Golf", "2026-06-10", :undecided, :glass),
      cost: 300,
      recoveries: [300],
    },
  ]
  stdout = """
    Golf (entitlement since 2022-03-01), at renewal on 2027-03-01
    Insurer         Standing
    Harbour Mutual  level 5, 65% off
    Kestrel Direct  level 5, 62.5% off

      Harbour Mutual
        2022-03-01 to 2023-03-01  0 -> 1  claim-free
        2023-03-01 to 2024-03-01  1 -> 2  claim-free
        2024-03-01 to 2025-03-01  2 -> 3  claim-free
        2025-03-01 to 2026-03-01  3 -> 4  claim-free
        2026-03-01 to 2027-03-01  4 -> 5  claim-free

      Kestrel Direct
        2022-03-01 to 2023-03-01  0 -> 1  claim-free
        2023-03-01 to 2024-03-01  1 -> 2  claim-free
        2024-03-01 to 2025-03-01  2 -> 3  claim-free
        2025-03-01 to 2026-03-01  3 -> 4  claim-free
        2026-03-01 to 2027-03-01  4 -> 5  claim-free

    """
  client = client_file([cover("G1", "Golf", "2022-03-01", "2027-02-28")], claims)
  expect run(first_insurers(2), client, "--on 2027-01-07 --explain") == CommandResult { stdout }
}
