// What each kind of claim does under each insurer's terms.
import server/scenarios { CommandResult }
import ../claims { Claim }
import ../main { run }
import ../policies { Policy }
import ../samples { cover, incident }
import ./inputs { client_file, example_insurers, first_insurers }

test "one theft holds the level, steps back or is overlooked, as each insurer says" with scenarios {
  claims: List<Claim> = [
    Claim { ..incident("C1", "Golf", "2026-06-10", :not_at_fault, :theft), cost: 5000 },
  ]
  stdout = """
    Golf (entitlement since 2022-03-01), at renewal on 2027-03-01
    Insurer         Standing
    Harbour Mutual  level 4, 60% off
    Kestrel Direct  level 2, 35% off
    Plain Cover     level 3, 50% off

      Harbour Mutual
        2022-03-01 to 2023-03-01  0 -> 1  claim-free
        2023-03-01 to 2024-03-01  1 -> 2  claim-free
        2024-03-01 to 2025-03-01  2 -> 3  claim-free
        2025-03-01 to 2026-03-01  3 -> 4  claim-free
        2026-03-01 to 2027-03-01  4 -> 4  paused (C1 theft: pauses)

      Kestrel Direct
        2022-03-01 to 2023-03-01  0 -> 1  claim-free
        2023-03-01 to 2024-03-01  1 -> 2  claim-free
        2024-03-01 to 2025-03-01  2 -> 3  claim-free
        2025-03-01 to 2026-03-01  3 -> 4  claim-free
        2026-03-01 to 2027-03-01  4 -> 2  1 claim (C1 theft: counts)

      Plain Cover
        2022-03-01 to 2023-03-01  0 -> 1  claim-free
        2023-03-01 to 2024-03-01  1 -> 2  claim-free
        2024-03-01 to 2025-03-01  2 -> 3  claim-free
        2025-03-01 to 2026-03-01  3 -> 3  claim-free
        2026-03-01 to 2027-03-01  3 -> 3  claim-free

    """
  client = client_file([cover("G1", "Golf", "2022-03-01", "2027-02-28")], claims)
  expect run(example_insurers, client, "--on 2027-01-07 --explain") == CommandResult { stdout }
}

test "only the claims that count with an insurer use its protection" with scenarios {
  claims: List<Claim> = [
    incident("C1", "Golf", "2023-05-01", :at_fault, :glass),
    incident("C2", "Golf", "2024-05-01", :not_at_fault, :theft),
    incident("C3", "Golf", "2025-05-01", :at_fault),
    incident("C9", "Golf", "2026-05-01", :not_at_fault, :vandalism),
    incident("C10", "Golf", "2026-05-01", :not_at_fault, :glass),
    incident("C11", "Golf", "2026-08-01", :at_fault, :fire),
  ]
  stdout = """
    Golf (entitlement since 2019-03-01), at renewal on 2027-03-01
    Insurer         Standing
    Harbour Mutual  level 5, 65% off
    Kestrel Direct  level 0, 0% off

      Harbour Mutual
        2019-03-01 to 2020-03-01  0 -> 1  claim-free
        2020-03-01 to 2021-03-01  1 -> 2  claim-free
        2021-03-01 to 2022-03-01  2 -> 3  claim-free
        2022-03-01 to 2023-03-01  3 -> 4  claim-free
        2023-03-01 to 2024-03-01  4 -> 5  claim-free (C1 glass: ignored)
        2024-03-01 to 2025-03-01  5 -> 5  paused (C2 theft: pauses)
        2025-03-01 to 2026-03-01  5 -> 5  1 claim, 1 forgiven
        2026-03-01 to 2027-03-01  5 -> 5  1 claim, 1 forgiven (C10 glass: ignored, C9 vandalism: pauses)

      Kestrel Direct
        2019-03-01 to 2020-03-01  0 -> 1  claim-free
        2020-03-01 to 2021-03-01  1 -> 2  claim-free
        2021-03-01 to 2022-03-01  2 -> 3  claim-free
        2022-03-01 to 2023-03-01  3 -> 4  claim-free
        2023-03-01 to 2024-03-01  4 -> 4  paused (C1 glass: pauses)
        2024-03-01 to 2025-03-01  4 -> 4  1 claim, 1 forgiven (C2 theft: counts)
        2025-03-01 to 2026-03-01  4 -> 2  1 claim (C3 accident: counts)
        2026-03-01 to 2027-03-01  2 -> 0  1 claim (C10 glass: pauses)

    """
  policies: List<Policy> = [
    Policy { ..cover("G1", "Golf", "2019-03-01", "2027-02-28"), protected: true },
  ]
  client = client_file(policies, claims)
  expect run(first_insurers(2), client, "--on 2027-01-07 --explain") == CommandResult { stdout }
}

test "a short year is paused too, and an ignored claim leaves its year's reason as it was"
    with scenarios {
  claims: List<Claim> = [
    incident("C1", "Golf", "2025-08-31", :not_at_fault, :vandalism),
    incident("C2", "Golf", "2025-09-01", :at_fault, :glass),
    Claim { ..incident("C3", "Golf", "2026-06-10", :not_at_fault, :uninsured_driver), cost: 4000 },
    Claim { ..incident("C4", "Golf", "2026-07-01", :not_at_fault, :weather), cost: 800 },
  ]
  stdout = """
    Golf (entitlement since 2024-03-01), at renewal on 2027-03-01
    Insurer         Standing
    Harbour Mutual  level 2, 40% off

      Harbour Mutual
        2024-03-01 to 2025-03-01  0 -> 1  claim-free
        2025-03-01 to 2025-09-01  1 -> 1  paused (C1 vandalism: pauses)
        2025-09-01 to 2026-03-01  1 -> 1  less than a year (C2 glass: ignored)
        2026-03-01 to 2027-03-01  1 -> 2  claim-free (C3 uninsured_driver: ignored)

    """
  policies: List<Policy> = [
    cover("G1", "Golf", "2024-03-01", "2025-08-31"),
    cover("G2", "Golf", "2025-09-01", "2026-02-28"),
    cover("G3", "Golf", "2026-03-01", "2027-02-28"),
  ]
  client = client_file(policies, claims)
  expect run(first_insurers(1), client, "--on 2027-01-07 --explain") == CommandResult { stdout }
}
