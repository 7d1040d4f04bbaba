// What protection forgives, and whether a forgiven year earns a level.
import server/scenarios { CommandResult }
import ../kinds { ClaimTerms }
import ../main { run }
import ../policies { Policy }
import ../samples { cover, crash, day, incident }
import ./inputs { InsurerEntry, ProtectionEntry, client_file, insurers_file, kestrel }

const earning = ProtectionEntry { keeps_earning: true }
const osprey = InsurerEntry { ..kestrel, name: "Osprey", protection: earning }

const wren = InsurerEntry {
  ..kestrel,
  name: "Wren",
  protection: ProtectionEntry { keeps_earning: false },
}

fn protected_from(first_day: Str, vehicle: Str = "Golf") -> Policy {
  Policy { ..samples.policy(vehicle, first_day, "2027-02-28"), protected: true }
}

test "a claim from before protection was bought fills the window, to the day" with scenarios {
  stdout = """
    Golf (entitlement since 2018-03-01), at renewal on 2027-03-01
    Insurer         Standing
    Kestrel Direct  level 3, 45% off

      Kestrel Direct
        2018-03-01 to 2019-03-01  0 -> 1  claim-free
        2019-03-01 to 2020-03-01  1 -> 2  claim-free
        2020-03-01 to 2021-03-01  2 -> 3  claim-free
        2021-03-01 to 2022-03-01  3 -> 4  claim-free
        2022-03-01 to 2023-03-01  4 -> 5  claim-free
        2023-03-01 to 2024-03-01  5 -> 3  1 claim
        2024-03-01 to 2025-03-01  3 -> 4  claim-free
        2025-03-01 to 2026-03-01  4 -> 5  claim-free
        2026-03-01 to 2027-03-01  5 -> 3  1 claim

    Mini (entitlement since 2018-04-01), at renewal on 2027-04-01
    Insurer         Standing
    Kestrel Direct  level 5, 62.5% off

      Kestrel Direct
        2018-04-01 to 2019-04-01  0 -> 1  claim-free
        2019-04-01 to 2020-04-01  1 -> 2  claim-free
        2020-04-01 to 2021-04-01  2 -> 3  claim-free
        2021-04-01 to 2022-04-01  3 -> 4  claim-free
        2022-04-01 to 2023-04-01  4 -> 5  claim-free
        2023-04-01 to 2024-04-01  5 -> 3  1 claim
        2024-04-01 to 2025-04-01  3 -> 4  claim-free
        2025-04-01 to 2026-04-01  4 -> 5  claim-free
        2026-04-01 to 2027-04-01  5 -> 5  1 claim, 1 forgiven

    """
  client = client_file(
    [
      cover("G1", "Golf", "2018-03-01", "2024-02-29"),
      Policy { ..cover("G2", "Golf", "2024-03-01", "2027-02-28"), protected: true },
      cover("M1", "Mini", "2018-04-01", "2024-03-31"),
      Policy { ..cover("M2", "Mini", "2024-04-01", "2027-03-31"), protected: true },
    ],
    [
      incident("C1", "Golf", "2023-06-10", :at_fault),
      incident("C2", "Golf", "2026-06-09", :at_fault),
      incident("C3", "Mini", "2023-06-10", :at_fault),
      incident("C4", "Mini", "2026-06-10", :at_fault),
    ],
  )
  expect run(insurers_file([kestrel]), client, "--on 2027-01-07 --explain")
    == CommandResult { stdout }
}

test "a forgiven year earns a level only where keeps_earning is true" with scenarios {
  stdout = """
    Golf (entitlement since 2021-03-01), at renewal on 2026-03-01
    Insurer         Standing
    Kestrel Direct  level 4, 55% off
    Osprey          level 5, 62.5% off
    Wren            level 4, 55% off

      Kestrel Direct
        2021-03-01 to 2022-03-01  0 -> 1  claim-free
        2022-03-01 to 2023-03-01  1 -> 2  claim-free
        2023-03-01 to 2024-03-01  2 -> 3  claim-free
        2024-03-01 to 2025-03-01  3 -> 4  claim-free
        2025-03-01 to 2026-03-01  4 -> 4  1 claim, 1 forgiven

      Osprey
        2021-03-01 to 2022-03-01  0 -> 1  claim-free
        2022-03-01 to 2023-03-01  1 -> 2  claim-free
        2023-03-01 to 2024-03-01  2 -> 3  claim-free
        2024-03-01 to 2025-03-01  3 -> 4  claim-free
        2025-03-01 to 2026-03-01  4 -> 5  1 claim, 1 forgiven

      Wren
        2021-03-01 to 2022-03-01  0 -> 1  claim-free
        2022-03-01 to 2023-03-01  1 -> 2  claim-free
        2023-03-01 to 2024-03-01  2 -> 3  claim-free
        2024-03-01 to 2025-03-01  3 -> 4  claim-free
        2025-03-01 to 2026-03-01  4 -> 4  1 claim, 1 forgiven

    """
  policy = Policy { ..protected_from("2021-03-01"), last_day: day("2026-02-28") }
  client = client_file([policy], [crash("Golf", "2025-06-10")])
  expect run(insurers_file([kestrel, osprey, wren]), client, "--on 2026-01-07 --explain")
    == CommandResult { stdout }
}

test "keeps_earning reaches the top of the ladder, and stops there" with scenarios {
  stdout = """
    Golf (entitlement since 2019-03-01), at renewal on 2027-03-01
    Insurer         Standing
    Kestrel Direct  level 7, 70% off
    Osprey          level 7, 70% off

    Mini (entitlement since 2020-03-01), at renewal on 2027-03-01
    Insurer         Standing
    Kestrel Direct  level 6, 67.5% off
    Osprey          level 7, 70% off

    """
  client = client_file(
    [protected_from("2019-03-01"), protected_from("2020-03-01", "Mini")],
    [crash("Golf", "2026-06-10"), crash("Mini", "2026-07-01")],
  )
  expect run(insurers_file([kestrel, osprey]), client, "--on 2027-01-07")
    == CommandResult { stdout }
}

test "two forgiven claims earn one level, and one of two still steps back" with scenarios {
  stdout = """
    Golf (entitlement since 2022-03-01), at renewal on 2027-03-01
    Insurer  Standing
    Osprey   level 2, 35% off
    Heron    level 5, 62.5% off

      Osprey
        2022-03-01 to 2023-03-01  0 -> 1  claim-free
        2023-03-01 to 2024-03-01  1 -> 2  claim-free
        2024-03-01 to 2025-03-01  2 -> 3  claim-free
        2025-03-01 to 2026-03-01  3 -> 4  claim-free
        2026-03-01 to 2027-03-01  4 -> 2  2 claims, 1 forgiven

      Heron
        2022-03-01 to 2023-03-01  0 -> 1  claim-free
        2023-03-01 to 2024-03-01  1 -> 2  claim-free
        2024-03-01 to 2025-03-01  2 -> 3  claim-free
        2025-03-01 to 2026-03-01  3 -> 4  claim-free
        2026-03-01 to 2027-03-01  4 -> 5  2 claims, 2 forgiven

    """
  client = client_file(
    [protected_from("2022-03-01")],
    [crash("Golf", "2026-04-02"), crash("Golf", "2026-11-20")],
  )
  protection = ProtectionEntry { ..earning, claims: 2 }
  heron = InsurerEntry { ..kestrel, name: "Heron", protection }
  expect run(insurers_file([osprey, heron]), client, "--on 2027-01-07 --explain")
    == CommandResult { stdout }
}

test "a forgiven claim uses up protection though its year earned a level" with scenarios {
  stdout = """
    Golf (entitlement since 2022-03-01), at renewal on 2027-03-01
    Insurer  Standing
    Osprey   level 2, 35% off
    Heron    level 5, 62.5% off

      Osprey
        2022-03-01 to 2023-03-01  0 -> 1  claim-free
        2023-03-01 to 2024-03-01  1 -> 2  claim-free
        2024-03-01 to 2025-03-01  2 -> 3  claim-free
        2025-03-01 to 2026-03-01  3 -> 4  1 claim, 1 forgiven
        2026-03-01 to 2027-03-01  4 -> 2  1 claim

      Heron
        2022-03-01 to 2023-03-01  0 -> 1  claim-free
        2023-03-01 to 2024-03-01  1 -> 2  claim-free
        2024-03-01 to 2025-03-01  2 -> 3  claim-free
        2025-03-01 to 2026-03-01  3 -> 4  1 claim, 1 forgiven
        2026-03-01 to 2027-03-01  4 -> 5  1 claim, 1 forgiven

    """
  client = client_file(
    [protected_from("2022-03-01")],
    [crash("Golf", "2025-06-10"), crash("Golf", "2026-06-10")],
  )
  protection = ProtectionEntry { ..earning, window_months: 12 }
  heron = InsurerEntry { ..kestrel, name: "Heron", protection }
  expect run(insurers_file([osprey, heron]), client, "--on 2027-01-07 --explain")
    == CommandResult { stdout }
}

test "keeps_earning does nothing without protection, or below min_level" with scenarios {
  stdout = """
    Mini (entitlement since 2022-03-01), at renewal on 2027-03-01
    Insurer  Standing
    Osprey   level 2, 35% off

      Osprey
        2022-03-01 to 2023-03-01  0 -> 1  claim-free
        2023-03-01 to 2024-03-01  1 -> 2  claim-free
        2024-03-01 to 2025-03-01  2 -> 3  claim-free
        2025-03-01 to 2026-03-01  3 -> 4  claim-free
        2026-03-01 to 2027-03-01  4 -> 2  1 claim

    Golf (entitlement since 2024-03-01), at renewal on 2027-03-01
    Insurer  Standing
    Osprey   level 0, 0% off

      Osprey
        2024-03-01 to 2025-03-01  0 -> 1  claim-free
        2025-03-01 to 2026-03-01  1 -> 2  claim-free
        2026-03-01 to 2027-03-01  2 -> 0  1 claim

    """
  client = client_file(
    [samples.policy("Mini", "2022-03-01", "2027-02-28"), protected_from("2024-03-01")],
    [crash("Golf", "2026-06-10"), crash("Mini", "2026-07-01")],
  )
  expect run(insurers_file([osprey]), client, "--on 2027-01-07 --explain")
    == CommandResult { stdout }
}

test "an open claim that's forgiven earns at worst too, and is still listed" with scenarios {
  stdout = """
    Golf (entitlement since 2023-03-01), at renewal on 2027-03-01
    Claim C1 of 2026-10-02 is open.
    Insurer         Best              Worst
    Kestrel Direct  level 4, 55% off  level 3, 45% off
    Osprey          level 4, 55% off  level 4, 55% off

      Kestrel Direct, at best
        2023-03-01 to 2024-03-01  0 -> 1  claim-free
        2024-03-01 to 2025-03-01  1 -> 2  claim-free
        2025-03-01 to 2026-03-01  2 -> 3  claim-free
        2026-03-01 to 2027-03-01  3 -> 4  claim-free

      Kestrel Direct, at worst
        2023-03-01 to 2024-03-01  0 -> 1  claim-free
        2024-03-01 to 2025-03-01  1 -> 2  claim-free
        2025-03-01 to 2026-03-01  2 -> 3  claim-free
        2026-03-01 to 2027-03-01  3 -> 3  1 claim, 1 forgiven

      Osprey, at best
        2023-03-01 to 2024-03-01  0 -> 1  claim-free
        2024-03-01 to 2025-03-01  1 -> 2  claim-free
        2025-03-01 to 2026-03-01  2 -> 3  claim-free
        2026-03-01 to 2027-03-01  3 -> 4  claim-free

      Osprey, at worst
        2023-03-01 to 2024-03-01  0 -> 1  claim-free
        2024-03-01 to 2025-03-01  1 -> 2  claim-free
        2025-03-01 to 2026-03-01  2 -> 3  claim-free
        2026-03-01 to 2027-03-01  3 -> 4  1 claim, 1 forgiven

    """
  open = incident("C1", "Golf", "2026-10-02", :undecided)
  client = client_file([protected_from("2023-03-01")], [open])
  expect run(insurers_file([kestrel, osprey]), client, "--on 2027-01-07 --explain")
    == CommandResult { stdout }
}

test "a forgiven theft earns a level, and later years build on it" with scenarios {
  stdout = """
    Golf (entitlement since 2021-03-01), at renewal on 2027-03-01
    Insurer  Standing
    Osprey   level 6, 67.5% off
    Wren     level 5, 62.5% off

      Osprey
        2021-03-01 to 2022-03-01  0 -> 1  claim-free
        2022-03-01 to 2023-03-01  1 -> 2  claim-free
        2023-03-01 to 2024-03-01  2 -> 3  claim-free
        2024-03-01 to 2025-03-01  3 -> 4  1 claim, 1 forgiven (C1 theft: counts)
        2025-03-01 to 2026-03-01  4 -> 5  claim-free
        2026-03-01 to 2027-03-01  5 -> 6  claim-free

      Wren
        2021-03-01 to 2022-03-01  0 -> 1  claim-free
        2022-03-01 to 2023-03-01  1 -> 2  claim-free
        2023-03-01 to 2024-03-01  2 -> 3  claim-free
        2024-03-01 to 2025-03-01  3 -> 3  1 claim, 1 forgiven (C1 theft: counts)
        2025-03-01 to 2026-03-01  3 -> 4  claim-free
        2026-03-01 to 2027-03-01  4 -> 5  claim-free

    """
  stolen = incident("C1", "Golf", "2024-08-15", :not_at_fault, :theft)
  client = client_file([protected_from("2021-03-01")], [stolen])
  claim_terms = ClaimTerms { theft: :counts }
  entries = [osprey, wren].map(entry => InsurerEntry { ..entry, claim_terms })
  expect run(insurers_file(entries), client, "--on 2027-01-07 --explain")
    == CommandResult { stdout }
}
