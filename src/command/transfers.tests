// Entitlements that move from one car to another.
import server/scenarios { CommandResult }
import ../main { run }
import ../policies { Policy }
import ../samples { changed_to, cover, golf_and_mini, golf_sold, in_2026, incident }
import ./inputs { client_file, insurers_file, kestrel }

test "a new car can take the spare on the day that the other car renews" with scenarios {
  stdout = """
    Mini (entitlement since 2018-03-01), at renewal on 2027-03-01
    Insurer         Standing
    Kestrel Direct  level 7, 70% off

    Polo (entitlement since 2024-03-01), at renewal on 2027-03-01
    Insurer         Standing
    Kestrel Direct  level 2, 35% off

    """
  policies = golf_sold() + [in_2026("M3", "Mini"), in_2026("P1", "Polo", "M1")]
  expect run(insurers_file([kestrel]), client_file(policies)) == CommandResult { stdout }
}

test "a car can go back to its own spare" with scenarios {
  stdout = """
    Golf (entitlement since 2018-03-01), at renewal on 2027-03-01
    Insurer         Standing
    Kestrel Direct  level 7, 70% off

    Spare entitlement since 2024-03-01, unused from 2026-03-01, as of 2027-01-07
    It was last used on Golf (policy G2), which has taken another since.
    Insurer         Standing
    Kestrel Direct  level 2, 35% off

    """
  moved = Policy { ..cover("G2", "Golf", "2025-03-01", "2026-02-28"), bonus_from: "Mini" }
  policies = golf_and_mini() + [moved, in_2026("G3", "Golf", "G1")]
  expect run(insurers_file([kestrel]), client_file(policies)) == CommandResult { stdout }
}

test "a policy that names its bonus goes before one that names the car" with scenarios {
  stdout = """
    Polo (entitlement since 2018-03-01), at renewal on 2027-03-01
    Insurer         Standing
    Kestrel Direct  level 7, 70% off

    Ka (entitlement since 2024-03-01), at renewal on 2027-03-01
    Insurer         Standing
    Kestrel Direct  level 2, 35% off

    """
  ka = Policy { ..in_2026("A1", "Ka"), bonus_from: "Mini" }
  policies = golf_sold() + [ka, in_2026("P1", "Polo", "M2")]
  expect run(insurers_file([kestrel]), client_file(policies)) == CommandResult { stdout }
}

test "a change of car takes the bonus along, and the old car starts again" with scenarios {
  stdout = """
    Polo (entitlement since 2020-03-01), at renewal on 2027-03-01
    Claim C2 of 2026-09-01 is open.
    Insurer         Best              Worst
    Kestrel Direct  level 3, 45% off  level 1, 25% off

    Golf (entitlement since 2026-09-01), at renewal on 2027-09-01
    Insurer         Standing
    Kestrel Direct  level 1, 25% off

    """
  client = client_file(
    [
      changed_to("Polo", "2026-09-01", cover("G1", "Golf", "2020-03-01", "2027-02-28")),
      cover("G2", "Golf", "2026-09-01", "2027-08-31"),
    ],
    [
      incident("C1", "Golf", "2026-08-31", :at_fault),
      incident("C2", "Polo", "2026-09-01", :undecided),
    ],
  )
  expect run(insurers_file([kestrel]), client) == CommandResult { stdout }
}
