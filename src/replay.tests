import ./claims { Fault }
import ./kinds { Term }
import ./policies { Policy }
import ./protection { Allowance }
import ./samples { acme, client, crash, day, policy }

fn replayed(
  take policies: List<Policy>,
  take claims: List<Claim>,
  date: Str,
  outlook: Outlook = :worst,
  insurer: Insurer = acme(),
) -> Outcome {
  outcome(insurer, entitlements.from_history(client(policies, claims))[0], day(date), outlook)
}

fn Outcome.levels(self) -> List<Int> { @steps.map(step => step.closing) }

fn since_2018() -> Policy { policy("Golf", "2018-01-01", "2024-12-31") }

test "claim-free years climb to the top of the ladder" {
  found = replayed([since_2018()], [], "2024-06-01")
  expect found.levels() == [1, 2, 3, 4, 5, 5, 5]
  expect found.discount == 65
}

test "the renewal is the one that ends the year running on the date" {
  expect replayed([since_2018()], [], "2019-12-31").levels() == [1, 2]
  expect replayed([since_2018()], [], "2020-01-01").levels() == [1, 2, 3]
}

test "claims step back in the year that they happened" {
  eve = crash("Golf", "2023-12-31")
  expect replayed([since_2018()], [eve, crash("Golf", "2024-01-01")], "2024-06-01").levels()
    == [1, 2, 3, 4, 5, 3, 1]
  expect replayed([since_2018()], [eve, crash("Golf", "2023-01-01")], "2024-06-01").levels()
    == [1, 2, 3, 4, 5, 1, 2]
}

test "a short year earns nothing, but its claims count" {
  cancelled = policy("Golf", "2018-01-01", "2022-12-30")
  expect replayed([cancelled], [], "2023-01-01").level == 4
  expect replayed([cancelled], [crash("Golf", "2022-12-30")], "2023-01-01").level == 2
}

test "a gap loses the level only once it reaches the insurer's limit" {
  before = policy("Golf", "2015-01-01", "2017-12-31")
  expect replayed([before, policy("Golf", "2019-12-31", "2020-12-30")], [], "2020-06-01").level == 4
  expect replayed([before, policy("Golf", "2020-01-01", "2020-12-31")], [], "2020-06-01").level == 1
}

test "an entitlement that's still unused lapses too" {
  expect replayed([since_2018()], [], "2026-12-31") is Outcome { level: 5, has_lapsed: false, .. }
  expect replayed([since_2018()], [], "2027-01-01") is Outcome { level: 0, has_lapsed: true, .. }
}

test "an open claim has a best and a worst outcome, even years later" {
  open = crash("Golf", "2023-05-05", :undecided)
  expect replayed([since_2018()], [open], "2024-06-01", :best).level == 5
  expect replayed([since_2018()], [open], "2024-06-01", :worst).level == 4
}

test "a fully recovered claim leaves no trace" {
  recovered = Claim { ..crash("Golf", "2020-05-05"), cost: 900, recoveries: [400, 500] }
  expect replayed([since_2018()], [recovered], "2021-06-01")
    == replayed([since_2018()], [], "2021-06-01")
}

fn protected_levels(dates: Str, insurer: Insurer = acme()) -> List<Int> {
  claims = dates.words().map(date => crash("Golf", date))
  replayed([Policy { ..since_2018(), protected: true }], claims, "2024-06-01", :worst, insurer)
    .levels()
}

test "a forgiven claim holds the level, and the next in its window steps back" {
  expect protected_levels("2022-05-05") == [1, 2, 3, 4, 4, 5, 5]
  expect protected_levels("2022-05-05 2024-05-05") == [1, 2, 3, 4, 4, 5, 3]
  expect protected_levels("2023-05-05 2023-06-06") == [1, 2, 3, 4, 5, 3, 4]
}

test "protection needs the insurer to offer it, at the level that the year began on" {
  expect protected_levels("2021-05-05") == [1, 2, 3, 1, 2, 3, 4]
  expect protected_levels("2022-05-05", Insurer { ..acme(), protection: none })
    == [1, 2, 3, 4, 2, 3, 4]
}

test "a recovered claim doesn't use up protection" {
  recovered = Claim { ..crash("Golf", "2023-05-05"), cost: 900, recoveries: [900] }
  protected = Policy { ..since_2018(), protected: true }
  expect replayed([protected], [recovered, crash("Golf", "2024-05-05")], "2024-06-01").level == 5
}

fn theft(date: Str, fault: Fault) -> Claim {
  Claim { ..crash("Golf", date, fault), id: "Theft/{date}", kind: :theft }
}

fn where_theft(term: Term) -> Insurer {
  Insurer { ..acme(), claim_terms: ClaimTerms { theft: term } }
}

fn levels_where_theft(term: Term, take claims: List<Claim>, protected: Bool = false) -> List<Int> {
  replayed([Policy { ..since_2018(), protected }], claims, "2024-06-01", :worst, where_theft(term))
    .levels()
}

test "whatever its fault, a claim steps back, holds the level or is overlooked, as its term says" {
  stolen = theft("2022-05-05", each(Fault.all))
  expect levels_where_theft(:counts, [stolen]) == [1, 2, 3, 4, 2, 3, 4]
  expect levels_where_theft(:pauses, [stolen]) == [1, 2, 3, 4, 4, 5, 5]
  expect levels_where_theft(:ignored, [stolen]) == [1, 2, 3, 4, 5, 5, 5]
}

test "a term for one kind leaves the others to their fault" {
  claims: List<Claim> = [crash("Golf", "2019-05-05", :not_at_fault), crash("Golf", "2022-05-05")]
  expect levels_where_theft(each(Term.all), claims) == [1, 2, 3, 4, 2, 3, 4]
}

test "only a claim that counts is forgiven, or uses up protection" {
  claims: List<Claim> = [theft("2022-05-05", each(Fault.all)), crash("Golf", "2024-05-05")]
  expect levels_where_theft(:counts, claims, true) == [1, 2, 3, 4, 4, 5, 3]
  expect levels_where_theft(:pauses, claims, true) == [1, 2, 3, 4, 4, 5, 5]
  expect levels_where_theft(:ignored, claims, true) == [1, 2, 3, 4, 5, 5, 5]
}

test "a pause changes no level in a year that has a claim that counts, or another pause" {
  protected = each(false, true)
  other = each(crash("Golf", "2022-06-06"), theft("2022-06-06", :at_fault))
  expect levels_where_theft(:pauses, [theft("2022-05-05", :at_fault), other], protected)
    == levels_where_theft(:pauses, [other], protected)
}

test "a pause can keep the level below the one where protection begins" {
  claims: List<Claim> = [theft("2021-05-05", :not_at_fault), crash("Golf", "2022-05-05")]
  expect levels_where_theft(:pauses, claims, true) == [1, 2, 3, 3, 1, 2, 3]
}

test "under any term, a recovered claim leaves no trace, and nor does an open one at best" {
  insurer = where_theft(each(Term.all))
  pending = Claim { ..theft("2020-05-05", each(Fault.all)), recovery_pending: true }
  (item, outlook) = each(
    (Claim { ..pending, cost: 900, recoveries: [900] }, Outlook.worst),
    (pending, Outlook.best),
    (theft("2020-05-05", :undecided), Outlook.best),
  )
  expect replayed([since_2018()], [item], "2021-06-01", outlook, insurer)
    == replayed([since_2018()], [], "2021-06-01")
}

// Forgives this many claims in 3 years, from level 2, and keeps earning. A theft pauses.
fn generous(claims: Allowance = 1) -> Insurer {
  terms = Protection { min_level: 2, claims, window_months: 36, keeps_earning: true }
  Insurer { ..where_theft(:pauses), protection: terms }
}

test "with keeps_earning, a year of forgiven claims earns one level, up to the top" {
  expect protected_levels("2020-05-05", generous()) == [1, 2, 3, 4, 5, 5, 5]
  expect protected_levels("2020-05-05 2020-06-06", generous(2)) == [1, 2, 3, 4, 5, 5, 5]
  expect protected_levels("2023-05-05", generous()) == [1, 2, 3, 4, 5, 5, 5]
}

test "with keeps_earning, a claim that isn't forgiven still steps back" {
  expect protected_levels("2022-05-05 2022-06-06", generous()) == [1, 2, 3, 4, 2, 3, 4]
  expect protected_levels("2019-05-05", generous()) == [1, 0, 1, 2, 3, 4, 5]
  unprotected =
    replayed([since_2018()], [crash("Golf", "2022-05-05")], "2024-06-01", :worst, generous())
  expect unprotected.levels() == [1, 2, 3, 4, 2, 3, 4]
}

test "a forgiven claim whose year earns a level still uses up its whole window" {
  expect protected_levels("2020-05-05 2023-05-04", generous()) == [1, 2, 3, 4, 5, 3, 4]
  expect protected_levels("2020-05-05 2023-05-05", generous()) == [1, 2, 3, 4, 5, 5, 5]
}

test "a forgiven claim doesn't earn a level for a short year" {
  (last_day, level) = each(("2021-12-30", 3), ("2021-12-31", 4))
  cover = Policy { ..policy("Golf", "2018-01-01", last_day), protected: true }
  open = crash("Golf", "2021-05-05", :undecided)
  expect replayed([cover], [open], "2021-06-01", each(Outlook.all), generous()).level == level
}

test "a forgiven claim doesn't undo a pause" {
  cover = Policy { ..since_2018(), protected: true }
  claims: List<Claim> = [
    theft("2021-02-02", :not_at_fault),
    crash("Golf", "2021-05-05", :undecided),
  ]
  expect replayed([cover], claims, "2022-06-01", each(Outlook.all), generous()).levels()
    == [1, 2, 3, 3, 4]
}

test "a level that a forgiven year earned can keep a later year protected" {
  terms = Protection { min_level: 2, claims: 1, window_months: 12 }
  holding = Insurer { ..acme(), protection: terms }
  earning = Insurer { ..acme(), protection: Protection { ..terms, keeps_earning: true } }
  dates = "2021-05-05 2022-02-02 2023-05-05"
  expect protected_levels(dates, holding) == [1, 2, 3, 3, 1, 0, 1]
  expect protected_levels(dates, earning) == [1, 2, 3, 4, 2, 3, 4]
}
