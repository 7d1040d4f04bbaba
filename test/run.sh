#!/bin/sh
# Runs the built program, $PROGRAM, on the real clock and on a history far larger than any client's.
set -eu

cat > insurers.json <<'END'
[{"name": "Acme", "lapse_months": 24,
  "protection": {"min_level": 1, "claims": 1, "window_months": 36},
  "claim_terms": {"theft": "pauses"},
  "ladder": [{"discount": 0, "step_back": [0]}, {"discount": 30, "step_back": [0]},
             {"discount": 45, "step_back": [1, 0]}]}]
END

# Prints a history of $1 cars, each with yearly policies from 1970 to 2019 and an open claim in each.
fleet() {
  awk -v cars="$1" 'BEGIN {
    printf "{\"vehicles\": ["
    for (car = 0; car < cars; car++) printf "%s\"car%d\"", (car ? "," : ""), car
    printf "], \"policies\": ["
    for (n = 0; n < cars * 50; n++)
      printf "%s{\"id\": \"P%d\", \"vehicle\": \"car%d\", \"protected\": true, " \
        "\"first_day\": \"%d-01-01\", \"last_day\": \"%d-12-31\"}\n",
        (n ? "," : ""), n, n / 50, 1970 + n % 50, 1970 + n % 50
    printf "], \"claims\": ["
    for (n = 0; n < cars * 50; n++)
      printf "%s{\"id\": \"C%d\", \"vehicle\": \"car%d\", \"date\": \"%d-06-01\", " \
        "\"fault\": \"undecided\"}\n", (n ? "," : ""), n, n / 50, 1970 + n % 50
    print "]}"
  }'
}

fleet 100 > fleet.json
"$PROGRAM" insurers.json fleet.json --on 2019-07-01 --explain > out
test "$(grep -c '^Acme  *level 2, 45% off  level 0, 0% off$' out)" = 100

# Nothing changes if each renewal names the policy before it.
awk 'match($0, /"P[0-9]+"/) {
  n = substr($0, RSTART + 2, RLENGTH - 3)
  if (n % 50) sub(/"protected"/, "\"bonus_from_policy\": \"P" (n - 1) "\", &")
} { print }' fleet.json > named.json
test "$(grep -c bonus_from_policy named.json)" = 4900
"$PROGRAM" insurers.json named.json --on 2019-07-01 --explain | cmp - out

# If each car's last policy is put off to March and takes the next car's bonus, every heading says so.
awk 'match($0, /"P[0-9]+"/) && /2019-01-01/ {
  n = substr($0, RSTART + 2, RLENGTH - 3)
  sub(/2019-01-01"/, "2019-03-01\", \"bonus_from_policy\": \"P" (n + 49) % 5000 "\"")
} { print }' fleet.json > promised.json
"$PROGRAM" insurers.json promised.json --on 2019-02-01 > out
test "$(grep -c ', without cover from 2019-01-01, ' out)" = 100
test "$(grep -c '^Policy P[0-9]* takes this entitlement for car[0-9]* on 2019-03-01\.$' out)" = 100

# If each claim is a theft that's awaiting recovery, every year is paused at worst.
sed 's/"undecided"/"not_at_fault", "kind": "theft", "recovery_pending": true/' fleet.json > thefts.json
"$PROGRAM" insurers.json thefts.json --on 2019-07-01 --explain > out
test "$(grep -c ' is awaiting recovery\.$' out)" = 5000
test "$(grep -c '  0 -> 0  paused (C[0-9]* theft: pauses)$' out)" = 5000

# If each claim is forgiven and the bonus keeps earning, every car reaches the top even at worst.
sed 's/"min_level": 1/"min_level": 0/; s/36}/12, "keeps_earning": true}/' insurers.json > earning.json
"$PROGRAM" earning.json fleet.json --on 2019-07-01 --explain > out
test "$(grep -c '^Acme  *level 2, 45% off  level 2, 45% off$' out)" = 100
test "$(grep -c '  1 claim, 1 forgiven$' out)" = 5000

# With no --on, it uses today's local date. These zones are a day apart, so UTC can't pass for both.
fleet 1 > one.json
for zone in EAST-12 WEST12; do
  before=$(TZ=$zone date +%F)
  TZ=$zone "$PROGRAM" insurers.json one.json > out
  after=$(TZ=$zone date +%F)
  grep -qE "if insured again on ($before|$after)$" out
done

# The last day of the calendar doesn't overflow.
cat > long.json <<'END'
{"vehicles": ["Golf"],
 "policies": [{"id": "P1", "vehicle": "Golf", "first_day": "0000-02-29", "last_day": "9999-12-30"}]}
END
"$PROGRAM" insurers.json long.json --on 9999-12-31 > out
grep -q 'level 2, 45% off$' out
