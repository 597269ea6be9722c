#!/bin/sh
# Runs the built program, $PROGRAM, on a large feature: 500 teams and three years of daily usage.
set -eu

cat > plan.json <<'END'
{"feature": "big", "stages": [
  {"name": "announced", "kind": "announcement", "notice_days": 0},
  {"name": "outage", "kind": "trial_outage", "notice_days": 30},
  {"name": "removal", "kind": "removal", "notice_days": 90, "quiet_days": 30}]}
END

awk 'BEGIN {
  printf "{\"replacements\": [{\"name\": \"v2\", \"released\": \"2024-06-01\"}], \"notices\": ["
  for (team = 0; team < 500; team++)
    printf "%s{\"team\": \"team%d\", \"sent\": \"2024-01-01\"}", team ? "," : "", team
  print "]}"
}' > events.json

# Every team calls daily until November 2026, and then team7 comes back once.
awk 'BEGIN {
  print "date,team,calls"
  split("31 28 31 30 31 30 31 31 30 31 30 31", days_in)
  for (year = 2024; year <= 2026; year++)
    for (month = 1; month <= 12; month++)
      for (day = 1; day <= days_in[month] + (year == 2024 && month == 2); day++)
        for (team = 0; team < 500; team++)
          printf "%d-%02d-%02d,team%d,%d\n", year, month, day, team, (year < 2026 || month < 11)
}' > usage.csv

expect_line() {
  grep -qxF -- "$1" out || { echo "expected '$1', but got: $(head -n 12 out)"; exit 1; }
}

"$PROGRAM" plan.json events.json usage.csv --today 2027-01-01 > out
expect_line 'Permitted stage:   removal (3 of 3)'

echo '2026-12-25,team7,1' >> usage.csv
"$PROGRAM" plan.json events.json usage.csv --today 2027-01-01 > out
expect_line 'Permitted stage:   outage (2 of 3)'
expect_line 'Earliest removal:  2027-01-25, if there are no more calls or gaps in the log'
expect_line 'Held open by:      team7'
expect_line '  team7  on 2026-12-25, after 54 days'

# The outage is now required, and was held every day. Only those from December 2026 were quiet.
sed 's/"notice_days": 30/&, "quiet_days": 30, "soak_days": 60/' plan.json > required.json
awk -F, 'NR > 1 && $2 == "team0" {
  printf "%s{\"stage\": \"outage\", \"held\": \"%s\"}", (NR > 2 ? "," : ""), $1
}' usage.csv > outages
{ printf '{"outages": [%s], ' "$(cat outages)"; cut -c 2- events.json; } > held.json

"$PROGRAM" required.json held.json usage.csv --today 2027-01-01 > out
expect_line 'Earliest removal:  2027-01-30, if there are no more calls or gaps in the log'
expect_line '  (trial outage)  29 days left  outage was held on 2026-12-01'
[ "$(grep -c '  outage  counts ' out)" = 25 ]
[ "$(grep -c "  outage  doesn't count: " out)" = 1071 ]

# Another 500 names last called in 2024, and were never told.
awk 'BEGIN { for (team = 0; team < 500; team++) printf "2024-03-01,left%d,1\n", team }' >> usage.csv
"$PROGRAM" required.json held.json usage.csv --today 2027-01-01 > out
expect_line 'Permitted stage:   announced (1 of 3)'

sed 's/"stages"/"former_before": "2026-01-01", &/' required.json > former.json
"$PROGRAM" former.json held.json usage.csv --today 2027-01-01 > out
expect_line 'Earliest removal:  2027-01-30, if there are no more calls or gaps in the log'
expect_line 'Held open by:      team7'
[ "$(grep -c '^  left.*  last called on 2024-03-01$' out)" = 500 ]
[ "$(grep -c '^left' out)" = 0 ]
[ "$(grep -c '  outage  counts ' out)" = 25 ]

# The log loses the 10th to the 19th of every month, and is rewound into the last of those gaps.
grep -v '^....-..-1' usage.csv > gaps.csv
"$PROGRAM" former.json events.json gaps.csv --today 2026-12-15 --rewind > out
expect_line 'The usage log begins on 2024-01-01, and lacks:'
[ "$(grep -c '^  ....-..-10 to ....-..-19$' out)" = 35 ]
expect_line '  2026-12-10 to 2026-12-14'
expect_line 'Rewound: gaps.csv: a row is dated 2026-12-31, the latest date that was left out'
