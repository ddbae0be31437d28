#!/bin/sh
# Runs the built program, $PROGRAM, on as many pieces as a scenario may have: a year of 250 lessons
# of 2 GB for each of 200 families, with losses on both routes.
set -eu

awk 'BEGIN {
  printf "{\"days\": 400, \"drives\": {\"count\": 300, \"size\": \"256GB\"},"
  printf "\"courses\": [{\"name\": \"all\", \"units\": ["
  for (i = 0; i < 250; i++) {
    printf "%s{\"name\": \"unit %d\", \"starts\": %d,", i ? "," : "", i, 60 + i
    printf "\"lessons\": [{\"name\": \"film\", \"size\": \"2GB\"}]}"
  }
  printf "]}], \"families\": ["
  for (i = 0; i < 200; i++) {
    printf "%s{\"name\": \"family %d\", \"courses\": [\"all\"],", i ? "," : "", i
    printf "\"link\": {\"per_day\": \"500MB\", \"cap\": \"10GB\", \"loss_percent\": 3},"
    printf "\"mail\": {\"days\": %d, \"extra_days\": 5, \"loss_percent\": 3}}", 5 + i % 15
  }
  print "]}"
}' > year.json

"$PROGRAM" year.json > report

# Every family's every lesson has a row that says it became usable.
[ "$(grep -cE '^all/.* (on time|late)$' report)" = 50000 ]

# One more piece for each lesson is too many.
code=0
sed 's/"2GB"/"2001MB"/g' year.json | "$PROGRAM" - 2> err || code=$?
[ "$code" = 1 ]
grep -qF 'raise piece_size' err

# As many pieces again, with half of them in corrections that come while parcels are on their way.
sed 's/"size": "2GB"/"size": "1GB", "revised": [{"day": 8, "changed": "20MB"}]/g' year.json |
  "$PROGRAM" - > report
[ "$(grep -cE '^ +2 +8 +[0-9]+ +20 of 1000 ' report)" = 50000 ]

# The same year, with drives replaced as soon as they're overdue, so that many old ones turn up later.
sed 's/"size": "256GB"/&, "replace_after": 0/' year.json | "$PROGRAM" - --events > report
[ "$(grep -cE '^all/.* (on time|late)$' report)" = 50000 ]
grep -q 'is retired$' report
replaced=$(grep -c 'is replaced$' report)
[ "$(tail -n 1 report)" = "Drives: 300 at the school, 0 away, 0 overdue, $replaced replaced." ]
