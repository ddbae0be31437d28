#!/bin/sh
# Tests the output and exit codes of the built program, $PROGRAM. It runs in an empty folder.
set -eu

cat > term.json <<'END'
{
  "days": 9,
  "courses": [{"name": "geo", "units": [
    {"name": "rivers", "starts": 5, "lessons": [{"name": "maps", "size": "20MB"}]}
  ]}],
  "families": [{"name": "Ng", "courses": ["geo"], "link": {"per_day": "10MB", "cap": "1GB"}}]
}
END
"$PROGRAM" term.json | grep -qxF 'Lessons after 9 days: 1 on time.'
"$PROGRAM" --help | grep -q usage

code=0
echo '{' | "$PROGRAM" - 2> err || code=$?
[ "$code" = 1 ]
grep -q '^lessons: ' err
