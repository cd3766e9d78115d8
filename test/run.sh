#!/bin/sh
# Runs the built program, $PROGRAM, on the example. It starts in an empty folder.
set -eu
examples=$(dirname "$0")/../examples

"$PROGRAM" "$examples/museum.json" > out
diff "$examples/museum.txt" out

code=0
echo '{"machines": []}' | "$PROGRAM" - > out 2> err || code=$?
test "$code" = 1
test ! -s out
grep -qF '"requests": is needed' err

# An exhibition whose light is left out, or given as 0.
for light in '' ', "lux_hours_per_day": 0'; do
  cat > dark.json <<END
{"machines": [{"name": "A", "kind": "original", "parts": [{"name": "case"},
   {"name": "manual", "is_paper": true,
    "allowances": [{"measure": "light", "limit": 12000, "window_days": 365}]}]}],
 "requests": [{"id": "show", "rank": 1, "purpose": "exhibition", "machine": "A",
   "outing": {"dates": "2027-03-01/2027-08-31"$light}}]}
END
  code=0
  "$PROGRAM" dark.json > out 2> err || code=$?
  test "$code" = 1
  test ! -s out
  echo 'ration: request show is an exhibition with no light, but manual of A has an allowance of light' |
    diff - err
done

# Grants that weren't written out mustn't look as if they were.
if [ -c /dev/full ]; then
  code=0
  "$PROGRAM" "$examples/museum.json" > /dev/full 2> err || code=$?
  test "$code" = 3
  grep -qF 'the output is incomplete' err
fi
