#!/bin/sh
# Runs the built program, $PROGRAM, on the example. It starts in an empty folder.
set -eu
examples=$(dirname "$0")/../examples

"$PROGRAM" "$examples/museum.json" > out
diff "$examples/museum.txt" out

code=0
echo '{"machines": []}' | "$PROGRAM" - > out 2> err || code=$?
test "$code" = 1
test ! -s out
grep -qF '"requests": is needed' err

# Grants that weren't written out mustn't look as if they were.
if [ -c /dev/full ]; then
  code=0
  "$PROGRAM" "$examples/museum.json" > /dev/full 2> err || code=$?
  test "$code" = 3
  grep -qF 'the output is incomplete' err
fi
