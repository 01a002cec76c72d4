#!/bin/sh
# Checks what the built program, $PROGRAM, does when its report can't be written at once.
set -eu

printf 'flag,production\nbeta,5%%\n' > flags.csv
echo 'isEnabled("typo")' > short.js
awk 'BEGIN { for (i = 0; i < 5000; i++) print "isEnabled(\"typo\")" }' > long.js

# A report that's lost fails the run.
for source in short.js long.js; do
  code=0
  "$PROGRAM" flags.csv $source > /dev/full 2> err || code=$?
  [ "$code" = 2 ] || { echo "$source: a full disk gave exit code $code"; exit 1; }
  grep -q "the report couldn't be written" err
done

# A slow reader isn't a failure.
{ "$PROGRAM" flags.csv long.js || echo $? > code; } | { sleep 1; cat > out; }
[ "$(cat code) $(grep -c 'unknown flag' out)" = '1 5000' ]
