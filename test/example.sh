#!/bin/sh
# Checks that the built program, $PROGRAM, prints what README.md shows for example/.
set -eu

project=$(dirname "$0")/..
cp -R "$project/example" .
sed -n 's/^    //; /^example\//p; /^    [a-z]/p' "$project/README.md" > expected

code=0
"$PROGRAM" example/flags.csv example > out || code=$?
[ "$code" = 1 ]
diff expected out
