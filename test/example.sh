#!/bin/sh
# Checks that the built program, $PROGRAM, prints what README.md shows for the examples.
set -eu

project=$(dirname "$0")/..
cp -R "$project/example" "$project/example-follow" .
sed -n 's/^    //; /^example[a-z-]*\//p; /^    [a-z]/p' "$project/README.md" > expected

run() {
  code=0
  "$PROGRAM" "$@" >> out || code=$?
  [ "$code" = 1 ]
}

run example/flags.csv example
run example/flags.csv example --keep legacy-tax --keep 'new-*' --keep 'holiday-*'
run example-follow/flags.csv example-follow --follow
diff expected out
