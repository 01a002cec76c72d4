#!/bin/sh
# Runs the built program, $PROGRAM, on large and awkward inputs. It starts in an empty folder.
set -eu

repeat() { awk -v count="$1" -v text="$2" 'BEGIN { for (i = 0; i < count; i++) printf text, i }'; }

# Checks a file with any option, and compares the exit code and the number of dead ranges.
expect() {
  code=0
  timeout 60 "$PROGRAM" flags.csv "$1" ${4-} > out 2> err || code=$?
  dead=$(grep -c ': dead code: ' out || true)
  if [ "$code $dead" != "$2 $3" ]; then
    echo "$1: expected exit code $2 and $3 dead ranges, but got $code and $dead: $(cat err)"
    exit 1
  fi
}

{ printf 'flag,test,live\non,on,on\noff,off,off\nbeta,on,5%%\nstaged,on,off\n'; repeat 10000 'flag-%d,on,on\n'; } > flags.csv

repeat 50000 'function f%d() {\n  if (isEnabled("on")) {\n    a()\n  } else {\n    b()\n  }\n}\n' > long.js
expect long.js 1 50000

# No flag is left to retire, and most of the patterns match nothing.
set -f
expect long.js 0 0 "$(repeat 2000 '--keep spare-%d-* ') --keep flag-* --keep on --keep off"
set +f

repeat 50000 'if(isEnabled("off")){a(%d)}b();' > one-line.js
expect one-line.js 1 50000

{ repeat 2000 'if (isEnabled("beta") && x == %d) { a() } else '; echo 'if (isEnabled("off")) b()'; } > chain.js
expect chain.js 1 1

{ printf 'if (('; repeat 3000 'x == %d || '; echo 'y) && isEnabled("off")) a()'; } > wide.js
expect wide.js 1 1

{ repeat 990 'if (isEnabled("staged")) { a(%d)\n'; echo 'if (!isEnabled("staged")) b()'; repeat 990 '} // %d\n'; } > deep.js
expect deep.js 1 1

{ echo 'if (isEnabled(L"off"))'; repeat 50000 'do // %d\n'; echo 'a();'; repeat 50000 'while (x == %d);\n'; } > bare.cpp
expect bare.cpp 1 1
grep -q '^bare.cpp:2-100002: dead code' out

{ printf 'if ('; repeat 2000 'x == %d && flags[f()].isEnabled("off") || '; echo 'false) a()'; } > calls.js
expect calls.js 1 1
grep -q ' (drops a call inside a flag test)$' out

# Each of these is tried as a JSX element.
{ repeat 50000 'x = <any>y; if (isEnabled("off")) { z = <T>f(%d) }\n'; } > casts.ts
expect casts.ts 1 50000

{ repeat 300 'f = <T>(x: T) => { a(%d)\n'; echo 'if (isEnabled("off")) b()'; repeat 300 '} // %d\n'; } > generics.ts
expect generics.ts 1 1

repeat 50000 '#define A%d(u) if (isEnabled("typo", &u)) {\n#if FLAG_on\n#endif\n' > macros.h
expect macros.h 1 0 '--prefix FLAG_'
[ "$(grep -c 'unknown flag' out) $(grep -c 'tested at' out)" = '50000 50000' ]

repeat 50000 'void f%d() { if (!FLAG_staged) { load(&FLAG_staged); if (FLAG_staged) a(); } }\n' > changes.c
{ printf 'if (FLAG_staged) { f('; repeat 50000 'x == %d ? FLAG_staged : a, '; echo 'b); if (!FLAG_staged) a(); }'; } >> changes.c
expect changes.c 1 1 '--prefix FLAG_'

repeat 50000 'if\343\200\200(!await\343\200\200isEnabled("on"))\343\200\200a(%d)\n' > spaces.js
expect spaces.js 1 50000

repeat 100000 'if (x == %d) ' > too-deep.js
echo 'a()' >> too-deep.js
expect too-deep.js 2 0
grep -q 'nested too deeply' err
expect too-deep.js 2 0 --follow

repeat 50000 'function f%d() { const x = isEnabled("off"); if (x) a() }\n' > variables.js
expect variables.js 1 50000 --follow

{ repeat 50000 'class A%d { const string X = "off"; void F() { if (IsEnabled(X)) A(); } }\n'; } > constants.cs
expect constants.cs 1 50000 --follow

# Each of these has one very long clause.
{ printf 'f('; repeat 50000 '(a): T => %d,\n'; echo ')'; } > arrows.ts
expect arrows.ts 1 0 --follow

{ printf 'var '; repeat 50000 'a%d, '; echo 'b int'; } > names.go
expect names.go 1 0 --follow

{ printf 'fn f<'; repeat 50000 'A%d, '; echo 'B>() {}'; } > types.rs
expect types.rs 1 0 --follow
