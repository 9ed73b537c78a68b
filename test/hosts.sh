#!/bin/sh
# Builds the library for C, and runs its callers. It runs in the project's folder.
set -eu

stet build --lib c thrust.stet -o dist/c

compile() {
  cc -O2 -Wall -Wextra -Werror -iquote dist/c "$@" dist/c/libthrust.a -lm
}

compile hosts/c/example.c -o dist/example
dist/example > dist/example.txt
diff test/example.txt dist/example.txt

compile hosts/c/dock.c hosts/c/docking.c hosts/c/ferry.c -o dist/dock
dist/dock failure > dist/dock.txt
grep -q 'THRUSTER FAILED$' dist/dock.txt
grep -q 'alongside$' dist/dock.txt

# The log has the draw and the budget, with the alarm while the generator is out and not after.
dist/dock generator > dist/dock.txt
grep -q ' 400    400  SHORT OF POWER  PUSH GIVEN UP$' dist/dock.txt
grep -q ' 2400  alongside$' dist/dock.txt

compile hosts/c/docking_test.c hosts/c/docking.c hosts/c/ferry.c -o dist/docking_test
dist/docking_test

compile hosts/c/interface_test.c hosts/c/ferry.c -o dist/interface_test
dist/interface_test

# README.md's examples run as shown. The library is built already.
blocks() { sed -n "/^\`\`\`$1\$/,/^\`\`\`\$/p" README.md | grep -v '^```'; }
blocks c > dist/first.c
blocks sh | grep -v '^stet build' | sh -e > dist/readme.txt
blocks text | diff - dist/readme.txt
