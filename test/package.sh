#!/bin/sh
# Adds the library to a new project, as the README says to, and runs the demo there. It starts in an
# empty folder.
set -eu
top=$(cd "$(dirname "$0")/.." && pwd)

stet new user tool empty
cd user
stet add "$top" museum/rationing
sed 's|^import \.\./rationing |import museum/rationing |' "$top/examples/demo.stet" > src/main.stet
stet run src/main.stet > out
printf 'gala: shortened\n120 turns\nlimited by the gear\n' | diff - out
