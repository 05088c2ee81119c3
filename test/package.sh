#!/bin/sh
# Adds the library to another project, as its user would, and runs the demo there.
set -e

project=$(dirname "$0")/..
stet new user tool empty
cd user
stet add "$project/src/resplit" couple/resplit
sed 's#/src/resplit#couple/resplit#' "$project/demo/library.stet" > src/main.stet
stet run > out

diff - out <<END
The first partner owes 2400.00.
2026-01: 1900.00 and 100.00
2026-02: 1900.00 and 100.00
2026-03: 1900.00 and 100.00
2026-04: 1500.00 and 500.00
END
