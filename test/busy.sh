#!/bin/sh
# Runs the built program, $PROGRAM, beside a program that keeps making and removing an ignored file.
set -eu

mkdir -p ex/1-one/checks work/db work/lib
printf '#!/bin/sh\n' > ex/1-one/checks/test
chmod +x ex/1-one/checks/test
echo '*-journal' > ex/ignore

# Enough work that the file comes and goes during every copy.
(cd work/lib && touch $(seq 5000))
timeout 40 sh -c 'while :; do : > work/db/data-journal; rm work/db/data-journal; done' &
database=$!
trap 'kill $database 2> /dev/null || true' EXIT

timeout 30 "$PROGRAM" watch ex work session --settle 100ms
