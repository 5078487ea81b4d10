#!/bin/sh
# Runs the built program, $PROGRAM, with real files, processes and signals, in an empty folder.
set -eu

# wait_for TEST...: waits up to 30 seconds for the test to pass.
wait_for() {
  for _ in $(seq 300); do
    if "$@"; then return; fi
    sleep 0.1
  done
  echo "still not true: $*"
  cat out
  exit 1
}

# check STAGE NAME COMMANDS
check() {
  mkdir -p "ex/$1/checks" "ex/$1/files"
  printf '#!/bin/sh\n%s\n' "$3" > "ex/$1/checks/$2"
  chmod +x "ex/$1/checks/$2"
}

start() {
  "$PROGRAM" watch ex work session --settle 100ms --timeout 3s > out 2>&1 &
  watcher=$!
}

is_gone() { ! kill -0 "$1" 2> /dev/null; }

# The first check passes, but leaves a process running and tampers with its files.
check 1-one a-meddle 'sleep 600 & echo $! > "$TOP/leftover"; echo "one() { echo 1; }" > lib.sh; touch litter'
check 1-one b-test '. ./lib.sh; test ! -e litter && answer=$(one) && echo "got $answer" && test "$answer" = 1'
check 2-two test '. ./lib.sh; test "$(one)$(two)" = 12'
printf 'one() {\n  echo todo\n}\n' > ex/1-one/files/lib.sh
printf 'one() {\n  echo todo\n}\n\ntwo() {\n  echo todo\n}\n' > ex/2-two/files/lib.sh
export TOP="$PWD"

start
trap 'kill $watcher 2> /dev/null || true' EXIT
wait_for grep -q '| got todo' out
test "$(ls -A work)" = lib.sh
wait_for is_gone "$(cat leftover)"

# Code that never ends is stopped, by the time limit or by a signal to the watcher.
printf 'echo $$ > "$TOP/spinner"; while :; do sleep 1; done\n' > work/lib.sh
wait_for grep -q 'b-test ran out of time' out
rm spinner
touch work/lib.sh
wait_for test -s spinner
kill -TERM $watcher
status=0
wait $watcher || status=$?
test $status = 143
wait_for is_gone "$(cat spinner)"

# A slow save isn't checked halfway, though its first half would fail.
printf 'one() {\n  echo wrong\n}\n' > work/lib.sh
start
wait_for grep -q '| got wrong' out
{ printf 'one() {\n  echo half\n}\n'; sleep 1; printf '\none() {\n  echo 1\n}\n'; } > work/lib.sh
wait_for grep -q '^two' work/lib.sh
if grep 'got half' out; then exit 1; fi

sed -i 's/echo todo/echo 2/' work/lib.sh
wait_for grep -q 'Every stage is passed' out
wait $watcher
"$PROGRAM" timeline session > timeline
grep -q 'Passed 2 of 2 stages' timeline
test "$(grep -c unlocked timeline)" = 2
test "$(grep -c 'ran out of time' timeline)" = 1
