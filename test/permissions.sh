#!/bin/sh
# Runs the built program, $PROGRAM, on files and folders that their owner can't read or write.
set -eu

# Root ignores permissions, so its watcher is started without that privilege. It stays the same user.
as_owner=
touch probe
chmod 0 probe
if test -r probe; then
  overrides=-dac_override,-dac_read_search
  as_owner="setpriv --bounding-set=$overrides --inh-caps=$overrides"
fi
if ! $as_owner test ! -r probe; then
  echo "this user can't be made to obey permissions" > "$SKIP_FILE"
  exit 0
fi

top=$PWD
watcher=
trap 'kill $watcher 2> /dev/null || true; chmod -R u+rwX "$top"' EXIT

# wait_for WORDS: waits up to 30 seconds for the watcher to print them.
wait_for() {
  for _ in $(seq 600); do
    if grep -qF "$1" out; then return; fi
    sleep 0.05
  done
  echo "the watcher never said: $1"
  cat out
  exit 1
}

# holds FILE TEXT
holds() { printf "$2" | cmp - "$1"; }

# prepare NAME [COMMANDS]: makes an exercise whose first check begins with the commands. Its second
# stage adds a line to src/a, and the files src/new and TASK.
prepare() {
  echo "$1"
  mkdir "$top/$1"
  cd "$top/$1"
  mkdir -p ex/1-one/checks ex/1-one/files/src ex/2-two/checks ex/2-two/files/src
  printf '#!/bin/sh\n%s\ngrep -q mine src/a\n' "${2:-}" > ex/1-one/checks/test
  printf '#!/bin/sh\nexit 7\n' > ex/2-two/checks/test
  chmod +x ex/*/checks/test
  printf 'a\n' > ex/1-one/files/src/a
  printf 'a\nb\n' > ex/2-two/files/src/a
  echo new > ex/2-two/files/src/new
  echo task > ex/2-two/files/TASK
  : > out
}

watch() { exec $as_owner timeout 120 "$PROGRAM" watch ex work session --settle 100ms > out 2>&1; }

# begin NAME [COMMANDS]: starts an interview, and waits for its first run of the checks.
begin() {
  prepare "$@"
  watch &
  watcher=$!
  wait_for 'exit code 1'
}

solve() { printf 'mine\na\n' > work/src/a; }

# Waits for the second stage's checks, which only run once it's all delivered.
finish() {
  wait_for 'exit code 7'
  kill $watcher
  wait $watcher 2> /dev/null || true
  test ! -e work/.unfold-draft
  test "$("$PROGRAM" timeline session | grep -c unlocked)" = 2

  # Wherever the second stage's files went, the candidate has changed nothing since.
  test "$("$PROGRAM" diff session 2 | tail -n +2)" = 'no changes'
}

finish_merged() {
  finish
  holds work/src/a 'mine\na\nb\n'
  holds work/src/new 'new\n'
  holds work/TASK 'task\n'
}

# refuses NAME COMMANDS: after the commands, the watcher doesn't start.
refuses() {
  prepare "$1"
  eval "$2"
  status=0
  (watch) || status=$?
  test $status = 1
  wait_for 'access is denied'
  test ! -e work/src
}

begin read-only-file
printf 'mine\na\n' > a
chmod 444 a
mv -f a work/src/a
finish_merged
test "$(stat -c %a work/src/a)" = 444

begin read-only-folder
chmod 555 work/src
solve
finish
holds work/src/a 'mine\na\n'
holds work/a.stage-2 'a\nb\n'
holds work/new.stage-2 'new\n'
grep -q "couldn't be written" work/a.stage-2.note
grep -q "couldn't be written" work/new.stage-2.note

begin read-only-top
chmod 555 work
solve
wait_for 'work/TASK": access is denied. Trying again'
holds work/src/a 'mine\na\n'
holds work/src/a.stage-2 'a\nb\n'
chmod 755 work
finish_merged

begin everything-read-only
chmod 555 work work/src
solve
wait_for 'access is denied. Trying again'
holds work/src/a 'mine\na\n'
chmod 755 work work/src
finish_merged

# Nothing unlocks on a copy that lacks some of the work, though the rest of it would pass.
for hidden in '200 data/notes' '300 data' '600 data'; do
  begin "unreadable $(echo "$hidden" | tr / -)"
  mkdir work/data
  echo notes > work/data/notes
  (cd work && chmod $hidden)
  solve
  wait_for "work/${hidden#* }\": access is denied. Trying again"
  sleep 0.5
  "$PROGRAM" timeline session | grep -q 'Passed 0 of 2'
  chmod 700 work/data work/data/notes
  finish_merged
  holds work/data/notes 'notes\n'
done

begin unreadable-top
chmod 0 work
wait_for '"work": access is denied. Trying again'
chmod 755 work
solve
finish_merged

begin unreadable-name-alongside
echo mine > work/TASK
echo secret > work/TASK.stage-2
chmod 0 work/TASK.stage-2
solve
finish
holds work/TASK 'mine\n'
holds work/TASK.stage-2-2 'task\n'
grep -qF TASK.stage-2-2 work/TASK.stage-2.note

begin unreadable-but-ignored
mkdir work/.git
touch work/debug.log
chmod 0 work/.git work/debug.log
solve
finish_merged

begin check-leaves-locked-folders 'mkdir -p a/b; touch a/b/c; chmod 0 a/b/c a/b; chmod 400 a; chmod 500 .'
solve
finish_merged

begin read-only-session
chmod 500 session
solve
wait_for 'session/state": access is denied. Trying again'
test ! -e work/TASK
chmod 700 session
finish_merged

refuses unreadable-later-stage 'chmod 0 ex/2-two/files/TASK'
refuses unreadable-checks 'chmod 0 ex/2-two/checks'
refuses read-only-work 'mkdir -m 555 work'
