#!/bin/sh
# Tries --extras with real files: a writer that's slow, a visitor during updates, and a long list.
set -e
. "$(dirname "$0")/helpers.sh"
deadline=120

is_current() { cmp -s "m/incoming/$1" "m/public/$1"; }
has_every_trace() { diff -r m/incoming/trace m/public/trace > /dev/null 2>&1; }

mkdir -p m/incoming/trace
for n in $(seq 1000); do echo "$n" > "m/incoming/trace/$n"; done
(umask 077; printf one > m/incoming/README)
mkfifo m/incoming/pipe
echo secret > secret
ln -s "$PWD/secret" m/incoming/key

# There are more extras than files that it may have open.
ulimit -n 256
"$PROGRAM" m --settle 200ms --extras "README,key,pipe,$(seq -s , -f 'trace/%g' 1000)" 2> log &
watcher=$!
trap 'kill $watcher' EXIT

wait_for is_current README
wait_for has_every_trace
test "$(stat -c %a m/public/README)" = 644

exec 3<> m/incoming/README 4< m/public/README
printf two >&3
wait_for grep -qs 'README</code> is still being written' m/public/status.html
test "$(cat m/public/README)" = one
exec 3>&-
wait_for is_current README
test "$(cat <&4)" = one

# As with rsync --inplace -t, the size and the modification time stay the same.
printf six > m/incoming/README
touch -r m/public/README m/incoming/README
wait_for is_current README

rm m/incoming/README
wait_for test ! -e m/public/README

test ! -e m/public/key
test ! -e m/public/pipe
grep -q 'key</code> is unreadable' m/public/status.html
grep -q 'pipe</code> is here as a folder or a special file' m/public/status.html
if grep "$PWD" m/public/status.html || grep -m 3 trace/ log; then exit 1; fi
