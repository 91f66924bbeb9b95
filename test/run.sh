#!/bin/sh
# Runs the built program, with its C code in the sandbox, on a file and on a pipe.
set -eu
printf 'lanes 1 1\npaint A due 9\npaint B due 1\n' > shift
"$PROGRAM" shift > report
grep -qx '  differs: new B, old A, score +8 (spacing 0, lateness +8, holds 0)' report
grep -qx 'released: 2 of 2' report

status=0
{ cat shift; echo 'hold A seats'; } | "$PROGRAM" - > report || status=$?
test "$status" = 1
grep -qx 'stranded: A in lane 1, held for seats' report

# A run that loses its report, or can't write its handover, changes no file.
mkdir kept
"$PROGRAM" --handover kept/buffer shift > report
cp kept/buffer before
printf 'lanes 1 1\ncall\n' > next

status=0
"$PROGRAM" --from kept/buffer --handover kept/buffer next >&- || status=$?
test "$status" = 101

status=0
"$PROGRAM" --from kept/buffer --handover kept next > report || status=$?
test "$status" = 2
test ! -s report
cmp before kept/buffer
test "$(ls -A kept)" = buffer

# Nor does one that forgets --from, even through a link. A pipe isn't searched for bodies.
ln -s kept/buffer link
mkfifo pipe
for name in kept/buffer link pipe; do
  status=0
  "$PROGRAM" --handover $name next > report || status=$?
  test "$status" = 2
  test ! -s report
done
cmp before kept/buffer
test "$(ls -A kept)" = buffer
"$PROGRAM" --handover /dev/null shift > report

# Runs that hand over to one file at once leave the whole of one handover there.
printf 'calls 0\nend\n' > empty
runs=
for body in A B C D; do
  printf 'lanes 1\npaint %s due 1\nhold %s seats\n' $body $body > $body.shift
  "$PROGRAM" --from empty --handover kept/buffer $body.shift > $body.report &
  runs="$runs $!"
done
for run in $runs; do wait "$run"; done
body=$(sed -n 's/^body \(.\) .*/\1/p' kept/buffer)
printf 'calls 0\nbody %s in 1 due 1\nhold %s seats\nend\n' "$body" "$body" | cmp - kept/buffer
