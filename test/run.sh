#!/bin/sh
# Runs the built program, $PROGRAM, on a simulated run whose decay constant is 500 per second.
set -eu

# Runs the program on a file, saves what it prints in out and err, and checks its exit code.
# Usage: expect_exit CODE FILE [FIT_TO [DEAD_TIME]]
expect_exit() {
  code=0
  "$PROGRAM" "$2" --gate 4us --dead-time "${4:-2us}" --fit-from 16us --fit-to "${3:-50ms}" > out 2> err || code=$?
  test "$code" = "$1" || { echo "$2: expected exit code $1, but got $code: $(cat err)"; exit 1; }
}

expect_text() {
  grep -qF -- "$2" "$1" || { echo "expected '$2' in $1, but got: $(cat "$1")"; exit 1; }
}

python3 "$(dirname "$0")/../tools/simulate.py" 300 > demo.run
expect_exit 0 demo.run
expect_text out 'Fitted to 12 widths, from 16 to 32768 us'
awk '$1 == "alpha" { ok = $5 < 10 && ($3 - 500) ^ 2 < (3 * $5) ^ 2 } END { exit !ok }' out

# Each fitted point is near the corrected curve.
awk 'NF == 7 && $7 + 0 > 0 && ($5 - $7) ^ 2 < (3 * $6) ^ 2 { near++ } END { exit near != 12 }' out

expect_exit 1 demo.run 32us
expect_text err 'no decay constant'
expect_text out 'Y_corrected'

# A wrong dead time puts the narrow gates above the fitted curve, or below it.
expect_exit 1 demo.run 50ms 3us
expect_text err 'the fitted curve misses the point at 16 us by 22.4 errors'
expect_exit 1 demo.run 50ms 0
expect_text err 'the fitted curve misses the point at 16 us by 50.4 errors'

# Writes the run with a pause put in. Usage: pause AFTER_EVENT SECONDS
pause() {
  python3 -c '
import array, sys
after, seconds = map(int, sys.argv[1:])
run = array.array("q", sys.stdin.buffer.read())
run[after:] = array.array("q", (timestamp + seconds * 10**9 for timestamp in run[after:]))
run.tofile(sys.stdout.buffer)' "$@" < demo.run
}

pause 594182 300 > paused.run
expect_exit 1 paused.run
expect_text err 'no decay constant: the run has a pause of 300.00035521 s after event 594182, at 149.999366225 s'

# A stretch from one event to another gives what cutting the file by hand does.
head -c $((594182 * 8)) paused.run > before.run
tail -c +$((594182 * 8 + 1)) paused.run > after.run
options='--gate 4us --dead-time 2us --fit-from 16us --fit-to 50ms'
expect_exit 0 before.run
"$PROGRAM" paused.run $options --stop 149.999366225s | cmp - out
expect_exit 0 after.run
"$PROGRAM" paused.run $options --start 449.999721435s | cmp - out

# The first timestamp is an hour before the rest.
pause 1 3600 > stray.run
expect_exit 1 stray.run
expect_text err 'the run has a pause of 3600.000115242 s after event 1, at 0 s'

{ cat demo.run; head -c 8 demo.run; } > last.run
expect_exit 2 last.run
expect_text err "event $(($(wc -c < demo.run) / 8 + 1)) is earlier than the one before it"

cat demo.run demo.run > twice.run
expect_exit 2 twice.run
expect_text err "event $(($(wc -c < demo.run) / 8 + 1)) is earlier than the one before it"

# The C layer maps a run and doesn't copy it, so it can open a terabyte at once.
# This one is a 1 and then a hole, so it takes no room on disk and is refused at its second event.
python3 -c 'with open("huge.run", "wb") as file: file.write(b"\1"); file.truncate(1 << 40)'
expect_exit 2 huge.run
expect_text err 'event 2 is earlier than the one before it'
rm huge.run

# This name is in Latin-1, which isn't UTF-8.
latin=$(printf 'r\351acteur.run')
cp demo.run "$latin"
expect_exit 0 "$latin"

expect_exit 2 missing.run
expect_text err 'No such file'

mkfifo pipe
expect_exit 2 pipe
expect_text err "isn't a regular file"
