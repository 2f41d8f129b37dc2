#!/bin/sh
# Tests the output and exit codes of the built program, $PROGRAM. It runs in an empty folder.
set -eu

# Runs a command, saves what it prints in the files out and err, and checks its exit code.
expect_exit() {
  expected_code=$1
  shift
  code=0
  "$@" > out 2> err || code=$?
  if [ "$code" != "$expected_code" ]; then
    echo "$*: expected exit code $expected_code, but got $code: $(cat err)"
    exit 1
  fi
}

expect_text() {
  grep -qF -- "$2" "$1" || { echo "expected '$2' in $1, but got: $(cat "$1")"; exit 1; }
}

printf 'proposal a: Yes\npoint b: No\n  challenges a\n' > in
expect_exit 0 "$PROGRAM" in --text
expect_text out 'answered    a: answered by b'

expect_exit 0 "$PROGRAM" -o map.svg < in
expect_text map.svg "id='point-a' class='card answered'"

expect_exit 2 "$PROGRAM" -o in < in
expect_text err "would overwrite 'in'"
expect_text in 'proposal a: Yes'

# Another name for the debate is still the debate.
ln -s in soft
ln in hard
for name in soft hard; do
  expect_exit 2 "$PROGRAM" in -o "$name"
  expect_text err "would overwrite '$name'"
  expect_exit 2 "$PROGRAM" "$name" -o in
  expect_text err "would overwrite 'in'"
  expect_text in 'proposal a: Yes'
done

# So is the file that a pipe was filled from.
expect_exit 2 sh -c 'cat in | "$PROGRAM" -o in'
expect_text err "would overwrite 'in'"
expect_text in 'proposal a: Yes'

# Devices and pipes are written to, and so is a standard stream that's redirected to a file.
expect_exit 0 "$PROGRAM" in -o /dev/null
mkfifo pipe
timeout 60 cat pipe > piped &
expect_exit 0 "$PROGRAM" in --text -o pipe
wait
expect_text piped 'answered    a: answered by b'

ln -s /dev/stdout stream
for name in /dev/stdout /dev/stderr /dev/fd/1 stream; do
  echo 'Minutes' > log
  expect_exit 0 sh -c '"$PROGRAM" in --text -o "$0" >> log 2>&1' "$name"
  expect_text log 'Minutes'
  expect_text log 'answered    a: answered by b'
done

expect_exit 2 sh -c '"$PROGRAM" in -o log >> log'
expect_text log 'Minutes'
expect_exit 2 sh -c '"$PROGRAM" in -o /dev/stdout >> in'

echo 'supports a' > wrong
expect_exit 1 "$PROGRAM" wrong
expect_text err 'line 1'

expect_exit 2 "$PROGRAM" missing
expect_text err 'no such file or folder'

# An output that can't be written exits with 3, whatever is wrong and however the debate came.
ln -s loop loop
mkdir folder
for name in loop loop/map missing/map in/map folder "$(printf '%0300d' 0)"; do
  for command in '"$PROGRAM" in -o "$0"' '"$PROGRAM" -o "$0" < in' 'cat in | "$PROGRAM" -o "$0"'; do
    expect_exit 3 sh -c "$command" "$name"
    expect_text err "couldn't write the output"
  done
done

expect_exit 0 "$PROGRAM" --help
expect_text out usage
expect_text out '--width PIXELS'
expect_text out 'refusal'
expect_text out '--first NAME'
