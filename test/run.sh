#!/bin/sh
# Tests the output and exit codes of the built program, $PROGRAM. It runs in an empty folder.
set -eu

# Runs a command, saves what it prints in the files out and err, and checks its exit code.
expect_exit() {
  expected_code=$1
  shift
  code=0
  "$@" > out 2> err || code=$?
  if [ "$code" != "$expected_code" ]; then
    echo "$*: expected exit code $expected_code, but got $code: $(cat err)"
    exit 1
  fi
}

expect_text() {
  grep -qF -- "$2" "$1" || { echo "expected '$2' in $1, but got: $(cat "$1")"; exit 1; }
}

# Nothing listens at $URL.
echo "[{\"url\": \"$URL\", \"max_per_second\": 5}]" > servers
echo a > names
expect_exit 1 "$PROGRAM" servers names --attempts 1
expect_text out '"status":"unanswered"'
expect_text out '"failures":1,"requests":1'

# Errors are given up without waiting for the ceiling, which would outlast `timeout`.
refused() {
  error='not sent, because the connection failed: connection refused'
  echo "{\"name\":\"$1\",\"status\":\"unanswered\",\"server\":\"$URL/$2\",\"error\":\"$error\"}"
}

# Takes the server's path, its wait, how many requests it refused, and whether it's cached.
server() {
  times="\"estimate_ms\":300,\"variance_ms\":150,\"wait_ms\":$2"
  echo "{\"server\":\"$URL/$1\",$times,\"failures\":$3,\"requests\":$3,\"cached\":$4}"
}

entry() { echo "{\"url\": \"$URL/$1\", \"max_per_second\": 100}"; }
echo "[$(entry a)]" > one
echo "[$(entry a), $(entry b)]" > two

echo alpha | expect_exit 1 timeout 50 "$PROGRAM" one --attempts 1 --ceiling 1m
{ refused alpha a; server a 900 1 true; } | diff - out

printf 'alpha\nbeta\n' | expect_exit 1 timeout 50 "$PROGRAM" one --attempts 3 --ceiling 1m
{ refused alpha a; refused beta a; server a 900 6 true; } | diff - out

echo alpha | expect_exit 1 timeout 50 "$PROGRAM" two --attempts 1 --ceiling 1m --cache-size 1
{ refused alpha b; server a 900 1 false; server b 900 1 true; } | diff - out

expect_exit 0 timeout 50 "$PROGRAM" one --floor 30s --ceiling 1m < /dev/null
server a 30000 0 false | diff - out

# A report that can't be written isn't taken for a success.
if [ -c /dev/full ]; then
  expect_exit 3 sh -c '"$PROGRAM" one < /dev/null > /dev/full'
  expect_text err 'output was lost'
fi

expect_exit 2 "$PROGRAM" missing
expect_text err 'no such file or folder'

expect_exit 0 "$PROGRAM" --help
expect_text out usage
