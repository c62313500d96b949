#!/bin/sh
# Tests the output and exit codes of the built program, $PROGRAM. It runs in an empty folder.
set -eu

# Runs a command, saves what it prints in the files out and err, and checks its exit code.
expect_exit() {
  expected_code=$1
  shift
  code=0
  "$@" > out 2> err || code=$?
  if [ "$code" != "$expected_code" ]; then
    echo "$*: expected exit code $expected_code, but got $code: $(cat err)"
    exit 1
  fi
}

expect_text() {
  grep -qF -- "$2" "$1" || { echo "expected '$2' in $1, but got: $(cat "$1")"; exit 1; }
}

# Nothing listens at $URL.
echo "[{\"url\": \"$URL\", \"max_per_second\": 5}]" > servers
echo a > names
expect_exit 1 "$PROGRAM" servers names --attempts 1
expect_text out '"status":"unanswered"'
expect_text out '"failures":1,"requests":1'

# Errors are given up without waiting for the ceiling, which would outlast `timeout`.
refused() {
  error='not sent, because the connection failed: connection refused'
  echo "{\"name\":\"$1\",\"status\":\"unanswered\",\"server\":\"$URL/$2\",\"error\":\"$error\"}"
}

# Takes the server's path, its wait, how many requests it refused, whether it's cached, and its
# estimate if that isn't 300.
server() {
  estimate=${5:-300}
  times="\"estimate_ms\":$estimate,\"variance_ms\":$((estimate / 2)),\"wait_ms\":$2"
  echo "{\"server\":\"$URL/$1\",$times,\"failures\":$3,\"requests\":$3,\"cached\":$4}"
}

# Takes the server's path, and its limit if that isn't 100.
entry() { echo "{\"url\": \"$URL/$1\", \"max_per_second\": ${2:-100}}"; }
echo "[$(entry a)]" > one
echo "[$(entry a), $(entry b)]" > two

echo alpha | expect_exit 1 timeout 50 "$PROGRAM" one --attempts 1 --ceiling 1m
{ refused alpha a; server a 900 1 true; } | diff - out

printf 'alpha\nbeta\n' | expect_exit 1 timeout 50 "$PROGRAM" one --attempts 3 --ceiling 1m
{ refused alpha a; refused beta a; server a 900 6 true; } | diff - out

echo alpha | expect_exit 1 timeout 50 "$PROGRAM" two --attempts 1 --ceiling 1m --cache-size 1
{ refused alpha b; server a 900 1 false; server b 900 1 true; } | diff - out

expect_exit 0 timeout 50 "$PROGRAM" one --floor 30s --ceiling 1m < /dev/null
server a 30000 0 false | diff - out

# When every server is failing, each still gets every name, whether or not it's in the cache.
one_by_one() { expect_exit 1 timeout 50 "$PROGRAM" "$@" --attempts 1 --parallel 1; }

echo "[$(entry a), $(entry b), $(entry c)]" > three
printf 'alpha\nbeta\n' | one_by_one three --cache-size 2
{
  refused alpha c; refused beta c
  server a 900 2 false; server b 900 2 true; server c 900 2 true
} | diff - out

echo "[$(entry m1)$(for n in $(seq 2 17); do echo ", $(entry "m$n")"; done)]" > seventeen
printf 'alpha\nbeta\n' | one_by_one seventeen
{
  refused alpha m17; refused beta m17
  server m1 900 2 false
  for n in $(seq 2 17); do server "m$n" 900 2 true; done
} | diff - out

echo alpha | expect_exit 1 timeout 50 "$PROGRAM" two --attempts 2 --cache-size 1 \
  --initial-estimate 100ms
{ refused alpha b; server a 300 2 false 100; server b 300 2 true 100; } | diff - out

echo "[$(entry a 1), $(entry b 1)]" > limited
printf 'alpha\nbeta\ngamma\n' | one_by_one limited --cache-size 1
{
  refused alpha b; refused beta b; refused gamma b
  server a 900 3 false; server b 900 3 true
} | diff - out

# With --confirm or an origin, each server's line ends with how many records it lacked.
lacked_none() { server "$@" | sed 's/}$/,"lacked":0}/'; }

# Takes the server's path, and the JSON for whether it's an origin.
marked() { entry "$1" | sed "s/}\$/, \"origin\": $2}/"; }

echo alpha | expect_exit 1 timeout 50 "$PROGRAM" two --confirm 2 --attempts 1
{ refused alpha b; lacked_none a 900 1 true; lacked_none b 900 1 true; } | diff - out

echo "[$(entry a), $(entry b), $(marked c true)]" > with_origin
echo alpha | expect_exit 1 timeout 50 "$PROGRAM" with_origin --attempts 1
{ refused alpha c; for path in a b c; do lacked_none $path 900 1 true; done; } | diff - out

echo "[$(marked a false), $(entry b)]" > no_origin
echo alpha | expect_exit 1 timeout 50 "$PROGRAM" no_origin --attempts 1
{ refused alpha b; server a 900 1 true; server b 900 1 true; } | diff - out

expect_exit 0 "$PROGRAM" one --confirm all < /dev/null
lacked_none a 900 0 false | diff - out

# Takes a word that the message has to have, and then the arguments.
expect_refusal() {
  word=$1
  shift
  echo alpha | expect_exit 2 "$PROGRAM" "$@"
  expect_text err "$word"
  diff /dev/null out
}

echo "[$(entry a), $(marked b true)]" > two_with_origin
expect_refusal confirm two_with_origin --confirm 3
expect_refusal confirm two --confirm 0

echo "[$(marked a '"maybe"')]" > unsure
expect_refusal origin unsure

echo alpha | expect_exit 1 timeout 50 "$PROGRAM" one --redirects 0 --attempts 1
{ refused alpha a; server a 900 1 true; } | diff - out

echo alpha | expect_exit 1 timeout 50 "$PROGRAM" two --redirects 10 --confirm 2 --attempts 1
{ refused alpha b; lacked_none a 900 1 true; lacked_none b 900 1 true; } | diff - out

expect_refusal redirects one --redirects 11
expect_refusal redirects one --redirects all

# Every name has all of its attempts at servers that refuse connections, whatever the options.
echo alpha | expect_exit 1 timeout 50 "$PROGRAM" three --confirm all --attempts 1
{ refused alpha c; for path in a b c; do lacked_none $path 900 1 true; done; } | diff - out

echo alpha | expect_exit 1 timeout 50 "$PROGRAM" one --confirm 1 --initial-estimate 100ms
{ refused alpha a; lacked_none a 300 4 true 100; } | diff - out

echo "[$(entry a 1)]" > one_limited
printf 'alpha\nbeta\n' | expect_exit 1 timeout 50 "$PROGRAM" one_limited --attempts 2 --parallel 128
{ refused alpha a; refused beta a; server a 900 4 true; } | diff - out

printf 'alpha\nbeta\nalpha\n' |
  expect_exit 1 timeout 50 "$PROGRAM" one --attempts 2 --parallel 1 --ceiling 500ms
{ refused alpha a; refused beta a; server a 500 4 true; } | diff - out

# One name that can't be sent refuses the batch, and so does a server that's listed twice.
printf 'alpha\n%%2e%%2e\nbeta\n' | expect_exit 2 "$PROGRAM" one
expect_text err 'line 2'
diff /dev/null out

echo "[$(entry '~b'), $(entry %7Eb)]" > twice
echo alpha | expect_exit 2 "$PROGRAM" twice
diff /dev/null out

# A report that can't be written isn't taken for a success.
if [ -c /dev/full ]; then
  expect_exit 3 sh -c '"$PROGRAM" one < /dev/null > /dev/full'
  expect_text err 'output was lost'
fi

expect_exit 2 "$PROGRAM" missing
expect_text err 'no such file or folder'

expect_exit 0 "$PROGRAM" --help
expect_text out usage
