#!/bin/sh
# Tests the output and exit codes of the built program, $PROGRAM. It runs in an empty folder.
# Nothing listens at $URL, so every server here refuses connections.
set -eu

# --- Running the program

# Takes the exit code to expect, and then the program's arguments. What it prints goes to the files
# out and err.
expect_exit() { expect_exit_writing_to out "$@"; }

expect_exit_writing_to() {
  file=$1 expected_code=$2
  shift 2
  code=0
  timeout 50 "$PROGRAM" "$@" > "$file" 2> err || code=$?
  if [ "$code" != "$expected_code" ]; then
    echo "$*: expected exit code $expected_code, but got $code: $(cat err)"
    exit 1
  fi
}

expect_text() {
  grep -qF -- "$2" "$1" || { echo "expected '$2' in $1, but got: $(cat "$1")"; exit 1; }
}

# Takes words that the message has to have, and then the program's arguments.
expect_refusal() {
  words=$1
  shift
  echo alpha | expect_exit 2 "$@"
  expect_text err "$words"
  diff /dev/null out
}

# --- Writing its input and its expected output

# A server in the list. Takes its path, and then NAME=VALUE for each setting that differs.
entry() (
  path=$1 limit=100 origin=
  shift
  for setting; do export "$setting"; done
  echo "{\"url\": \"$URL/$path\", \"max_per_second\": $limit${origin:+, \"origin\": $origin}}"
)

# The report's line for a server whose requests all failed. Takes its path, and settings as above.
server() (
  path=$1 requests=1 estimate=300 variance=150 wait=900 cached=true lacked=
  shift
  for setting; do export "$setting"; done
  times="\"estimate_ms\":$estimate,\"variance_ms\":$variance,\"wait_ms\":$wait"
  counts="\"failures\":$requests,\"requests\":$requests"
  echo "{\"server\":\"$URL/$path\",$times,$counts,\"cached\":$cached${lacked:+,\"lacked\":$lacked}}"
)

# The report's line for a name. Takes the name, and the path of the last server that was asked.
unanswered() {
  error='not sent, because the connection failed: connection refused'
  printf '{"name":"%s","status":"unanswered","server":"%s","error":"%s"}\n' "$1" "$URL/$2" "$error"
}

echo "[$(entry a)]" > one
echo "[$(entry a), $(entry b)]" > two
echo "[$(entry a), $(entry b), $(entry c)]" > three

# --- Reading names

echo "[{\"url\": \"$URL\", \"max_per_second\": 5}]" > no_path
echo a > names
expect_exit 1 no_path names --attempts 1
expect_text out '"status":"unanswered"'
expect_text out '"failures":1,"requests":1'

printf 'alpha\nbeta\nalpha\n' | expect_exit 1 one --attempts 2 --parallel 1 --ceiling 500ms
{ unanswered alpha a; unanswered beta a; server a requests=4 wait=500; } | diff - out

printf '  beta \r\n\r\nalpha\r\nbeta\r\nBeta' > untidy
echo gamma | expect_exit 1 one untidy --attempts 1
{ unanswered beta a; unanswered alpha a; unanswered Beta a; server a requests=3; } | diff - out

echo "[$(entry 'a/?key=1')]" > with_query
printf '@scope/pkg\nsay "hi"\n' | expect_exit 1 with_query - --attempts 1
{
  unanswered @scope/pkg 'a/?key=1'; unanswered 'say \"hi\"' 'a/?key=1'
  server 'a/?key=1' requests=2
} | diff - out

# --- The options set the first wait

printf '\n  \n' | expect_exit 0 one --initial-estimate 5ms --floor 1ms
server a requests=0 estimate=5 variance=2.5 wait=15 cached=false | diff - out

echo alpha | expect_exit 1 one --initial-estimate 1m --floor 50ms --ceiling 50ms
{ unanswered alpha a; server a requests=4 estimate=60000 variance=30000 wait=50; } | diff - out

expect_exit 0 one --floor 30s --ceiling 1m < /dev/null
server a requests=0 wait=30000 cached=false | diff - out

echo alpha | expect_exit 1 two --attempts 2 --cache-size 1 --initial-estimate 100ms
{
  unanswered alpha b
  server a requests=2 estimate=100 variance=50 wait=300 cached=false
  server b requests=2 estimate=100 variance=50 wait=300
} | diff - out

# --- Errors are given up without waiting for the ceiling, which would outlast `timeout`

echo alpha | expect_exit 1 one --attempts 1 --ceiling 1m
{ unanswered alpha a; server a; } | diff - out

printf 'alpha\nbeta\n' | expect_exit 1 one --attempts 3 --ceiling 1m
{ unanswered alpha a; unanswered beta a; server a requests=6; } | diff - out

echo alpha | expect_exit 1 two --attempts 1 --ceiling 1m --cache-size 1
{ unanswered alpha b; server a cached=false; server b; } | diff - out

# --- When every server is failing, each still gets every name, whatever the cache and the limits

printf 'alpha\nbeta\n' | expect_exit 1 three --attempts 1 --parallel 1 --cache-size 2
{
  unanswered alpha c; unanswered beta c
  server a requests=2 cached=false; server b requests=2; server c requests=2
} | diff - out

echo "[$(entry m1)$(for n in $(seq 2 17); do echo ", $(entry "m$n")"; done)]" > seventeen
printf 'alpha\nbeta\n' | expect_exit 1 seventeen --attempts 1 --parallel 1
{
  unanswered alpha m17; unanswered beta m17
  server m1 requests=2 cached=false
  for n in $(seq 2 17); do server "m$n" requests=2; done
} | diff - out

echo "[$(entry a limit=1), $(entry b limit=1)]" > two_limited
printf 'alpha\nbeta\ngamma\n' | expect_exit 1 two_limited --attempts 1 --parallel 1 --cache-size 1
{
  unanswered alpha b; unanswered beta b; unanswered gamma b
  server a requests=3 cached=false; server b requests=3
} | diff - out

echo "[$(entry a limit=1)]" > one_limited
printf 'alpha\nbeta\n' | expect_exit 1 one_limited --attempts 2 --parallel 128
{ unanswered alpha a; unanswered beta a; server a requests=4; } | diff - out

# --- With --confirm or an origin, each server's line ends with how many records it lacked

echo alpha | expect_exit 1 one --confirm 1 --initial-estimate 100ms
{
  unanswered alpha a
  server a requests=4 estimate=100 variance=50 wait=300 lacked=0
} | diff - out

echo alpha | expect_exit 1 two --confirm 2 --attempts 1
{ unanswered alpha b; server a lacked=0; server b lacked=0; } | diff - out

echo alpha | expect_exit 1 three --confirm all --attempts 1
{ unanswered alpha c; server a lacked=0; server b lacked=0; server c lacked=0; } | diff - out

expect_exit 0 one --confirm all < /dev/null
server a requests=0 cached=false lacked=0 | diff - out

echo "[$(entry a), $(entry b), $(entry c origin=true)]" > with_origin
echo alpha | expect_exit 1 with_origin --attempts 1
{ unanswered alpha c; server a lacked=0; server b lacked=0; server c lacked=0; } | diff - out

echo "[$(entry a origin=false), $(entry b)]" > no_origin
echo alpha | expect_exit 1 no_origin --attempts 1
{ unanswered alpha b; server a; server b; } | diff - out

# --- The fewest and the most redirects that can be allowed

echo alpha | expect_exit 1 one --redirects 0 --attempts 1
{ unanswered alpha a; server a; } | diff - out

echo alpha | expect_exit 1 two --redirects 10 --confirm 2 --attempts 1
{ unanswered alpha b; server a lacked=0; server b lacked=0; } | diff - out

# --- Bad options and inputs are refused

echo "[$(entry a), $(entry b origin=true)]" > two_with_origin
expect_refusal confirm two_with_origin --confirm 3
expect_refusal confirm two --confirm 0
expect_refusal redirects one --redirects 11
expect_refusal redirects one --redirects all
expect_refusal 'no such file or folder' missing

echo "[$(entry a origin='"maybe"')]" > unsure
expect_refusal origin unsure

echo "[$(entry '~b'), $(entry %7Eb)]" > twice
expect_refusal same twice

echo "[$(entry 'a?key=1'), $(entry b), $(entry 'a/?key=2')]" > two_queries
expect_refusal same two_queries

echo "[$(entry 'a#top')]" > with_anchor
expect_refusal fragment with_anchor

printf 'alpha\n%%2e%%2e\nbeta\n' | expect_exit 2 one
expect_text err 'line 2'
diff /dev/null out

# --- A report that can't be written isn't taken for a success

if [ -c /dev/full ]; then
  expect_exit_writing_to /dev/full 3 one < /dev/null
  expect_text err 'output was lost'
fi

# --- Help

expect_exit 0 --help
expect_text out usage
