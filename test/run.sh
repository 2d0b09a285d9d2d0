#!/bin/bash
# Talks to the built server over real sockets. The test runner sets PROGRAM and PORT.
set -e
trap 'kill "$pid" 2> /dev/null || true' EXIT

secret=0123456789abcdef
export TOKENS="lessor:lessor-$secret,db:db-$secret,sbb:sbb-$secret"

start_server() {
  exec 4< <(exec "$PROGRAM" --listen "127.0.0.1:$PORT")
  pid=$!
  read -r -t 30 _ <&4
}

# Signs in as $1 and sends the request $2. The other arguments are the lines that must come back.
check() {
  local party=$1 request=$2 expected line
  shift 2
  exec 3<> "/dev/tcp/127.0.0.1/$PORT"
  printf 'LOGIN %s\n%s\n' "$party-$secret" "$request" >&3
  for expected in "OK $party" "$@"; do
    read -r -t 30 line <&3 || line='no reply'
    [ "$line" = "$expected" ] || { echo "$request: expected $expected, but got $line"; exit 1; }
  done
}

start_server
check lessor 'PLACE basel 47.55 7.59' OK

kill "$pid"
wait "$pid" || { echo "the server didn't exit cleanly on SIGTERM"; exit 1; }
