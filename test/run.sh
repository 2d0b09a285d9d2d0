#!/bin/bash
# Talks to the built server over real sockets. The test runner sets PROGRAM and PORT.
set -e
trap 'kill "$pid" 2> /dev/null || true' EXIT

secret=0123456789abcdef
export TOKENS="lessor:lessor-$secret,db:db-$secret,sbb:sbb-$secret"

start_server() {
  exec 4< <(exec "$PROGRAM" --listen "127.0.0.1:$PORT" "$@")
  pid=$!
  read -r -t 30 _ <&4
}

# Signs in as $1 and sends the request $2. The other arguments are the lines that must come back.
check() {
  local party=$1 request=$2 expected line
  shift 2
  exec 3<> "/dev/tcp/127.0.0.1/$PORT"
  printf 'LOGIN %s\n%s\n' "$party-$secret" "$request" >&3
  for expected in "OK $party" "$@"; do
    read -r -t 30 line <&3 || line='no reply'
    [ "$line" = "$expected" ] || { echo "$request: expected $expected, but got $line"; exit 1; }
  done
}

start_server
check lessor 'PLACE basel 47.55 7.59' OK
check lessor 'LEASE w1 2025-01-01T00:00:00Z 2025-02-01T00:00:00Z' OK
check lessor 'GAVE r1 1 w1 db basel 2025-01-01T00:00:00Z' 'OK filed'
check db 'RECEIVED r1 1 w1 lessor basel 2025-01-01T00:00:00Z' 'OK filed'
check db 'GAVE r2 1 w1 sbb basel 2025-01-05T10:00:00Z' 'OK filed'
check lessor 'CLOSE 2025-01' OK

kill -9 "$pid"
wait "$pid" 2> /dev/null || true
start_server
check sbb 'RECEIVED r1 1 w1 db basel 2025-01-05T10:00:00Z' 'OK filed'
check sbb 'STATEMENT 2025-01' 'OK 1' 'w1 sbb 0 638'
check lessor 'HOURS 2025-01' 'OK 2' 'w1 db 106 0' 'w1 sbb 638 0'

kill "$pid"
wait "$pid" || { echo "the server didn't exit cleanly on SIGTERM"; exit 1; }

openssl req -x509 -newkey rsa:2048 -nodes -subj /CN=test -keyout key.pem -out cert.pem 2> /dev/null
start_server --tls-cert cert.pem --tls-key key.pem
reply=$(printf '%s\n' "LOGIN db-$secret" 'HOURS 2025-01' BYE \
  | timeout 30 openssl s_client -quiet -connect "127.0.0.1:$PORT" 2> /dev/null)
[ "$reply" = $'OK db\nOK 1\nw1 db 106 0\nERR bad_request' ] || { echo "TLS gave $reply"; exit 1; }
