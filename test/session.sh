#!/bin/bash
# Plays a short session against the built server, over a real socket.
set -e
trap 'kill "$server" 2> /dev/null || true' EXIT

"$PROGRAM" --listen "127.0.0.1:$PORT" > ready &
server=$!
for _ in $(seq 100); do
  [ -s ready ] && break
  sleep 0.1
done
exec 3<> "/dev/tcp/127.0.0.1/$PORT"

# Reads lines until one matches the pattern $1.
await() {
  while read -r -t 10 line <&3; do
    [[ $line =~ $1 ]] && return
  done
  echo "never saw: $1"
  exit 1
}

await "your name"
echo hazel >&3
await "Welcome, Hazel"
echo who >&3
await "Hazel +0 carrots"

kill "$server"
await "closing"
exec 3>&-
wait "$server"
