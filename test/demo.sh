#!/bin/sh
# Runs the demo against the built server, as README.md says to.
set -e
"$PROGRAM" --listen "127.0.0.1:$PORT" > server.out &
server=$!
trap 'kill $server; wait $server' EXIT
until grep -q listening server.out; do
  kill -0 $server
  sleep 0.05
done

python3 "$(dirname "$0")/../demo/car.py" "127.0.0.1:$PORT" > demo.out
cat demo.out
grep -q '^130 ms .* event: brake$' demo.out
grep -q '^bend finished at 300$' demo.out
grep -q '^spare canceled at ' demo.out

# It prints exactly what README.md shows.
sed -n '/^      0 ms/,/^    spare/s/^    //p' "$(dirname "$0")/../README.md" | diff - demo.out
