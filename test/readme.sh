#!/bin/bash
# Runs README.md's examples against the built server, and expects the replies in their comments.
set -eo pipefail

# The examples are the indented lines, from the one that connects on.
sed -n '/^    exec 3/,$s/^    //p' "$(dirname "$0")/../README.md" | sed "s|/7000|/$PORT|" > examples.sh
sed -n 's/.* # //p' examples.sh > expected.txt
grep -q '^DONE sufficient$' expected.txt

coproc server { TOKENS=ann:use-a-random-token-here exec "$PROGRAM" --listen "127.0.0.1:$PORT" --data data; }
trap "kill $server_PID" EXIT
read -r _ <&"${server[0]}"  # It prints a line once it's listening.

timeout 60 bash examples.sh | diff expected.txt -
