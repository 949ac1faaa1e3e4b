#!/bin/sh
# Runs each command on 10,000 tasks, fifty times as many as the spec speaks of. Half are one long
# chain that ends in a due date, and the rest are ready and each hold up a part of it.
set -eu
export NEXT_DIR="$PWD"

awk 'BEGIN {
  printf "{\"list\":{\"last_number\":10000,\"tasks\":["
  for (n = 1; n <= 10000; n++) {
    needs = n <= 5000 ? "" : n == 5001 ? 1 : (n - 1) "," (n - 5000)
    due = n == 10000 ? ",\"due\":\"9000-01-01\"" : ""
    printf "%s[%d,{\"title\":\"Task\",\"estimate\":60,\"needs\":[%s]%s}]", (n > 1 ? "," : ""), n, needs, due
  }
  print "]}}"
}' > tasks.json

# Runs a command, and looks for a text in what it prints.
expect() {
  text=$1
  shift
  "$PROGRAM" "$@" > out
  grep -qF -- "$text" out || { echo "next $*: expected '$text' in: $(head out)"; exit 1; }
}

expect '5000 ready, 5000 blocked, 0 hidden.'
expect 'Ranked 1 of 5000.' why 1
expect '#10000  Task' list
expect 'Added #10001 First' add First --blocks 1
expect '#1  Task  unblocked' done 10001
expect '#10000  Task  will be late' edit 10000 --due tomorrow
expect 'Deleted #7000' delete 7000
expect 'Undone: Deleted #7000' undo
expect 'Reopened #10001' reopen 10001

code=0
"$PROGRAM" edit 1 --needs 10000 2> err || code=$?
[ "$code" = 1 ]
grep -q circle err
