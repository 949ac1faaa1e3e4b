#!/bin/sh
# Tries the built program, $PROGRAM, on a real disk. It runs in an empty folder.
set -eu
export NEXT_DIR="$PWD/tasks"

expect_same() {
  [ "$1" = "$2" ] || { echo "expected '$2', but got '$1'"; exit 1; }
}

# Twenty terminals add a task at once, and each gets a number of its own.
for n in $(seq 20); do "$PROGRAM" add "Task $n" > "added.$n" & done
wait
expect_same "$(cat added.* | cut -d ' ' -f 2 | sort -u | grep -c .)" 20
expect_same "$("$PROGRAM" list | grep -c Task)" 20

# The file is private, and a folder that others can read draws no complaint.
expect_same "$(ls -l tasks/tasks.json | cut -c 1-10)" -rw-------
chmod 755 tasks
expect_same "$("$PROGRAM" 2>&1 > /dev/null)" ""

"$PROGRAM" --help | grep -q usage
