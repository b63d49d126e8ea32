#!/bin/sh
# Builds the library for C, and runs the C programs against it. It starts in the project's folder.
set -eu

# Prints README.md's block of code in one language.
readme_block() {
  awk -v fence="\`\`\`$1" '/^```/ { is_inside = ($0 == fence); next } is_inside' README.md
}

# README.md's commands build the library, and its example has to run just as it's shown.
readme_block c | diff - hosts/c/promise.c
sh -ec "$(readme_block sh)"
dist/promise > dist/promise.txt
readme_block text | diff - dist/promise.txt

compile() {
  cc -O2 -Wall -Wextra -Werror -iquote dist/c "hosts/c/$1.c" dist/c/beds_rt.c dist/c/libbeds.a \
    -pthread -o "dist/$1"
}

compile api_test
dist/api_test

# With this hold, all four lots are delivered just when they were promised, at the promised weight.
expect_promises_kept() {
  status=0
  dist/planner "$1" > dist/season.txt || status=$?
  promised=$(awk '/ promised [0-9]/ { print $4, $10, $14, $15 }' dist/season.txt | sort)
  delivered=$(awk '/ delivered: / { print $4, $6, $2, $3 }' dist/season.txt | sort)
  if [ "$status" -ne 0 ] || [ "$promised" != "$delivered" ] ||
    [ "$(echo "$delivered" | wc -l)" -ne 4 ]; then
    cat dist/season.txt
    echo "FAILED: with a hold of $1 minutes, the planner didn't keep four promises"
    exit 1
  fi
}

compile planner
dist/planner
expect_promises_kept 320  # Geisha's first window opens and closes within one hour.
expect_promises_kept 0    # Caturra is ready in the sun, and getting lighter by the minute.

# These holds make the lots ready at all times of the day and night, and all through the hour.
for hold in $(seq 7 37 1440); do expect_promises_kept "$hold"; done

compile scale_test
dist/scale_test
