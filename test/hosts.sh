#!/bin/sh
# Builds the library for C, and runs the C programs against it. It starts in the project's folder.
set -eu

stet build --lib c beds.stet -o dist/c

compile() {
  cc -O2 -Wall -Wextra -Werror -iquote dist/c "hosts/c/$1.c" dist/c/beds_rt.c dist/c/libbeds.a \
    -pthread -o "dist/$1"
}

compile api_test
dist/api_test

compile planner
dist/planner

compile scale_test
dist/scale_test
