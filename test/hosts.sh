#!/bin/sh
set -eu
# Builds the library for C, and runs the C programs against it. It starts in the project's folder.

stet build --lib c standby.stet -o dist/c

compile() {
  cc -O2 -Wall -Wextra -Werror -iquote dist/c "hosts/c/$1.c" dist/c/libstandby.a -pthread -o "dist/$1"
}

compile test_api
dist/test_api

compile demo
dist/demo

compile test_scale
dist/test_scale
