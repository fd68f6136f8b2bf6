#!/bin/sh
set -eu
# Builds the library for C, and runs the C programs against it. It starts in the project's folder.

stet build --lib c standby.stet -o tmp/hosts/lib

compile() {
  cc -O2 -Wall -Wextra -Werror -iquote tmp/hosts/lib "hosts/c/$1.c" tmp/hosts/lib/libstandby.a -pthread -o "tmp/hosts/$1"
}

compile test_api
tmp/hosts/test_api

compile demo
tmp/hosts/demo

compile test_scale
tmp/hosts/test_scale
