#!/bin/sh
set -eu
# Builds the library for C, and runs the C programs against it. It starts in the project's folder.

stet build --lib c standby.stet -o tmp/hosts/lib

compile() {
  cc -O2 -Wall -Wextra -Werror -iquote tmp/hosts/lib "hosts/c/$1.c" tmp/hosts/lib/libstandby.a -pthread -o "tmp/hosts/$1"
}

compile test_api
tmp/hosts/test_api

# README.md shows the example in full, and what it prints.
compile example
sed -n '/^```c$/,/^```$/{/^```/!p;}' README.md | diff - hosts/c/example.c
tmp/hosts/example > tmp/hosts/example.txt
sed -n '/^It prints:$/,/^[^ ]/s/^    //p' README.md | diff - tmp/hosts/example.txt

compile demo
tmp/hosts/demo > tmp/hosts/demo.txt
cat tmp/hosts/demo.txt

# The demo prints these rows, and README.md quotes them.
for row in \
  'Without limits   4501 (93.9%)    7749                22' \
  'With limits      4472 (93.3%)    6285                12'
do
  for file in tmp/hosts/demo.txt README.md; do
    grep -qF "$row" "$file" || { echo "$file lacks the row: $row" >&2; exit 1; }
  done
done

compile test_scale
tmp/hosts/test_scale
