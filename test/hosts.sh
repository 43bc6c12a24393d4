#!/bin/sh
# Builds the library for C, and runs the C programs against it, checking for leaks. It runs in the
# package's folder.
set -eu

stet build --lib c crushers.stet -o dist/c

compile() {
  cc -O1 -Wall -Wextra -Werror -fsanitize=address,undefined -fno-sanitize-recover=all -iquote dist/c \
    "$1" dist/c/crushers_rt.c dist/c/libcrushers.a -pthread -o "dist/$(basename "$1" .c)"
}

compile hosts/c/tests.c
dist/tests

compile hosts/c/weighbridge.c
dist/weighbridge > dist/dry.txt
dist/weighbridge rain > dist/rain.txt
dist/weighbridge booked > dist/booked.txt
diff hosts/c/expected/dry.txt dist/dry.txt
diff hosts/c/expected/rain.txt dist/rain.txt
diff hosts/c/expected/booked.txt dist/booked.txt

compile hosts/c/weighbridge_tests.c
dist/weighbridge_tests > dist/held_back.txt
diff hosts/c/expected/held_back.txt dist/held_back.txt

# README.md's program has to print what README.md says that it does.
readme_block() {
  sed -n '/^```'"$1"'$/,/^```$/p' README.md | sed '1d;$d'
}

readme_block c > dist/one_truck.c
compile dist/one_truck.c
dist/one_truck > dist/one_truck.txt
readme_block text | diff - dist/one_truck.txt
