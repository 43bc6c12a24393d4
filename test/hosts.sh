#!/bin/sh
# Builds the library for C, and runs the C programs against it, checking for leaks. It runs in the
# package's folder.
set -eu

stet build --lib c crushers.stet -o dist/c

compile() {
  cc -O1 -Wall -Wextra -Werror -fsanitize=address,undefined -fno-sanitize-recover=all -iquote dist/c \
    "hosts/c/$1.c" dist/c/crushers_rt.c dist/c/libcrushers.a -pthread -o "dist/$1"
}

compile tests
dist/tests

compile weighbridge
dist/weighbridge > dist/dry.txt
dist/weighbridge rain > dist/rain.txt
dist/weighbridge booked > dist/booked.txt
diff hosts/c/expected/dry.txt dist/dry.txt
diff hosts/c/expected/rain.txt dist/rain.txt
diff hosts/c/expected/booked.txt dist/booked.txt

compile weighbridge_tests
dist/weighbridge_tests > dist/held_back.txt
diff hosts/c/expected/held_back.txt dist/held_back.txt
