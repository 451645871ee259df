#!/bin/sh
# Builds the library, and runs its C++ callers with the sanitizers on.
set -eu

out=dist/test
stet build --lib c stroke_coach.stet -o $out
sanitize="-g -O1 -fsanitize=address,undefined -fno-sanitize-recover=all"
cc $sanitize -c $out/stroke_coach_rt.c -o $out/runtime.o

compile() {
  c++ -std=c++17 -Wall -Wextra -Werror $sanitize -I$out "cpp/$1.cpp" $out/runtime.o \
    $out/libstroke_coach.a -pthread -o "$out/$1"
}

compile tests
$out/tests

compile demo
$out/demo > $out/demo.txt
diff cpp/demo.txt $out/demo.txt
