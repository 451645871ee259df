#!/bin/sh
# Builds the library, and runs its C++ callers with the sanitizers on.
set -eu

out=dist/test
stet build --lib c stroke_coach.stet -o $out
sanitize="-g -O1 -fsanitize=address,undefined -fno-sanitize-recover=all"
cc $sanitize -c $out/stroke_coach_rt.c -o $out/runtime.o

# Builds the program $1 from the file $2.
compile() {
  c++ -std=c++17 -Wall -Wextra -Werror $sanitize -I$out -Icpp "$2" $out/runtime.o \
    $out/libstroke_coach.a -pthread -o "$out/$1"
}

compile tests cpp/tests.cpp
$out/tests

compile demo cpp/demo.cpp
$out/demo > $out/demo.txt
diff cpp/demo.txt $out/demo.txt

# The example in README.md has to print what that page says.
block() { sed -n '/^```'"$1"'$/,/^```$/p' README.md | sed '1d;$d'; }
block cpp > $out/example.cpp
compile example $out/example.cpp
$out/example > $out/example.txt
block text | diff - $out/example.txt
