#!/bin/sh
# Builds the library, and runs the C++ programs that call it. It runs in the package's folder.
set -eu

stet build --lib c blend.stet -o dist/c
cc -O2 -c dist/c/blend_rt.c -o dist/blend_rt.o
cc -O2 -c dist/c/blend_try.c -o dist/blend_try.o

compile() {
  c++ -std=c++20 -O2 -Wall -Wextra -Werror -iquote dist/c "hosts/cpp/$1.cpp" \
    dist/blend_rt.o dist/blend_try.o dist/c/libblend.a -pthread -o "dist/$1"
}

compile tests
dist/tests

compile demo
dist/demo dist/demo.svg | diff test/demo.expected -
grep -q '</svg>' dist/demo.svg

compile crowd
dist/crowd
