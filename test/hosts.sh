#!/bin/sh
# Builds the library, and runs the C++ programs that call it. It runs in the package's folder.
set -eu

stet build --lib c blend.stet -o dist/c
cc -O2 -c dist/c/blend_rt.c -o dist/blend_rt.o
cc -O2 -c dist/c/blend_try.c -o dist/blend_try.o

compile() {
  c++ -std=c++20 -O2 -Wall -Wextra -Werror -iquote dist/c -iquote hosts/cpp "$1" \
    dist/blend_rt.o dist/blend_try.o dist/c/libblend.a -pthread -o "dist/$(basename "$1" .cpp)"
}

compile hosts/cpp/tests.cpp
dist/tests

compile hosts/cpp/demo.cpp
dist/demo dist/demo.svg | diff test/demo.expected -
grep -q '</svg>' dist/demo.svg

# Prints README.md's block of code in this language.
readme_block() { sed -n "/^\`\`\`$1\$/,/^\`\`\`\$/p" README.md | sed '1d;$d'; }

readme_block cpp > dist/example.cpp
readme_block text > dist/example.expected
compile dist/example.cpp
dist/example | diff dist/example.expected -

compile hosts/cpp/crowd.cpp
dist/crowd
