#!/bin/sh
# Builds the library for C++, and runs the C++ tests and the demo. It runs in the package's folder.
set -eu

stet build --lib c posing.stet -o dist/c

compile() {
  c++ -std=c++17 -O2 -Wall -Wextra -Werror -Iinclude -Idist/c "hosts/cpp/$1.cpp" dist/c/libposing.a \
    -pthread -o "dist/$1"
}

compile tests
dist/tests

compile demo
dist/demo dist/scenes.svg
