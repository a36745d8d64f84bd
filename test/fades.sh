#!/bin/sh
# Runs the C++ tests of weights. It runs in the package's folder.
set -eu

stet build --lib c posing.stet -o dist/fades
c++ -std=c++17 -O2 -Wall -Wextra -Werror -Iinclude -Idist/fades hosts/cpp/fade_tests.cpp \
  dist/fades/libposing.a -pthread -o dist/fade_tests
dist/fade_tests
