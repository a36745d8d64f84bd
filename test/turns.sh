#!/bin/sh
# Runs the C++ tests of keyed turns that swing far around. It runs in the package's folder.
set -eu

stet build --lib c posing.stet -o dist/turns
c++ -std=c++17 -O2 -Wall -Wextra -Werror -Iinclude -Idist/turns hosts/cpp/turn_tests.cpp \
  dist/turns/libposing.a -pthread -o dist/turn_tests
dist/turn_tests
