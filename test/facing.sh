#!/bin/sh
# Runs the C++ tests of a hand that has a rotation. It runs in the package's folder.
set -eu

stet build --lib c posing.stet -o dist/facing
c++ -std=c++17 -O2 -Wall -Wextra -Werror -Iinclude -Idist/facing hosts/cpp/facing_tests.cpp \
  dist/facing/libposing.a -pthread -o dist/facing_tests
dist/facing_tests
