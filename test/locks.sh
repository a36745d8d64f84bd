#!/bin/sh
# Runs the C++ tests of locks. It runs in the package's folder.
set -eu

stet build --lib c posing.stet -o dist/locks
c++ -std=c++17 -O2 -Wall -Wextra -Werror -Iinclude -Idist/locks hosts/cpp/lock_tests.cpp \
  dist/locks/libposing.a -pthread -o dist/lock_tests
dist/lock_tests
