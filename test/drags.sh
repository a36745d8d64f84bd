#!/bin/sh
# Runs the C++ tests of slow drags. It runs in the package's folder.
set -eu

stet build --lib c posing.stet -o dist/drags
c++ -std=c++17 -O2 -Wall -Wextra -Werror -Iinclude -Idist/drags hosts/cpp/drag_tests.cpp \
  dist/drags/libposing.a -pthread -o dist/drag_tests
dist/drag_tests
