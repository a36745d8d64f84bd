#!/bin/sh
# Runs the C++ tests of whole clips. It runs in the package's folder.
set -eu

stet build --lib c posing.stet -o dist/clips
c++ -std=c++17 -O2 -Wall -Wextra -Werror -Iinclude -Idist/clips hosts/cpp/clip_tests.cpp \
  dist/clips/libposing.a -pthread -o dist/clip_tests
dist/clip_tests
