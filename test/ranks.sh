#!/bin/sh
# Runs the C++ tests that compare clips with and without a lower rank.
# It runs in the package's folder.
set -eu

stet build --lib c posing.stet -o dist/ranks
c++ -std=c++17 -O2 -Wall -Wextra -Werror -Iinclude -Idist/ranks hosts/cpp/rank_tests.cpp \
  dist/ranks/libposing.a -pthread -o dist/rank_tests
dist/rank_tests
