#!/bin/sh
# Plays 1,200 slow drags, which takes several minutes. It runs in the package's folder.
set -eu

stet build --lib c posing.stet -o dist/survey
c++ -std=c++17 -O2 -Wall -Wextra -Werror -Iinclude -Idist/survey hosts/cpp/drag_survey.cpp \
  dist/survey/libposing.a -pthread -o dist/drag_survey
dist/drag_survey
