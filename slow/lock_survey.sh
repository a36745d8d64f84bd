#!/bin/sh
# Plays 1,800 clips with locks, which takes several minutes. It runs in the package's folder.
set -eu

stet build --lib c posing.stet -o dist/lock_survey_lib
c++ -std=c++17 -O2 -Wall -Wextra -Werror -Iinclude -Idist/lock_survey_lib hosts/cpp/lock_survey.cpp \
  dist/lock_survey_lib/libposing.a -pthread -o dist/lock_survey
dist/lock_survey
