#!/bin/sh
# Plays 1,300 fades, which takes several minutes. It runs in the package's folder.
set -eu

stet build --lib c posing.stet -o dist/fade_survey_lib
c++ -std=c++17 -O2 -Wall -Wextra -Werror -Iinclude -Idist/fade_survey_lib hosts/cpp/fade_survey.cpp \
  dist/fade_survey_lib/libposing.a -pthread -o dist/fade_survey
dist/fade_survey
