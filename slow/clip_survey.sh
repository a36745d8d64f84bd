#!/bin/sh
# Plays 5,000 clips, which takes several minutes. It runs in the package's folder.
set -eu

stet build --lib c posing.stet -o dist/clip_survey_lib
c++ -std=c++17 -O2 -Wall -Wextra -Werror -Iinclude -Idist/clip_survey_lib hosts/cpp/clip_survey.cpp \
  dist/clip_survey_lib/libposing.a -pthread -o dist/clip_survey
dist/clip_survey
