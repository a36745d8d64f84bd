#!/bin/sh
# Plays 5,000 clips with ranks and pins, which takes several minutes.
exec hosts/cpp/run.sh hosts/cpp/clip_survey.cpp
