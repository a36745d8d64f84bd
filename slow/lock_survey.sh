#!/bin/sh
# Plays 1,800 clips with locks, which takes several minutes.
exec hosts/cpp/run.sh hosts/cpp/lock_survey.cpp
