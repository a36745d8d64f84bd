#!/bin/sh
# Plays 1,300 fades, which takes several minutes.
exec hosts/cpp/run.sh hosts/cpp/fade_survey.cpp
