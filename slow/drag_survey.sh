#!/bin/sh
# Plays 1,200 slow drags, which takes several minutes.
exec hosts/cpp/run.sh hosts/cpp/drag_survey.cpp
