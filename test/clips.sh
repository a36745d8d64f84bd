#!/bin/sh
# Runs the C++ tests of whole clips.
exec hosts/cpp/run.sh hosts/cpp/clip_tests.cpp
