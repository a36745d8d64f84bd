#!/bin/sh
# Runs the C++ tests of weights.
exec hosts/cpp/run.sh hosts/cpp/fade_tests.cpp
