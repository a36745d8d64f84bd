#!/bin/sh
# Runs the C++ tests of keyed turns that swing far around.
exec hosts/cpp/run.sh hosts/cpp/turn_tests.cpp
