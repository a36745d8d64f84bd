#!/bin/sh
# Runs the C++ tests of a hand that has a rotation.
exec hosts/cpp/run.sh hosts/cpp/facing_tests.cpp
