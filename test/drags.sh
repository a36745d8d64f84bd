#!/bin/sh
# Runs the C++ tests of slow drags.
exec hosts/cpp/run.sh hosts/cpp/drag_tests.cpp
