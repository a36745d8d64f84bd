#!/bin/sh
# Runs the C++ tests of locks.
exec hosts/cpp/run.sh hosts/cpp/lock_tests.cpp
