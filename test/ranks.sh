#!/bin/sh
# Runs the C++ tests that compare clips with and without a lower rank.
exec hosts/cpp/run.sh hosts/cpp/rank_tests.cpp
