#!/bin/sh
# Runs the C++ tests of the wrapper and the scenes, and the demo.
set -eu

hosts/cpp/run.sh hosts/cpp/tests.cpp
hosts/cpp/run.sh hosts/cpp/demo.cpp dist/scenes.svg
