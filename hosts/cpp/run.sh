#!/bin/sh
# Builds the library and a C++ program, and runs that with any further arguments, as in
# `hosts/cpp/run.sh hosts/cpp/demo.cpp dist/scenes.svg`. It runs in the package's folder.
set -eu

source=$1
shift

# Scripts run side by side, so each program has a folder of its own.
name=$(basename "$source" .cpp)
folder=dist/builds/$name

stet build --lib c posing.stet -o "$folder" >&2
c++ -std=c++17 -O2 -Wall -Wextra -Werror -Iinclude -I"$folder" "$source" "$folder/libposing.a" \
  -pthread -o "$folder/$name"
exec "$folder/$name" "$@"
