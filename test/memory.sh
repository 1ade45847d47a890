#!/bin/sh
# Runs optimized/memory.stet. As a script of its own, it would get a development build.
set -eu

mkdir -p tmp
trap 'rm -f tmp/memory' EXIT
stet build test/optimized/memory.stet -o tmp/memory
tmp/memory
