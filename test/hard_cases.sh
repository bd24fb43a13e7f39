#!/bin/sh
# Runs the hardest drawn films. It has a build of its own, since hosts.sh runs at the same time.
set -eu

stet build --lib c shotfinder.stet -o dist/hard/c
make -s -f hosts/cpp/Makefile OUT=dist/hard dist/hard/hard_cases_test
dist/hard/hard_cases_test
