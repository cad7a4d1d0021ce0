#!/bin/sh
# A script in Stet is a development build, which keeps freed memory until it waits. So this builds
# the program as a user would, and starts it afresh for each case.
set -e

scratch=$(mktemp -d)
trap 'rm -rf "$scratch"' EXIT

stet build tests/real_memory.stet -o "$scratch/real_memory"
"$scratch/real_memory" busy_hour
# Linux fills in huge pages every ten seconds.
"$scratch/real_memory" busier_hour 12
"$scratch/real_memory" many_heaps 0
"$scratch/real_memory" made_first
"$scratch/real_memory" any_history 0
"$scratch/real_memory" grown 0
"$scratch/real_memory" long_blocks
"$scratch/real_memory" short_blocks
"$scratch/real_memory" any_hours 0
