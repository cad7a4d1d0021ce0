#!/bin/sh
# Trims many heaps and then waits, since Linux takes minutes to fill in the huge pages around what's
# left. Run it from the package's folder.
set -e

scratch=$(mktemp -d)
trap 'rm -rf "$scratch"' EXIT

stet build tests/real_memory.stet -o "$scratch/real_memory"
"$scratch/real_memory" many_heaps 120
"$scratch/real_memory" any_history 120
"$scratch/real_memory" grown 120
"$scratch/real_memory" any_hours 60
