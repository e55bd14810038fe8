#!/bin/sh
# Gives each simulation time for all of its single faults, where the gate tries only a sample, and
# plays new random histories. It takes about eight minutes on four cores.
set -eu
cd "$(dirname "$0")/.."

for tests in add writing rebuild history; do
  report=$(stet test "src/$tests.tests" --for 2m 2>&1) || { echo "$report"; exit 1; }
  if echo "$report" | grep 'single faults'; then exit 1; fi
  echo "$report" | tail -n 2
done
