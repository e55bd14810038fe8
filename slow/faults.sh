#!/bin/sh
# Gives each simulation time for all of its single faults, where the gate tries only a sample, and
# plays new random histories. It takes up to twenty minutes on four cores.
set -eu
cd "$(dirname "$0")/.."

for tests in add writing rebuild random_histories; do
  report=$(stet test "src/$tests.tests" --for 5m --json 2>&1) || { echo "$report"; exit 1; }
  tried=$(echo "$report" | sed -n 's/.*"faults_tried":\([0-9]*\).*/\1/p')
  all=$(echo "$report" | sed -n 's/.*"faults":\([0-9]*\).*/\1/p')
  echo "$tests: $tried of $all single faults"
  [ "$tried" -eq "$all" ]
done
