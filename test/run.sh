#!/bin/sh
# Tests the exit codes and the files of the built program, $PROGRAM. It runs in an empty folder.
set -eu

expect_exit() {
  expected_code=$1
  shift
  code=0
  "$PROGRAM" --stations stations.csv --clocks clocks.csv --top-speed 2 "$@" > said 2>&1 || code=$?
  if [ "$code" != "$expected_code" ]; then
    echo "$*: expected exit code $expected_code, but got $code: $(cat said)"
    exit 1
  fi
}

cp -R "$(dirname "$0")/../example/." .

expect_exit 0 --out season/results logs/*.csv
test "$(cut -d, -f3 season/results/histories.csv | xargs)" = 'station Estuary Bridge Weir Lake Estuary'
grep -q '^A69-101,Lake,.*,isolated: ' season/results/discards.csv

expect_exit 1 --out results stations.csv
expect_exit 2 --out results missing.csv
test ! -e results

# Forgetting the folder's name makes the first log the folder.
cp logs/bridge.csv original
expect_exit 3 --out logs/*.csv
cmp logs/bridge.csv original

# An output that's a link to an input would overwrite it.
mkdir linked
ln -s ../logs/bridge.csv linked/discards.csv
expect_exit 2 --out linked logs/*.csv
cmp logs/bridge.csv original

# So would a folder that only leads to the input once it has been made.
cp original histories.csv
expect_exit 3 --out new/.. histories.csv
cmp histories.csv original

# A run that can't write leaves the last results. Its message goes to a pipe, which has no limit.
cp -R season/results before
said=$(
  trap '' XFSZ
  ulimit -f 0
  "$PROGRAM" --stations stations.csv --clocks clocks.csv --top-speed 2 --out season/results \
    logs/lake.csv 2>&1 || echo "exit $?"
)
test "$(echo "$said" | tail -n 1)" = 'exit 3'
diff -r before season/results

expect_exit 0 --help
grep -q usage said
