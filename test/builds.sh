#!/bin/sh
# Runs the package natively, as Wasm and as a script for Node. All three have to give the same
# answers, and a carry has to meet its promised times in the first two.
set -eu

run() { stet run --release "$@"; }

native=$(run builds/answers.stet)
for build in --wasm --js; do
  other=$(run "$build" builds/answers.stet)
  if [ "$other" != "$native" ]; then
    echo "with $build, the answers' checksum is $other and not $native"
    exit 1
  fi
done

run builds/times.stet
run --wasm builds/times.stet
