#!/bin/sh
# Runs the benchmarks' loads in full, with and without AVX-512, and compares the digests of their
# answers with those in answers.txt. README.md says when to record those again.
set -eu

work=$(mktemp -d)
trap 'rm -rf "$work"' EXIT

for flags in "" --no-avx512; do
  for bench in kernel unusual; do
    stet build "bench/$bench.stet" $flags -o "$work/$bench" >&2
    "$work/$bench"
  done | diff test/answers.txt -
done
