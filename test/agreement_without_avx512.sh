#!/bin/sh
# Runs agreement.stet on the vector code that older processors get.
set -eu

work=$(mktemp -d)
trap 'rm -rf "$work"' EXIT

stet build test/agreement.stet --no-avx512 -o "$work/agreement"
"$work/agreement"
