#!/bin/sh
# The proofs are about the source, and other tests run vector code a lane at a time, as a --dev
# build does. This checks that the real vector instructions give the same answers on any panel.
set -eu

stet build bench/assorted.stet --dev -o tmp/assorted-dev
tmp/assorted-dev > tmp/assorted.txt
test "$(wc -l < tmp/assorted.txt)" -eq 1024

stet build bench/assorted.stet -o tmp/assorted
tmp/assorted | diff tmp/assorted.txt -

if [ "$(uname -m)" = x86_64 ]; then
  stet build bench/assorted.stet --no-avx512 -o tmp/assorted-avx2
  tmp/assorted-avx2 | diff tmp/assorted.txt -
fi
