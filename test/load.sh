#!/bin/sh
# Other tests run vector code a lane at a time. This checks what the built code sends, with and
# without the widest vectors. The digests are from an untuned version that draws the same pixels.
set -eu

expected='32745587 bytes, with the digest 969a54115fd47588
5208723 bytes, with the digest 6886d7db2ccebcbb'

stet build bench/load.stet -o tmp/load
test "$(tmp/load 300000)" = "$expected"

if [ "$(uname -m)" = x86_64 ]; then
  stet build bench/load.stet --no-avx512 -o tmp/load-avx2
  test "$(tmp/load-avx2 300000)" = "$expected"
fi
