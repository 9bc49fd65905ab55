#!/bin/sh
# Other tests run vector code a lane at a time. This checks what the built code sends, with and
# without the widest vectors. The digests are from the package's first version, before any tuning.
set -eu

expected='32591444 bytes, with the digest b60e9192cf2854ff
5204741 bytes, with the digest d2e42bb6a028cf85'

stet build bench/load.stet -o tmp/load
test "$(tmp/load 300000)" = "$expected"

if [ "$(uname -m)" = x86_64 ]; then
  stet build bench/load.stet --no-avx512 -o tmp/load-avx2
  test "$(tmp/load-avx2 300000)" = "$expected"
fi
