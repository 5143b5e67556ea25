#!/bin/sh
# Makes a release, which checks things that proving and testing don't, such as `must not panic` in
# the page. It's quick after `stet prove`, whose proofs it reuses.
out="$PWD/release/"
cd "$(dirname "$0")/.." || exit
exec stet release --no-tests -o "$out"
