#!/bin/sh
# Releases a program that adds the package, and claims for itself what README.md promises. Run it
# from the package's folder after changing a claim. It takes some minutes, since it starts from an
# empty cache: a proof that was kept from an earlier run could hide one that's no longer found.
set -eu

package=$PWD
program=$(mktemp -d)
STET_CACHE=$(mktemp -d)
export STET_CACHE
trap 'rm -rf "$program" "$STET_CACHE"' EXIT
cd "$program"

stet new . tool empty
stet add "$package" local/offsets
cp "$package/slow/promises.txt" src/main.stet
stet release
