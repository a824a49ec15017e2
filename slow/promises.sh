#!/bin/sh
# Releases a program that adds the package, and claims for itself what README.md promises. Run it
# from the package's folder after changing a claim. It takes some minutes with an empty cache.
set -eu

package=$PWD
program=$(mktemp -d)
trap 'rm -rf "$program"' EXIT
cd "$program"

stet new . tool empty
stet add "$package" local/offsets
cp "$package/slow/promises.txt" src/main.stet
stet release
