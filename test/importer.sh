#!/bin/sh
# Adds the package to a new program, as a user would, and releases that. The program is README.md's
# examples, a module that makes every call on every kind of relation, and some that make claims.
#
# A release proves whatever a package leaves to its callers, such as a `proved require` on a pub
# function, for the importer's own types. That can fail though the package's own proofs pass.
set -eu

package=$PWD
program=$(mktemp -d)
trap 'rm -rf "$program"' EXIT
cd "$program"

# Prints README.md's nth block of the given language.
example() {
  awk -v fence="\`\`\`$1" -v n="$2" '
    $0 == "```" { is_inside = 0 }
    is_inside { print }
    $0 == fence && ++seen == n { is_inside = 1 }
  ' "$package/README.md"
}

if [ -z "$(example stet 2)" ] || [ -n "$(example stet 3)" ]; then
  echo "README.md should have just the two examples that this script runs." >&2
  exit 1
fi

stet new . tool empty
stet add "$package" local/offsets

example stet 1 > src/main.stet
mkdir src/every_call
cp "$package/test/importer/every_call.txt" src/every_call/main.stet
example stet 2 | sed -E 's/^(data |Toggle is )/pub &/' > src/every_call/toggle.stet
mkdir src/own_claim
cp "$package/test/importer/own_claim.txt" src/own_claim/main.stet
mkdir src/no_panic
cp "$package/test/importer/no_panic.txt" src/no_panic/main.stet
mkdir src/replacing
cp "$package/test/importer/replacing.txt" src/replacing/main.stet

stet release

example text 1 > expected.txt
out/main | diff expected.txt -
out/every_call
