#!/bin/sh
# Releases programs that add the package, and claim for themselves what README.md promises. Run it
# from the package's folder after changing a claim or a proof. It takes some minutes, since each one
# starts from an empty cache: a proof that was kept could hide one that's no longer found.
set -eu

package=$PWD
scratch=$(mktemp -d)
trap 'rm -rf "$scratch"' EXIT

# Releases a new program, whose source is the given file as the given sed script changes it.
release() (
  echo "Releasing $*"
  STET_CACHE=$(mktemp -d "$scratch/cache.XXXXXX")
  export STET_CACHE
  cd "$(mktemp -d "$scratch/program.XXXXXX")" &&
    stet new . tool empty &&
    stet add "$package" local/offsets &&
    sed "${2-}" "$package/$1" > src/main.stet &&
    stet release
)

release slow/promises.txt

text_keys='s/<Int/<Text/; s/from: Int, to: Int/from: Text, to: Text/; s/1, 2,/"a", "b",/'
parities='s/Offset(1)/Parity.same/; s/Offset/Parity/g'
permutations='s/Offset(1)/Permutation.identity()/; s/Offset/Permutation/g'
for keys in '' "$text_keys"; do
  for relations in '' "$parities" "$permutations"; do
    release test/importer/replacing.txt "$keys; $relations"
  done
done

# Without its withdrawal, that program's claim is false, so the package's mustn't prove it.
if release test/importer/replacing.txt '/by_hand.withdraw/d' > "$scratch/log" 2>&1 ||
  ! grep -q "FAILED: the claim at src/main.stet:[0-9]* isn't proved" "$scratch/log"; then
  cat "$scratch/log"
  echo "That release should have failed for its false claim." >&2
  exit 1
fi

echo "Every promise is kept."
