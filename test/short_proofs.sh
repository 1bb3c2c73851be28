#!/bin/sh
# A caller's release proves the package's claims again, without the saved proofs, which `stet add`
# leaves behind. A proof that takes a long search here may not be found there at all. Stet saves just
# those proofs, so a committed one is an early warning of what slow/release.sh takes minutes to show.
set -eu

if ! saved=$(git ls-files proofs/found); then
  echo "this isn't a git checkout" > "$SKIP_FILE"
elif [ -n "$saved" ]; then
  echo "$saved"
  echo "These proofs took a long search. Add steps or lemmas until stet saves none of them."
  exit 1
fi
