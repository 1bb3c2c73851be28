#!/bin/sh
# Releases each of the README's examples from a new project, as on a machine that has never seen the
# package. A release proves the package's claims again, so this takes minutes.
cd "$(dirname "$0")/.." && exec sh test/install.sh --release
