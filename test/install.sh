#!/bin/sh
# Adds the package to an empty project, and runs the README's example there. Some mistakes, such as
# an import that starts at the project's root, only show once the package is a dependency.
set -eu

package=$PWD
work=$(mktemp -d)
trap 'rm -rf "$work"' EXIT

readme_block() {
  awk -v fence="\`\`\`$1" '/^```/ { is_inside = ($0 == fence); next } is_inside' "$package/README.md"
}

stet new "$work/user" tool empty
cd "$work/user"
stet add "$package" local/idmatch
readme_block stet > src/main.stet
stet run src/main.stet > "$work/printed"
readme_block text | diff - "$work/printed"
