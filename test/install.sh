#!/bin/sh
# Adds the package to an empty project, and runs the README's examples there. Some mistakes, such as
# an import that starts at the project's root, only show once the package is a dependency.
# With --release, which slow/release.sh passes, it runs each example's release.
set -eu

package=$PWD
work=$(mktemp -d)
trap 'rm -rf "$work"' EXIT

# Prints the block in the language $1 that comes in the place $2.
readme_block() {
  awk -v fence="\`\`\`$1" -v place="$2" \
    '/^```/ { is_inside = ($0 == fence && ++seen == place); next } is_inside' "$package/README.md"
}

for example in $(seq "$(grep -c '^```stet$' "$package/README.md")"); do
  stet new "$work/user$example" tool empty
  cd "$work/user$example"
  stet add "$package" local/idmatch
  readme_block stet "$example" > src/main.stet
  if [ "${1-}" = --release ]; then
    STET_CACHE="$work/cache$example" stet release
    out/main > "$work/printed"
  else
    stet run src/main.stet > "$work/printed"
  fi

  readme_block text "$example" | diff - "$work/printed"
done
