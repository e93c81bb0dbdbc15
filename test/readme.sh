#!/bin/sh
# Runs README.md's first two programs by the steps that it gives, and checks that each prints what
# its comments show. test/hourly.sh has the other two.
set -eu

package=$PWD
scratch=$(mktemp -d)
trap 'rm -rf "$scratch"' EXIT
cd "$scratch"
stet new readings tool empty
cd readings
stet add "$package" local/runpack

for heading in "Packing a sequence" "A live log"; do
  sed -n "/^## $heading\$/,/^\`\`\`\$/p" "$package/README.md" | sed '1,/^```stet$/d; $d' > src/main.stet
  sed -n 's|.*Console.print(.*)  // ||p' src/main.stet > ../shown
  test -s ../shown
  stet run src/main.stet > ../printed
  diff ../shown ../printed
done
