#!/bin/sh
# Builds the example of saving by the hour from README.md, as a user would, and runs it on a real
# disk. demo/hourly/main.tests has the cases that a simulated machine can show.
set -eu

package=$PWD
scratch=$(mktemp -d)
trap 'rm -rf "$scratch"' EXIT
cd "$scratch"
stet new user tool empty
cd user
echo "  may edit ." >> package.stet
stet add "$package" local/runpack

# Builds the first program under a heading of README.md, and gives it a name.
build() {
  sed -n "/^#* $1\$/,/^\`\`\`\$/p" "$package/README.md" | sed '1,/^```stet$/d; $d' > src/main.stet
  stet build src/main.stet -o "$scratch/$2"
}

build "Saving by the hour" hourly

begin() {
  echo "$1"
  cd "$(mktemp -d "$scratch/case.XXXXXX")"
}

size_of() { echo $(($(wc -c < "$1"))); }

begin "a hundred runs leave 300 hours"
test "$(../hourly | tr '\n' ' ')" = "0 values so far 7200 sevens "
for _ in $(seq 99); do ../hourly > /dev/null; done
test "$(size_of pump.log)" = 2700
