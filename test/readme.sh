#!/bin/sh
# A new project can add the package, and README.md's first example then prints what it shows.
set -e
package=$PWD
project=$(mktemp -d)
trap 'rm -rf "$project"' EXIT

first_block() {
  awk -v start='```'"$1" '$0 == start { on = 1; next } on && $0 == "```" { exit } on' "$package/README.md"
}

cd "$project"
stet new . tool empty > /dev/null
stet add "$package" cooling/racksensors
first_block stet > example.stet
stet run example.stet > printed.txt
first_block text | diff - printed.txt
