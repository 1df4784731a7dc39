#!/bin/sh
# README.md's first example prints what README.md says that it does. Inside this project the package
# is imported by its own name, which is the only change.
set -e
first_block() {
  awk -v kind="$1" '$0 == "```" kind { on = 1; next } on && /^```/ { exit } on' README.md
}

mkdir -p tmp/readme
first_block stet | sed 's|^import art/bend|import bend|' > tmp/readme/main.stet
stet run tmp/readme/main.stet > tmp/readme/printed.txt
first_block text | diff - tmp/readme/printed.txt
