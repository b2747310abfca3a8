#!/bin/sh
# Runs test/review.py on 10,000 products, which takes two minutes and 1.2 GB of temporary files.
set -eu
review=$(cd "$(dirname "$0")/../test" && pwd)/review.py
folder=$(mktemp -d)
trap 'rm -rf "$folder"' EXIT
cd "$folder"
"$review" 10000
