#!/bin/sh
# Runs the README's commands with the built program, $PROGRAM, and compares what they print with
# what the README shows. It runs in an empty folder.
set -eu

project=$(cd "$(dirname "$0")/.." && pwd)

# Prints the README's fenced blocks of this language, one after another.
blocks() {
  sed -n '/^```'"$1"'$/,/^```$/p' "$project/README.md" | grep -v '^```'
}

mkdir demo tmp
cp "$project/demo/small.json" demo/
ln -s "$PROGRAM" tmp/main

blocks json | diff - demo/small.json
blocks sh > commands
sh -e commands > printed
blocks text | diff - printed
