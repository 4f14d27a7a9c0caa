#!/bin/sh
# Runs test/speed.sh with 5,000 replacements, which can take over a minute. Give it a built program.
set -eu
program=$(realpath "$1")
script=$(realpath "$(dirname "$0")/../test/speed.sh")
folder=$(mktemp -d)
trap 'rm -r "$folder"' EXIT
cd "$folder"
PROGRAM=$program REPLACEMENTS=5000 "$script"
