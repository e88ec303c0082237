#!/bin/sh
# Checks every yard that can be picked at random against its recorded game, in about a minute.
# Run it from the project's top, after `stet build`.
set -e

top=$PWD
folder=$(mktemp -d)
trap 'rm -r "$folder"' EXIT
cd "$folder"
PROGRAM="$top/tmp/main" sh "$top/test/same_games.sh" 10
echo "yards 0 to 9999 are what they were"
