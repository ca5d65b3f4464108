#!/bin/sh
# Runs the programs in timed/, one at a time. Their limits are for an optimized build, and a .stet
# script here would get a development one.
set -e
folder=$(mktemp -d)
trap 'rm -rf "$folder"' EXIT
for program in timed/*.stet; do
  stet build "$program" -o "$folder/timed"
  "$folder/timed"
done
