#!/bin/sh
# Comparing large explanations mustn't take long. That takes an optimized build and a real clock.
set -eu
folder=$(mktemp -d)
trap 'rm -rf "$folder"' EXIT

stet build bench/comparing.stet -o "$folder/comparing"
"$folder/comparing"
