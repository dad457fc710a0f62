#!/bin/sh
set -e
# Runs test/load.py at the size of the quotas. Usage: slow/largest.sh PROGRAM PORT
program=$(realpath "$1")
script=$(realpath "$(dirname "$0")/../test/load.py")
folder=$(mktemp -d)
trap 'rm -rf "$folder"' EXIT
cd "$folder"
PROGRAM=$program PORT=$2 ASSETS=1000000 "$script"
