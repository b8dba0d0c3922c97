#!/bin/sh
# Runs test/payroll.py on all forty years, which is too slow for the gate. $PROGRAM is the whole path
# of the built program.
set -eu
project=$(cd "$(dirname "$0")/.." && pwd)
folder=$(mktemp -d)
trap 'rm -r "$folder"' EXIT
cd "$folder"
python3 "$project/test/payroll.py" 480
