#!/bin/sh
# Runs the scripts in this folder, or those that are named, each on empty data. They take minutes,
# so the gate leaves them out. Run `stet build` first.
set -e
top=$(cd "$(dirname "$0")/.." && pwd)
export PROGRAM="${PROGRAM:-$top/tmp/main}" PORT="${PORT:-8099}"
export URL="http://127.0.0.1:$PORT"
work=$(mktemp -d)
trap 'rm -rf "$work"' EXIT
[ $# -gt 0 ] || set -- "$top"/slow/*.stet
for script; do
  echo "$script"
  stet build "$script" --dev -o "$work/script"
  (cd "$work" && ./script)
  rm -rf "$work/data"
done
