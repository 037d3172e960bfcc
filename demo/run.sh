#!/bin/sh
# Usage: demo/run.sh PROGRAM
# Runs the worker on the messages beside this script, against a stand-in for the carriers.
set -eu
program=$1
demo=$(dirname "$0")
folder=$(mktemp -d)
started=
trap 'kill $started || true; wait; rm -r "$folder"' EXIT

wait_for() {
  for _ in $(seq 300); do
    [ -s "$1" ] && return
    sleep 0.1
  done
  echo "gave up waiting for $1" >&2
  exit 1
}

cp "$demo/terms.json" "$folder"
mkdir "$folder/inbox" "$folder/photos"
for parcel in SF1 SF2 SF3 SF4; do echo "a photo" > "$folder/photos/$parcel.jpg"; done
split -l 1 "$demo/messages.jsonl" "$folder/inbox/"

python3 "$demo/gateway.py" > "$folder/url" &
started=$!
wait_for "$folder/url"

BOOKING_URL=$(cat "$folder/url") BOOKING_TOKEN=demo "$program" run "$folder" &
started="$started $!"
wait_for "$folder/packing-lists/box-1.txt"
sleep 1
"$program" status "$folder"
