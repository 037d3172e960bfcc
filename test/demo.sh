#!/bin/sh
# Runs demo/run.sh with the built program.
set -eu

sh "$(dirname "$0")/../demo/run.sh" "$PROGRAM" > out
grep -qF 'Freight:  CNY 345.00 (440.00 if sent separately)' out
grep -qF 'SF4  disputed: the spout is chipped' out
grep -qF '1 parcel to ship, 1 box booked' out
