#!/bin/sh
# Checks a season in which molds wait for presses. It's half the size of slow/scarce_presses.sh's.
exec "$(dirname "$0")/season.py" --scarce-presses --replan --allowances --days 90 --orders 100
