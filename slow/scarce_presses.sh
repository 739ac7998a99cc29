#!/bin/sh
# Checks test/season.py's half year with fewer presses, so that molds wait for them. It can take over
# a minute. Run it as `PROGRAM=tmp/main slow/scarce_presses.sh`.
exec "$(dirname "$0")/../test/season.py" --scarce-presses --replan --allowances
