#!/bin/sh
# Checks the built server's ranking and rounds with 3,000 volunteers, which takes a few minutes. The
# gate leaves it out, so run it after `stet build` whenever either changes.
cd "$(dirname "$0")/.." || exit
PROGRAM=tmp/main PORT=${PORT:-8099} VOLUNTEERS=3000 exec test/large_study.py
