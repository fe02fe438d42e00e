#!/bin/sh
# Runs a million messages both ways. The digests are those that the untuned package gives.
set -e
stet build bench/events.stet -o tmp/events

total="1,000,000 messages, 18,278,383,883 bytes"
[ "$(tmp/events simulated)" = "$total, digest 14301633091328750965" ]
[ "$(tmp/events carried)" = "$total, digest 7582851485888761481" ]
