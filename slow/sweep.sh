#!/bin/sh
set -e
# Runs the sweeps that test/hosts.sh cuts short, at their full size. Start it from the project's top.

stet build putwall.stet --lib c -o hosts/go/native
cd hosts/go
go test -count=1 -run '^TestBigSweep$' .
