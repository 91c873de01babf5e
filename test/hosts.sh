#!/bin/sh
set -e
# Builds the library, and runs the tests of the Go package and its caller.

stet build putwall.stet --lib c -o hosts/go/native
cd hosts/go
go vet ./...
go test -count=1 -short ./...
