#!/bin/sh
# Builds the library, and runs the tests of the Go package that calls it.
set -eu

stet build --lib c periods.stet -o hosts/go/lib
cd hosts/go
go vet ./...
go test -count=1 ./...
