#!/bin/sh
# Builds the library for Go, and runs the Go tests. It runs in the package's folder.
set -e

stet build --lib c scripture.stet -o hosts/go/lib
cd hosts/go
go vet ./...
go test -count=1 -timeout=2m ./...
