#!/bin/sh
# Puts README.md's example in a new module, and runs it from its vendored dependencies alone. It
# starts in the package's folder.
set -e

work=$(mktemp -d)
trap 'rm -rf "$work"' EXIT

# It has its own build, since hosts.sh may be writing the usual one.
original="$work/original/hosts/go"
mkdir -p "$original/safeload" "$work/tool"
cp hosts/go/go.mod "$original"
cp hosts/go/safeload/*.* "$original/safeload"
stet build safeload.stet --lib c -o "$original/safeload/lib"

awk '/^```/ { is_example = 0 } /^package main$/ { is_example = 1 } is_example' README.md \
  > "$work/tool/main.go"

cd "$work/tool"
go mod init example.com/tool
go mod edit -require example.com/safeload@v0.0.0 -replace example.com/safeload="$original"
go mod vendor

# Nothing may be left behind, even a file that only another platform's build would read.
diff -r -x '*_test.go' "$original/safeload" vendor/example.com/safeload/safeload

mv "$work/original" "$work/moved"
printed=$(go run -mod=vendor .)
echo "$printed"
test "$printed" = "8000 reached ceiling"
