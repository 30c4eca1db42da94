#!/bin/sh
# Puts README.md's Go examples in a new module, and runs them: plain, from its vendored dependencies
# alone, and against a service that never recovers. It starts in the package's folder.
set -e

work=$(mktemp -d)
trap 'rm -rf "$work"' EXIT

# It has its own build, since hosts.sh may be writing the usual one.
original="$work/original/hosts/go"
mkdir -p "$original/safeload" "$work/tool"
cp hosts/go/go.mod "$original"
cp hosts/go/safeload/*.* "$original/safeload"
stet build safeload.stet --lib c -o "$original/safeload/lib"

# Prints README.md's first Go example, or its second.
example() {
  awk -v wanted="$1" '/^```/ { is_inside = /^```go$/ && ++seen == wanted; next } is_inside' README.md
}

example 1 > "$work/tool/main.go"
cat > "$work/tool/main_test.go" <<END
package main

import (
	"context"
	"testing"
	"time"

	"example.com/safeload/safeload"
)

func TestOnlyASafeRateStartsTheNextSearch(t *testing.T) {
	for ending, want := range map[safeload.Ending]int64{
		safeload.ReachedCeiling: 3500, safeload.Recovered: 3500,
		safeload.NotRecovered: 0, safeload.Drifted: 0, safeload.NoBaseline: 0,
		safeload.GeneratorLimited: 0, safeload.NeverSettled: 0, safeload.Unfinished: 0,
	} {
		limits := safeload.Limits{Percentile: 99 * safeload.Percent, Latency: time.Second, Errors: safeload.Percent}
		plan := safeload.DefaultPlan(1000, 8000, 500, limits)
		report := safeload.Report{Ending: ending, Supported: &safeload.Finding{Rate: 3500}}
		var err error
$(example 2)
		if err != nil || plan.StartingRate != want {
			t.Errorf("after %s, it started at %d with the error %v", ending, plan.StartingRate, err)
		}
	}
}
END

cd "$work/tool"
go mod init example.com/tool
go mod edit -require example.com/safeload@v0.0.0 -replace example.com/safeload="$original"
test "$(go run .)" = "8000 reached ceiling"
go test .

go mod vendor

# Nothing may be left behind, even a file that only another platform's build would read.
diff -r -x '*_test.go' "$original/safeload" vendor/example.com/safeload/safeload

mv "$work/original" "$work/moved"
test "$(go run -mod=vendor .)" = "8000 reached ceiling"

# This service ends as "not recovered", with a supported rate of 3,500 that it can no longer carry.
sed 's/plan, generate)/plan, neverRecover)/' main.go > swamped.go
rm main.go
cat >> swamped.go <<END

var isSwamped bool

func neverRecover(ctx context.Context, request safeload.Request) (safeload.Reading, error) {
	reading, err := generate(ctx, request)
	if isSwamped = isSwamped || request.Rate > 4150; isSwamped {
		reading.Latencies[0].UpTo = 900 * time.Millisecond
	}
	return reading, err
}
END

go build -mod=vendor -o swamped .
if ./swamped > printed 2>&1; then exit 1; fi
grep 'no safe rate .*"not recovered"' printed
if grep 3500 printed; then exit 1; fi
