package safeload

// #include "lib/safeload.h"
import "C"

import (
	"math"
	"time"
)

// Forever is the bound of a histogram's overflow bucket.
const Forever time.Duration = math.MaxInt64

// The library counts microseconds. Limits are rounded down and measurements up, so that rounding
// never turns a failure into a pass.

func microsDown(d time.Duration) C.safeload_Duration {
	return C.safeload_Duration(d.Microseconds())
}

// microsUp rounds away from zero, so that a negative time stays negative and is refused.
func microsUp(d time.Duration) C.safeload_Duration {
	switch rest := d % time.Microsecond; {
	case rest > 0:
		return microsDown(d) + 1
	case rest < 0:
		return microsDown(d) - 1
	}
	return microsDown(d)
}

func durationFromC(micros C.safeload_Duration) time.Duration {
	// Rounding up took Forever just past what a time.Duration holds.
	if int64(micros) > Forever.Microseconds() {
		return Forever
	}
	return time.Duration(micros) * time.Microsecond
}
