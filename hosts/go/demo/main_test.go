package main

import (
	"strings"
	"testing"
)

func TestTheDemoFindsTheClustersLimits(t *testing.T) {
	for name, c := range map[string]struct {
		staging cluster
		want    string
	}{
		"an overload": {
			cluster{capacity: 4150, relief: 3200, generatorLimit: 10_000, noisyTrial: -1},
			"recovered supported: 4000 a second (trials 14 to 16) recovery: 3000 a second (trials 20 to 22) " +
				"overload: 5000 a second (trial 17)",
		},
		"a drifted baseline": {
			cluster{capacity: 4150, relief: 3200, generatorLimit: 10_000, noisyTrial: 10},
			"recovered supported: 4000 a second (trials 25 to 27) recovery: 3000 a second (trials 31 to 33) " +
				"overload: 5000 a second (trial 28)",
		},
		"a weak generator": {
			cluster{capacity: 4150, relief: 3200, generatorLimit: 2500, noisyTrial: -1},
			"generator limited supported: 2000 a second (trials 4 to 6) recovery: none overload: none",
		},
	} {
		if got := summary(t, 0, 0, c.staging); got != c.want {
			t.Errorf("with %s, got %q, want %q", name, got, c.want)
		}
	}
}

func TestTheDemoNarrowsToItsResolution(t *testing.T) {
	// This cluster slows past the latency limit at 4,346, before it's swamped.
	got := summary(t, 100, 0, cluster{capacity: 4500, relief: 3200, generatorLimit: 10_000, noisyTrial: -1})
	want := "recovered supported: 4312 a second (trials 48 to 50) recovery: 3000 a second (trials 40 to 42) " +
		"overload: 4375 a second (trial 39)"
	if got != want {
		t.Errorf("got %q, want %q", got, want)
	}
}

func TestTheDemoBeginsAtItsStartingRate(t *testing.T) {
	got := summary(t, 0, 4000, cluster{capacity: 4150, relief: 3200, generatorLimit: 10_000, noisyTrial: -1})
	want := "recovered supported: 4000 a second (trials 4 to 6) recovery: 3000 a second (trials 10 to 12) " +
		"overload: 5000 a second (trial 7)"
	if got != want {
		t.Errorf("got %q, want %q", got, want)
	}
}

// summary runs the demo, and returns what it prints after its trials, on one line.
func summary(t *testing.T, resolution, start int64, staging cluster) string {
	t.Helper()
	var out strings.Builder
	if err := findSafeLoad(&out, 8000, resolution, start, staging.generate); err != nil {
		t.Fatal(err)
	}
	_, rest, _ := strings.Cut(out.String(), "ending:")
	return strings.Join(strings.Fields(rest), " ")
}
