package main

import (
	"strings"
	"testing"
)

func TestTheDemoFindsTheClustersLimits(t *testing.T) {
	for name, c := range map[string]struct {
		staging cluster
		want    string
	}{
		"an overload": {
			cluster{capacity: 4150, relief: 3200, generatorLimit: 10_000, noisyTrial: -1},
			"recovered supported: 4000 a second (trials 14 to 16) recovery: 3000 a second (trials 20 to 22) " +
				"overload: 5000 a second (trial 17)",
		},
		"a drifted baseline": {
			cluster{capacity: 4150, relief: 3200, generatorLimit: 10_000, noisyTrial: 10},
			"recovered supported: 4000 a second (trials 25 to 27) recovery: 3000 a second (trials 31 to 33) " +
				"overload: 5000 a second (trial 28)",
		},
		"a weak generator": {
			cluster{capacity: 4150, relief: 3200, generatorLimit: 2500, noisyTrial: -1},
			"generator limited supported: 2000 a second (trials 4 to 6) recovery: none overload: none",
		},
	} {
		var out strings.Builder
		if err := findSafeLoad(&out, 8000, c.staging.generate); err != nil {
			t.Fatal(err)
		}
		_, summary, _ := strings.Cut(out.String(), "ending:")
		if got := strings.Join(strings.Fields(summary), " "); got != c.want {
			t.Errorf("with %s, got %q, want %q", name, got, c.want)
		}
	}
}
