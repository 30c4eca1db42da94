package main

import (
	"context"
	"time"

	"example.com/safeload/safeload"
)

// cluster stands in for a staging cluster and its load generator. It takes no real time.
type cluster struct {
	// More than capacity starts a storm of retries, which lasts until the load is down to relief.
	capacity, relief int64
	// generatorLimit is the most that the generator can send.
	generatorLimit int64
	// A noisy neighbor slows every answer during this trial.
	noisyTrial int64

	isSwamped bool
	latency   time.Duration
}

// generate is a safeload.Generator.
func (c *cluster) generate(_ context.Context, request safeload.Request) (safeload.Reading, error) {
	rate := min(request.Rate, c.generatorLimit)
	c.isSwamped = rate > c.capacity || c.isSwamped && rate > c.relief

	// Queues take a few readings to fill or drain.
	c.latency += (c.settledLatency(rate) - c.latency) * 9 / 10
	latency := c.latency
	if request.Trial == c.noisyTrial {
		latency += 40 * time.Millisecond
	}

	sent := int64(float64(rate) * request.Window.Seconds())
	var errors int64
	if c.isSwamped {
		errors = sent / 5
	}
	slow := (sent - errors) / 10
	return safeload.Reading{
		Elapsed: request.Window,
		Sent:    sent,
		Errors:  errors,
		Latencies: []safeload.Bucket{
			{UpTo: latency / 3, Count: sent - errors - slow},
			{UpTo: latency, Count: slow},
		},
	}, nil
}

func (c *cluster) settledLatency(rate int64) time.Duration {
	if c.isSwamped {
		return 2 * time.Second
	}
	busy := float64(rate) / float64(c.capacity)
	return time.Duration(float64(30*time.Millisecond) / (1 - 0.88*busy))
}
