// Demo finds the safe load of a simulated cluster, and prints the evidence.
package main

import (
	"context"
	"flag"
	"fmt"
	"io"
	"log"
	"os"
	"text/tabwriter"
	"time"

	"example.com/safeload/safeload"
)

func main() {
	var staging cluster
	ceiling := flag.Int64("ceiling", 8000, "the most requests a second that a trial may send")
	resolution := flag.Int64("resolution", 0, "how close to an overload to narrow the supported rate, or 0 for no narrowing")
	start := flag.Int64("start", 0, "the starting rate, such as the last supported rate, or 0 for none")
	flag.Int64Var(&staging.capacity, "capacity", 4150, "the rate above which the cluster is swamped")
	flag.Int64Var(&staging.relief, "relief", 3200, "the rate at which a swamped cluster recovers")
	flag.Int64Var(&staging.generatorLimit, "generator", 10_000, "the most that the generator can send")
	flag.Int64Var(&staging.noisyTrial, "noisy", -1, "the trial that a noisy neighbor disturbs")
	flag.Parse()

	if err := findSafeLoad(os.Stdout, *ceiling, *resolution, *start, staging.generate); err != nil {
		log.Fatal(err)
	}
}

func findSafeLoad(out io.Writer, ceiling, resolution, start int64, generate safeload.Generator) error {
	plan := safeload.DefaultPlan(1000, ceiling, 1000, safeload.Limits{
		Percentile: 99 * safeload.Percent,
		Latency:    200 * time.Millisecond,
		Errors:     0.1 * safeload.Percent,
	})
	plan.StepDown = 500
	plan.Resolution = resolution
	plan.StartingRate = start

	report, err := safeload.Run(context.Background(), plan, generate)
	if err != nil {
		return err
	}
	return printReport(out, report)
}

func printReport(out io.Writer, report safeload.Report) error {
	table := tabwriter.NewWriter(out, 0, 0, 2, ' ', 0)
	fmt.Fprintln(table, "trial\tpurpose\trate\treadings\tp99\terrors\tverdict\tdecision\tstanding")
	for i, trial := range report.Trials {
		last := trial.Readings[len(trial.Readings)-1]
		fmt.Fprintf(table, "%d\t%s\t%d\t%d\t%dms\t%.1f%%\t%s\t%s\t%s\n",
			i, trial.Purpose, trial.Rate, len(trial.Readings), last.Latency.Milliseconds(),
			float64(last.ErrorShare)/safeload.Percent, trial.Verdict, trial.Decision, trial.Standing)
	}
	fmt.Fprintf(table, "\nending:\t%s\nsupported:\t%s\nrecovery:\t%s\noverload:\t%s\n",
		report.Ending, describe(report.Supported), describe(report.Recovery), describeOverload(report.Overload))
	return table.Flush()
}

func describe(finding *safeload.Finding) string {
	if finding == nil {
		return "none"
	}
	return fmt.Sprintf("%d a second (trials %d to %d)", finding.Rate, finding.FirstTrial, finding.LastTrial)
}

func describeOverload(overload *safeload.Overload) string {
	if overload == nil {
		return "none"
	}
	return fmt.Sprintf("%d a second (trial %d)", overload.Rate, overload.Trial)
}
