package safeload

import (
	"context"
	"errors"
	"fmt"
)

// Generator sends the requested load for one window, and says what happened. It should hold that
// rate until its next call, since a pause lets queues drain and flatters the service.
type Generator func(ctx context.Context, request Request) (Reading, error)

// Run directs a whole search. If ctx is canceled, or the generator fails or gives an impossible
// reading, it returns that error together with the report so far. The reading that was under way at
// a cancel is discarded. Stop the load once it returns.
func Run(ctx context.Context, plan Plan, generate Generator) (Report, error) {
	search, err := NewSearch(plan)
	if err != nil {
		return Report{}, err
	}
	defer search.Close()

	runErr := search.drive(ctx, generate)
	report, err := search.Report()
	return report, errors.Join(runErr, err)
}

func (s *Search) drive(ctx context.Context, generate Generator) error {
	for {
		request, ok, err := s.Next()
		if !ok {
			return err
		}
		if err := ctx.Err(); err != nil {
			return err
		}

		reading, err := generate(ctx, request)
		if err == nil {
			// A cancel may have cut the reading short, which would look like a shortfall or a breach.
			err = ctx.Err()
		}
		if err == nil {
			err = s.Record(request, reading)
		}
		if err != nil {
			return fmt.Errorf("trial %d, at %d requests a second: %w", request.Trial, request.Rate, err)
		}
	}
}
