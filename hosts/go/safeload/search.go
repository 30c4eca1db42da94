// Package safeload directs a series of load trials, to find how much traffic a service can sustain.
// The caller keeps the load generator. Every decision is made by the Stet library in lib/.
package safeload

// #cgo LDFLAGS: ${SRCDIR}/lib/libsafeload.a
// #include <stdlib.h>
// #include "lib/safeload.h"
import "C"

import (
	"embed"
	"errors"
	"fmt"
	"math"
	"runtime"
	"sync"
	"time"
	"unsafe"
)

// Go only knows of the files in lib/ if they're embedded. Otherwise `go mod vendor` would leave them
// behind, and the build cache wouldn't notice new ones. The linker leaves this unused copy out.
//
//go:embed lib
var _ embed.FS

var (
	ErrInvalidPlan = errors.New("safeload: invalid plan")
	ErrClosed      = errors.New("safeload: the search is closed")
	// ErrAborted means that the library ran out of memory or met a bug. The search is lost.
	ErrAborted = errors.New("safeload: the search was aborted")

	// Record changes nothing when it returns one of these.
	ErrFinished        = errors.New("safeload: the search has finished")
	ErrWrongRequest    = errors.New("safeload: the search is waiting on another request")
	ErrNegativeNumber  = errors.New("safeload: the reading has a negative count or time")
	ErrTooManyOutcomes = errors.New("safeload: the reading has more answers and errors than requests")
)

// Purpose says why a trial is run.
type Purpose string

const (
	// Baseline measures the environment under a light load.
	Baseline Purpose = "baseline"
	// Ramp brings the load up to the next rate of interest, within the permitted step.
	Ramp Purpose = "ramp"
	// Climb tests whether a rate is supported.
	Climb Purpose = "climb"
	// Recovery tests whether the service is healthy again at a lower rate, after an overload.
	Recovery Purpose = "recovery"
	// Narrow tests whether a rate between two steps of the climb is supported.
	Narrow Purpose = "narrow"
)

var purposes = map[C.safeload_Purpose]Purpose{
	C.safeload_Purpose_baseline: Baseline,
	C.safeload_Purpose_ramp:     Ramp,
	C.safeload_Purpose_climb:    Climb,
	C.safeload_Purpose_recovery: Recovery,
	C.safeload_Purpose_narrow:   Narrow,
}

// Request asks the generator to send Rate requests a second for Window.
type Request struct {
	// Trial is the trial's position in the search, and Reading the reading's in the trial. Both
	// count from 0.
	Trial, Reading int64
	Purpose        Purpose
	Rate           int64
	Window         time.Duration
}

// Reading says what became of the requests that were sent in one window. A request that's in neither
// Errors nor Latencies counts as an error.
type Reading struct {
	// Elapsed is how long the sending took, without any wait for the last answers.
	Elapsed time.Duration
	Sent    int64
	Errors  int64
	// Latencies holds the good answers, in any order. Its counts aren't cumulative.
	Latencies []Bucket
}

// Bucket counts answers that took no longer than UpTo.
type Bucket struct {
	UpTo  time.Duration
	Count int64
}

// Forever is the bound of a histogram's overflow bucket.
const Forever time.Duration = math.MaxInt64

// Search is one search, taken a reading at a time. Goroutines may share it. Close it to free its memory.
type Search struct {
	mutex sync.Mutex
	// The library keeps pointers to these, so they're in C's memory. They're nil once it's closed.
	heap   *C.safeload_Heap
	handle *C.safeload_Search
}

// NewSearch starts a search. If the plan makes no sense, the error is an ErrInvalidPlan that says why.
func NewSearch(plan Plan) (*Search, error) {
	s := &Search{
		heap:   (*C.safeload_Heap)(C.calloc(1, C.sizeof_safeload_Heap)),
		handle: (*C.safeload_Search)(C.calloc(1, C.sizeof_safeload_Search)),
	}
	if s.heap == nil || s.handle == nil {
		s.Close()
		return nil, fmt.Errorf("%w: out of memory", ErrAborted)
	}

	settings := plan.toC()
	var result C.safeload_SearchOrInvalidPlan
	err := s.call(func() C.safeload_TryStatus {
		return C.safeload_try_Search_start(s.heap, &settings, &result)
	})
	if err == nil && result.kind != C.safeload_SearchOrInvalidPlan_ok {
		reason := (*C.safeload_InvalidPlan)(unsafe.Pointer(&result.anon0)).reason
		err = fmt.Errorf("%w: %s", ErrInvalidPlan, C.GoStringN(reason.data, C.int(reason.size)))
	}
	if err != nil {
		s.Close()
		return nil, err
	}

	*s.handle = *(*C.safeload_Search)(unsafe.Pointer(&result.anon0))
	return s, nil
}

// Next returns the reading to take next, or false if the search has ended. It's the same request
// until Record accepts a reading for it.
func (s *Search) Next() (Request, bool, error) {
	var next C.safeload_RequestOrNone
	err := s.call(func() C.safeload_TryStatus {
		return C.safeload_try_Search_next(s.heap, s.handle, &next)
	})
	if err != nil || !next.is_some {
		return Request{}, false, err
	}
	return Request{
		Trial:   int64(next.value.trial),
		Reading: int64(next.value.reading),
		Purpose: purposes[next.value.purpose],
		Rate:    int64(next.value.rate),
		Window:  time.Duration(next.value.window),
	}, true, nil
}

// Record takes the reading for the request that Next returned. Don't record one that you
// interrupted, since it would be judged as if it were whole.
func (s *Search) Record(request Request, reading Reading) error {
	cRequest, ok := request.toC()
	if !ok {
		return ErrWrongRequest
	}

	var pinner runtime.Pinner
	defer pinner.Unpin()
	cReading := reading.toC(&pinner)

	var result C.safeload_NothingOrBadReadingOrOutOfTurn
	err := s.call(func() C.safeload_TryStatus {
		return C.safeload_try_Search_record(s.heap, s.handle, &cRequest, &cReading, &result)
	})
	if err != nil || result.kind == C.safeload_NothingOrBadReadingOrOutOfTurn_ok {
		return err
	}
	return refusalFromC((*C.safeload_BadReadingOrOutOfTurn)(unsafe.Pointer(&result.anon0)))
}

// Close frees the search. Closing it again does nothing.
func (s *Search) Close() {
	s.mutex.Lock()
	defer s.mutex.Unlock()

	if s.heap != nil {
		C.safeload_free_heap(s.heap)
	}
	C.free(unsafe.Pointer(s.heap))
	C.free(unsafe.Pointer(s.handle))
	s.heap, s.handle = nil, nil
}

// call gives body sole use of the search.
func (s *Search) call(body func() C.safeload_TryStatus) error {
	s.mutex.Lock()
	defer s.mutex.Unlock()
	if s.heap == nil {
		return ErrClosed
	}

	// The reason that a call stopped belongs to the thread that made it.
	runtime.LockOSThread()
	defer runtime.UnlockOSThread()

	switch body() {
	case C.safeload_RETURNED:
		return nil
	case C.safeload_HEAP_LOST:
		return ErrAborted
	default:
		return fmt.Errorf("%w: %s", ErrAborted, C.GoString(C.safeload_stopped()))
	}
}

// toC returns false for an unknown purpose, which would abort the search if it were passed in.
func (r Request) toC() (C.safeload_Request, bool) {
	for tag, purpose := range purposes {
		if purpose == r.Purpose {
			return C.safeload_Request{
				trial:   C.int64_t(r.Trial),
				reading: C.int64_t(r.Reading),
				purpose: tag,
				rate:    C.int64_t(r.Rate),
				window:  C.int64_t(r.Window),
			}, true
		}
	}
	return C.safeload_Request{}, false
}

func (r Reading) toC(pinner *runtime.Pinner) C.safeload_Reading {
	reading := C.safeload_Reading{
		elapsed: C.int64_t(r.Elapsed),
		sent:    C.int64_t(r.Sent),
		errors:  C.int64_t(r.Errors),
	}
	if len(r.Latencies) == 0 {
		return reading
	}

	buckets := make([]C.safeload_Bucket, len(r.Latencies))
	for i, bucket := range r.Latencies {
		buckets[i] = C.safeload_Bucket{up_to: C.int64_t(bucket.UpTo), count: C.int64_t(bucket.Count)}
	}
	pinner.Pin(&buckets[0])
	reading.latencies = C.safeload_BucketList{data: &buckets[0], size: C.size_t(len(buckets))}
	return reading
}

var badReadings = map[C.safeload_BadReading]error{
	C.safeload_BadReading_negative_number:             ErrNegativeNumber,
	C.safeload_BadReading_more_outcomes_than_requests: ErrTooManyOutcomes,
}

var outOfTurn = map[C.safeload_OutOfTurn]error{
	C.safeload_OutOfTurn_already_finished: ErrFinished,
	C.safeload_OutOfTurn_wrong_request:    ErrWrongRequest,
}

func refusalFromC(refusal *C.safeload_BadReadingOrOutOfTurn) error {
	// cgo shows a union as its bytes. Each member of this one is a one-byte tag.
	tag := refusal.anon0[0]
	known := outOfTurn[C.safeload_OutOfTurn(tag)]
	if refusal.kind == C.safeload_BadReadingOrOutOfTurn_BadReading {
		known = badReadings[C.safeload_BadReading(tag)]
	}
	if known == nil {
		panic("safeload: the library has a refusal that this package doesn't know")
	}
	return known
}
