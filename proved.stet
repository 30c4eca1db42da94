// Claims about a whole search, on the loop that a host runs. It isn't part of the built library.

import ./reading { Reading }
import ./safeload { Report, Request, Search }
import ./settings { Settings }

// Stands for any generator and any service. Nothing is known about its readings.
pub port Generator {
  read(request: Request) -> Reading
}

// Rule 7: every search ends, whatever the readings are, unless the host stops at a refusal.
pub fn run_to_the_end(settings: Settings) -> Report {
  claim terminates
  claim never panics
  claim if succeeds { result.ending is not none }

  var search = Search.start(settings)
  while search.next() is some(request) {
    spec left = search.work_left()

    decreases (
      left.baselines,
      left.top,
      left.room,
      left.distance,
      left.retries,
      left.passes,
      left.readings,
    )

    search.record(request, Generator.read(request))
  }

  search.report()
}
