// Runs whole searches for the other test files, and describes their reports in a few words.

import ./fixtures { answered, half_sent, ms }
import ./plan { Plan }
import ./reading { Reading }
import ./safeload { Report, Request, Search }
import ./verdict { Verdict }

// Runs a search to its end, with the readings that `generate` gives.
pub fn run_search(plan: Plan, generate: fn(Request) -> Reading) -> Report {
  var search = Search.new(plan)
  while search.next() is some(request) { search.record(request, generate(request)) }
  search.report()
}

// How the service is during one trial. It's swamped by any rate above `capacity`, and stays so
// until one at or below `relief`.
pub data Service {
  capacity: Int = 4150,
  relief: Int = 3200,
  // Its latency while it isn't swamped.
  latency: Int = 50 * ms,
  // If the generator is weak it sends half of what was asked, which doesn't swamp the service.
  is_generator_weak: Bool = false,
}

// Takes one reading. `is_swamped` lasts from each reading to the next.
fn Service.reading(self, request: Request, edit is_swamped: Bool) -> Reading {
  if @is_generator_weak { return half_sent(request) }

  is_swamped = request.rate > @capacity or (is_swamped and request.rate > @relief)
  answered(request, if is_swamped { 900 * ms } else { @latency })
}

// Runs a search to its end, against a service that may change from one request to the next.
pub fn run_service(plan: Plan, service_for: fn(Request) -> Service) -> Report {
  var is_swamped = false
  run_search(plan, request => service_for(request).reading(request, edit is_swamped))
}

// The same, but returns the report before each trial, and then the one at the end.
pub fn watch_service(plan: Plan, service_for: fn(Request) -> Service) -> List<Report> {
  var search = Search.new(plan), reports = List<Report>(), is_swamped = false
  while search.next() is some(request) {
    if request.reading == 0 { reports.push(search.report()) }
    search.record(request, service_for(request).reading(request, edit is_swamped))
  }

  reports + [search.report()]
}

// Gives the ending, the number of trials, and then the supported, recovery and overload rates.
pub fn summary(report: Report) -> Text {
  rates = [report.supported?.rate, report.recovery?.rate, report.overload?.rate].map(
    given => if given is some(rate) { "{rate}" } else { "none" }
  )
  "{report.ending?.name else "unfinished"} after {report.evidence.size}: {rates.join(" ")}"
}

// Lists the trials from position `start` on, as the first letters of each one's purpose, and its
// rate.
pub fn route(report: Report, start: Int = 0) -> Text {
  report.evidence[start..]
    .map(entry => "{entry.trial.purpose.name.first_bytes(2)}{entry.trial.rate}")
    .join(" ")
}

pub fn verdicts(report: Report, first: Int, last: Int) -> Text {
  report.evidence[first..last + 1].map(entry => entry.trial.verdict.name).join(" ")
}

// The positions of the trials that got this verdict.
pub fn trials_judged(report: Report, verdict: Verdict) -> List<Int> {
  var positions = List<Int>()
  for at, entry in report.evidence {
    if entry.trial.verdict == verdict { positions.push(at) }
  }

  positions
}

// Parts of a route with the default plan and the usual Service: the ramps from a baseline to a rate
// just above 4,000, and a recovery that clears at 3,000 with the baseline after it.
pub const ramps = "ra2000 ra3000 ra4000"
pub const recovery = "re3000 re3000 re3000 ba1000"
