// Lends the results log to one thread at a time, so that two can't both find a cycle unjudged.
import semaphore { Semaphore }
import tasks
import ./results { Results }

pub locked port Ledger = Shelf { queue, lend, put_back }

// `results` is none while it's lent.
pub type Shelf { results: Results?, permits: Semaphore }

pub fn Shelf.new(take results: Results) -> Shelf { Shelf { results, permits: Semaphore.new(1) } }

fn Shelf.queue(edit self, request: semaphore.Request) -> semaphore.Response {
  @permits.handle(request)
}

fn Shelf.lend(edit self) -> Results { @results.take() else panic("there's only one permit") }
fn Shelf.put_back(edit self, take results: Results) { @results = results }

// Callers are served in order. Each one waits for `f`, so it mustn't touch an export folder.
pub inline fn with_results<R, E>(f: fn(edit Results) -> R fails E) -> R fails E {
  semaphore.with_permit_from(
    request => Ledger.queue(request),
    () => {
      var results = Ledger.lend()
      outcome = f(edit results) catch e {
        Ledger.put_back(results)
        fail e
      }

      Ledger.put_back(results)
      outcome
    },
  ) catch tasks.CancelReason(_) {
    panic("a file in hand isn't canceled")
  }
}
