// Trying a refused request again, so that it gets through.

part of callchain

// A line that a program's requests go through on their way to the kernel. They come out in the
// order that they went in. A retry waits until no chain is open, and those behind it wait until
// there's none again, so it runs alone and can't be refused as a deadlock.
//
// A Job is whatever the program needs in order to make the request's first `call` or `send`.
pub type Turnstile<Job: Owned> { line: Deque<Entry<Job>> = Deque(), is_retry_running: Bool = false }

type Entry<Job: Owned> { job: Job, is_retry: Bool }

pub fn Turnstile.new() -> Turnstile<Job> {
  claim result.line.is_empty() and not result.is_retry_running

  Turnstile {}
}

// Adds a new request, which only has to wait if there's a retry ahead of it.
pub fn Turnstile.add(edit self, take job: Job) {
  claim identical(@line.items(), old @line.items() + [Entry { job, is_retry: false }])
  claim @is_retry_running == old @is_retry_running

  @line.push_back(Entry { job, is_retry: false })
}

// Adds a request that failed because one of its calls was refused with `would_deadlock`.
pub fn Turnstile.retry(edit self, take job: Job) {
  claim identical(@line.items(), old @line.items() + [Entry { job, is_retry: true }])
  claim @is_retry_running == old @is_retry_running

  @line.push_back(Entry { job, is_retry: true })
}

// Returns the next request, if it may start now. Make its call before you ask for another, since
// only its chain shows that a retry is running.
pub fn Turnstile.next(edit self, kernel: Kernel) -> Job? {
  spec line = old @line.items()
  spec is_quiet = every chain in kernel.core.chains { chain.calls.size == 0 }

  claim if line.first() is some(first)
      and (is_quiet or not (first.is_retry or old @is_retry_running)) {
    identical(result, some(first.job))
      and identical(@line.items(), line[1..])
      and @is_retry_running == first.is_retry
  } else {
    result is none
      and identical(@line.items(), line)
      and @is_retry_running == (old @is_retry_running and not is_quiet)
  }

  is_retry_next = @line.first()?.is_retry == true
  if (@is_retry_running or is_retry_next) and kernel.has_open_chain() { return none }
  @is_retry_running = is_retry_next
  @line.pop_front()?.job
}
