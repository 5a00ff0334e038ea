// The queue of threads that `next_event` has to look at. It's a linked list, so that a thread can
// move to the back in no time for the others, and is never there twice.
import ./callchain { ThreadId }

// A thread's id is its position in a list, so it's always below this. The methods require that only
// so that the prover can see that the link's position fits a Size. It's a constant because a call
// in those clauses would stop an importer's `must terminate` from accepting `next_event`.
const max_threads = Size.max_items()

// The links form a ring. The first is its head, and thread n has link n + 1.
pub type Wakeups {
  pub readonly links: List<Link> = [Link {}],
  pub readonly last_ticket: ProofOnly<Ticket> = proof_only(Ticket { number: 0 }),
}
  claim is_ring(@links, @last_ticket.number)

pub data Link {
  is_in_ring: Bool = true,
  previous: Size = 0,
  next: Size = 0,
  ticket: ProofOnly<Ticket> = proof_only(Ticket { number: 0 }),
}

// Claims tell the order by these, which a thread takes as it goes to the back.
pub spec data Ticket { number: Int }

internal fn Wakeups.new() -> Wakeups {
  claim every thread: ThreadId { not result.has_ticket(thread) }

  Wakeups {}
}

internal fn Wakeups.has(self, thread: ThreadId) -> Bool {
  proved require 0 <= Int(thread) < max_threads
  claim result == @has_ticket(thread)

  @links.get(Int(thread) + 1)?.is_in_ring == true
}

// Puts a thread at the back, even if it's in the queue already.
internal fn Wakeups.push_back(edit self, thread: ThreadId) {
  proved require 0 <= Int(thread) < max_threads
  claim never panics
  claim @is_last(thread)
  claim every other: ThreadId {
    other == thread or @ticket(other) == (old self).ticket(other)
  }

  at = Int(thread) + 1
  if @links.get(at) is some(link) {
    if link.is_in_ring { @unlink(at, link.previous) }
  } else {
    @links.grow_to(at + 1, Link { is_in_ring: false })
  }

  last = @links[0].previous
  @last_ticket = proof_only(Ticket { number: @last_ticket.number + 1 })
  @links[at] = Link { previous: last, ticket: @last_ticket }
  @links[last].next = at
  @links[0].previous = at
}

internal fn Wakeups.pop_front(edit self) -> ThreadId? {
  claim never panics
  claim every thread: ThreadId {
    @ticket(thread) == if thread == result { none } else { (old self).ticket(thread) }
  }

  claim if result is some(first) {
    (old self).has_ticket(first) and @size() < (old self).size() and every other: ThreadId {
      if @has_ticket(other) { (old self).is_ahead(first, other) }
    }
  } else {
    every thread: ThreadId { not @has_ticket(thread) }
  }

  first = @links[0].next
  if first == 0 { return none }
  @unlink(first, 0)
  ThreadId(first - 1)
}

inline fn Wakeups.unlink(edit self, at: Size, previous: Size) {
  proved require at > 0
    and @links.get(at) is some(link)
    and link.is_in_ring
    and link.previous == previous

  next = @links[at].next
  @links[previous].next = next
  @links[next].previous = previous
  @links[at].is_in_ring = false
}

// The rest is only for claims.

// Following the links from the head visits the whole ring, in the order of its tickets. These
// definitions are opaque so that the kernel's proofs don't wander along the links.
spec fn is_ring(links: [Link], last_ticket: Int) -> Bool {
  opaque
  links.first() is some(head)
    and head.is_in_ring
    and head.ticket.number == 0
    and (every at, link in links {
      if link.is_in_ring {
        0 <= link.ticket.number <= last_ticket
          and links.get(link.next) is some(next)
          and next.is_in_ring
          and next.previous == at
          and links.get(link.previous) is some(previous)
          and previous.is_in_ring
          and previous.next == at
          and (link.next == 0 or link.ticket.number < next.ticket.number)
      }
    })
    and every i, link in links {
      every j, other in links {
        if link.is_in_ring
            and other.is_in_ring
            and i != j
            and link.ticket.number <= other.ticket.number {
          link.next != 0
            and links.get(link.next) is some(next)
            and next.ticket.number <= other.ticket.number
        }
      }
    }
}

internal spec fn Wakeups.ticket(self, thread: ThreadId) -> Int? {
  opaque
  link = try @links.get(Int(thread) + 1)
  if Int(thread) >= 0 and link.is_in_ring { link.ticket.number } else { none }
}

internal spec fn Wakeups.size(self) -> Int {
  opaque

  claim result >= 0

  @links.count(link => link.is_in_ring)
}

internal spec fn Wakeups.has_ticket(self, thread: ThreadId) -> Bool { @ticket(thread) is not none }

internal spec fn Wakeups.is_ahead(self, first: ThreadId, second: ThreadId) -> Bool {
  @ticket(first) is some(earlier) and @ticket(second) is some(later) and earlier < later
}

internal spec fn Wakeups.is_last(self, thread: ThreadId) -> Bool {
  @has_ticket(thread) and every other: ThreadId {
    if other != thread and @has_ticket(other) { @is_ahead(other, thread) }
  }
}
