// The queue that lets an object's one-way calls through one at a time.

// A call has the turn from when it's let through to the pool until it has finished.
pub type OneWayQueue<Work: Owned> {
  pub readonly is_turn_taken: Bool = false,
  pub readonly held: Deque<Work> = Deque(),
  pub readonly turn_holder: ProofOnly<Work?> = proof_only(none),
}
  claim @is_turn_taken == (@turn_holder is not none)
  // A call is never held with nothing ahead of it to let it through.
  claim @is_turn_taken or @held.size == 0

pub fn OneWayQueue.new() -> OneWayQueue<Work> { OneWayQueue {} }

// Returns the call if it can go now. Otherwise it's held behind those that were sent before it.
pub fn OneWayQueue.admit(edit self, take work: Work) -> Work? {
  claim @is_turn_taken
  claim if old @is_turn_taken {
    result is none and identical(in_order(@held), in_order(old @held) + [old work])
  } else {
    identical(result, some(old work)) and @held.size == 0
  }

  claim identical(@unfinished(), (old self).unfinished() + [old work])
  claim identical(@turn_holder, if old @is_turn_taken { old @turn_holder } else { some(old work) })

  if not replace(edit @is_turn_taken, true) {
    @turn_holder = proof_only(some(work))
    return work
  }

  @held.push_back(work)
  none
}

// Ends the current turn, and returns the call that has the next one.
pub fn OneWayQueue.pass_turn(edit self) -> Work? {
  claim @is_turn_taken == (result is not none)
  claim if result is some(next) {
    identical([next] + in_order(@held), in_order(old @held))
  } else {
    old @held.size == 0
  }

  claim identical(@turn_holder, result)
  claim if old @is_turn_taken { identical(@unfinished(), (old self).unfinished()[1..]) }

  next = @held.pop_front()
  @is_turn_taken = next is not none
  @turn_holder = proof_only(next)
  next
}

// The calls that have been admitted and haven't passed the turn on, oldest first.
pub spec fn OneWayQueue.unfinished(self) -> [Work] {
  if @turn_holder is some(work) { [work] + @held.items() } else { [] }
}

spec fn in_order<Work: Owned>(queue: Deque<Work>) -> [Work] {
  range_list(0, queue.size).map(at => queue[at])
}
