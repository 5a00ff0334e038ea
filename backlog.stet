// The work that's queued for a pool. Urgent work has a queue of its own, so that going ahead of the
// rest takes no time for how much of either is waiting.

pub type Backlog<Work: Owned> {
  pub readonly urgent: Deque<Work> = Deque(),
  pub readonly normal: Deque<Work> = Deque(),
}

pub fn Backlog.new() -> Backlog<Work> { Backlog {} }

pub fn Backlog.is_empty(self) -> Bool { @urgent.is_empty() and @normal.is_empty() }

pub fn Backlog.size(self) -> Int { @urgent.size + @normal.size }

pub fn Backlog.push(edit self, take work: Work, is_urgent: Bool) {
  if is_urgent { @urgent.push_back(work) } else { @normal.push_back(work) }
}

// Takes the oldest urgent work, or if there's none, the oldest of the rest.
pub fn Backlog.pop(edit self) -> Work? {
  spec before = (old self).items()

  claim identical(result, before.first())
  claim identical(@items(), if before.size == 0 { before } else { before[1..] })

  @urgent.pop_front() else @normal.pop_front()
}

// All of the work, in the order that it would start.
pub spec fn Backlog.items(self) -> [Work] { @urgent.items() + @normal.items() }
