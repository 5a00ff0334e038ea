// A chain of calls, each made by the thread that's running the one before it. It's a stack that
// spans processes, and only the thread at its top can act.
import ./callchain { CallId, ObjectId, ProcessId, ThreadId }

// A one-way call has no caller, and can only be the first in its chain.
pub data OpenCall { id: CallId, object: ObjectId, caller: ThreadId?, server: Server }

// A living thread that's in a chain. `joined` is the first call that it made or ran there. Ids grow
// toward the top of a chain, so unlike a position, that still holds after the chain is cut.
pub data Member { process: ProcessId, thread: ThreadId, joined: CallId }

pub type Server =
  | queued
  | pooled(Member)       // The thread joined the chain for this call, and leaves when it replies.
  | called_back(Member)  // The thread was already waiting in the chain.
  | dead                 // The call will end in an error.

pub type Chain {
  pub readonly calls: List<OpenCall> = [],
  // These are in the order they joined. Since every later call into a member's process goes to that
  // member, there's at most one for each process, however deep the chain gets.
  pub readonly members: List<Member> = [],
  // This spares most chains the search in `next_to_fail`.
  has_seen_death: Bool = false,
}

pub fn Chain.new() -> Chain { Chain {} }

// Returns the thread that has to take a call from this chain into a process, if there is one.
pub fn Chain.member_in(self, process: ProcessId) -> Member? {
  claim (result is not none) == @members.any(member => member.process == process)
  claim if result is some(member) { member.process == process and @members.has(member) }

  @members.last_where(member => member.process == process)
}

pub fn Chain.top(self) -> OpenCall { @calls.last() else panic("a chain in use has a call") }

pub fn Chain.push(edit self, call: OpenCall) { @calls.push(call) }

// Adds the thread that's about to make the chain's first call.
pub fn Chain.add_first_caller(edit self, member: Member) { @members.push(member) }

// Gives the top call, which was queued, to a pool thread.
pub fn Chain.assign(edit self, member: Member) {
  @calls[@calls.size - 1].server = :pooled(member)
  @members.push(member)
}

// Removes the top call, and the members that were only in the chain for it.
pub fn Chain.pop(edit self) -> OpenCall {
  call = @calls.pop() else panic("a chain in use has a call")
  if call.server is :pooled(_) { @members.pop() }
  if @calls.is_empty() {
    @members.clear()
    @has_seen_death = false
  }

  call
}

// Removes a thread that has died, and marks every call that it was running.
pub fn Chain.lose_member(edit self, thread: ThreadId) {
  @members.retain(member => member.thread != thread)
  for edit call in @calls {
    if call.server.thread() == thread { call.server = :dead }
  }

  @has_seen_death = true
}

// Marks the top call, which was queued for a process that has died.
pub fn Chain.lose_queued_server(edit self) {
  @calls[@calls.size - 1].server = :dead
  @has_seen_death = true
}

// Returns the position of the highest call whose server is dead and whose error can be given now.
//
// An error lets its caller run again, so the calls above it have to become a chain of their own.
// That can't happen while one of them is a callback to a thread that joined lower down, since the
// thread would be in two chains, and a second callback would find it busy.
//
// The caller knows that no call before `since` can fail yet, so the search stops there. Otherwise
// each reply in a deep chain would search all of it.
pub fn Chain.next_to_fail(self, since: CallId) -> Size? {
  if not @has_seen_death { return none }

  // A call from this one on is held back by a callback that has been passed.
  var held_from = CallId(Int.max_value())
  for at, call in reverse @calls {
    if call.id < since or held_from <= since { break }
    match call.server {
      :dead => if call.id < held_from { return at }
      :called_back(member) => held_from = min(held_from, member.joined)
      :queued | :pooled(_) => {}
    }
  }

  none
}

// Removes the calls above a position that `next_to_fail` gave, along with their threads.
pub fn Chain.cut_above(edit self, at: Size) -> Chain {
  last_kept = @calls[at].id
  kept_members = @members.partition_point(member => member.joined <= last_kept)
  Chain {
    calls: @calls.split_off(at + 1),
    members: @members.split_off(kept_members),
    has_seen_death: true,
  }
}

pub fn Server.thread(self) -> ThreadId? {
  match self {
    :pooled(member) | :called_back(member) => member.thread
    :queued | :dead => none
  }
}
