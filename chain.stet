// A chain of calls, each made by the thread that's running the one before it. It's a stack that
// spans processes, and only the thread at its top can act.
import ./callchain { CallId, ObjectId, ProcessId, ThreadId }

// A one-way call has no caller, and can only be the first in its chain.
pub data OpenCall { id: CallId, object: ObjectId, caller: ThreadId?, server: Server }

// A thread that's in a chain.
pub data Member { process: ProcessId, thread: ThreadId }

pub type Server =
  | queued
  | pooled(Member)       // The thread joined the chain for this call, and leaves when it replies.
  | called_back(Member)  // The thread was already waiting in the chain.

pub type Chain {
  pub readonly calls: List<OpenCall> = [],
  // These are in the order they joined. Since every later call into a member's process goes to that
  // member, there's at most one for each process, however deep the chain gets.
  pub readonly members: List<Member> = [],
}

pub fn Chain.new() -> Chain { Chain {} }

// Returns the thread that has to take a call from this chain into a process, if there is one.
pub fn Chain.member_in(self, process: ProcessId) -> Member? {
  claim (result is not none) == @members.any(member => member.process == process)
  claim if result is some(member) { member.process == process and @members.has(member) }

  @members.last_where(member => member.process == process)
}

pub fn Chain.top(self) -> OpenCall { @calls.last() else panic("a chain in use has a call") }

pub fn Chain.push(edit self, call: OpenCall) { @calls.push(call) }

// Adds the thread that's about to make the chain's first call.
pub fn Chain.add_first_caller(edit self, member: Member) { @members.push(member) }

// Gives the top call, which was queued, to a pool thread.
pub fn Chain.assign(edit self, member: Member) {
  @calls[@calls.size - 1].server = :pooled(member)
  @members.push(member)
}

// Removes the top call, and the members that were only in the chain for it.
pub fn Chain.pop(edit self) -> OpenCall {
  call = @calls.pop() else panic("a chain in use has a call")
  if call.server is :pooled(_) { @members.pop() }
  if @calls.is_empty() { @members.clear() }
  call
}
