// A chain of calls, each made by the thread that's running the one before it. It's a stack that
// spans processes, and only the thread at its top can act.
import ./callchain { CallId, ObjectId, ProcessId, ThreadId }

// This comes after every call's id.
const no_call = CallId(Int.max_value())

pub data OpenCall {
  id: CallId,
  object: ObjectId,
  caller: ThreadId?,  // A one-way call has no caller, and can only be the first in its chain.
  server: Server,
  // The end of a callback can't release the error of any call before this one. Only a death that
  // happens below the callback while it's open lowers this, so most replies search nothing.
  may_release_from: CallId = no_call,
}

// A living thread that's in a chain. `joined` is the first call that it made or ran there. Ids grow
// toward the top of a chain, so unlike a position, that still holds after the chain is cut.
pub data Member { process: ProcessId, thread: ThreadId, joined: CallId }

pub type Server =
  | queued
  | pooled(Member)       // The thread joined the chain for this call, and leaves when it replies.
  | called_back(Member)  // The thread was already waiting in the chain.
  | dead                 // The call will end in an error.

pub type Chain {
  pub readonly calls: List<OpenCall> = [],
  // These are in the order they joined. Since every later call into a member's process goes to that
  // member, there's at most one for each process, however deep the chain gets.
  pub readonly members: List<Member> = [],
}
  claim every j in 0..@calls.size {
    every i in 0..j { @calls[i].id < @calls[j].id }
  }
  claim every call in @calls { Int(call.id) < Int.max_value() }
  claim every at, call in @calls { call.server is not :queued or at == @calls.size - 1 }
  claim every at, call in @calls { call.caller is not none or at == 0 }
  // Each call after the first was made by the thread that was given the one before it.
  claim every j in 0..@calls.size {
    every i in 0..j {
      if j == i + 1 { leads_to(@calls[i], @calls[j], @members) }
    }
  }
  // Each thread that's running a call is a member.
  claim every call in @calls {
    match call.server {
      :queued | :dead => true
      :pooled(member) =>
        @members.has(member) and member.joined == call.id and call.caller != member.thread
      :called_back(member) =>
        @members.has(member) and member.joined <= call.id and call.caller is not none
    }
  }
  claim every j in 0..@members.size {
    every i in 0..j {
      @members[i].joined <= @members[j].joined
        and @members[i].process != @members[j].process
        and @members[i].thread != @members[j].thread
    }
  }
  // A member is only recorded while the call that brought it in is open.
  claim every member in @members { has_joined(member, @calls) }
  claim every member in @members {
    @calls.size > 0 and if @calls[0].caller == member.thread { @calls[0].id == member.joined }
  }
  // An error that a callback can't release is held by a callback below it.
  claim every top, callback in @calls {
    every at in 0..top {
      if callback.server is :called_back(_)
          and @calls[at].server is :dead
          and @calls[at].id < callback.may_release_from {
        is_held_below(@calls, at, top)
      }
    }
  }

internal fn Chain.new() -> Chain { Chain {} }

// Returns the thread that has to take a call from this chain into a process, if there is one.
internal fn Chain.member_in(self, process: ProcessId) -> Member? {
  claim (result is not none) == @members.any(member => member.process == process)
  claim if result is some(member) { member.process == process and @members.has(member) }

  @members.last_where(member => member.process == process)
}

internal fn Chain.top(self) -> OpenCall {
  proved require @calls.size > 0

  @calls.last() else panic("a chain in use has a call")
}

internal fn Chain.push(edit self, call: OpenCall) {
  proved require Int(call.id) < Int.max_value()
  proved require if @calls.last() is some(top) {
    top.id < call.id and call.caller is not none and call.caller == @top_thread()
  }

  proved require call.server is :queued
    or (call.server is :called_back(member) and @members.has(member))
  proved require @holds_errors()
  claim @holds_errors()

  @calls.push(call)
}

// Starts a chain with a call from a thread that wasn't in one.
internal fn Chain.start(edit self, caller: Member, call: OpenCall) {
  proved require Int(call.id) < Int.max_value()
  proved require @calls.size == 0 and call.caller == caller.thread and call.id == caller.joined
  proved require call.server is :queued or call.server == :called_back(caller)

  @members.push(caller)
  @calls.push(call)
}

// Gives the top call, which was queued, to a pool thread.
internal fn Chain.assign(edit self, member: Member) {
  proved require @calls.last() is some(top) and top.server is :queued and top.id == member.joined
  proved require not @has_thread(member.thread) and not @has_process(member.process)
  proved require not @has_caller(member.thread)
  claim @members == old @members + [member] and @calls.size == old @calls.size
  claim every at, call in old @calls {
    @calls[at]
      == if at == @calls.size - 1 { OpenCall { ..call, server: :pooled(member) } } else { call }
  }

  claim if (old self).holds_errors() { @holds_errors() }

  @calls[@calls.size - 1].server = :pooled(member)
  @members.push(member)
}

// Removes the top call, and the members that were only in the chain for it.
internal fn Chain.pop(edit self) -> OpenCall {
  claim @calls + [result] == old @calls
  claim if @calls.size > 0 {
    if result.server is :pooled(member) {
      @members + [member] == old @members and not @has_caller(member.thread)
    } else {
      @members == old @members
    }
  }

  // The call's caller is back on top, unless it has died.
  claim if @calls.size > 0 {
    result.caller is some(caller)
      and @top_thread() == if @has_thread(caller) { some(caller) } else { none }
  }

  call = @calls.pop() else panic("a chain in use has a call")
  if call.server is :pooled(_) { @members.pop() }
  if @calls.is_empty() { @members.clear() }
  call
}

// Removes a thread that has died, and marks every call that it was running. Returns the call that
// it joined by, since those before it are left alone.
internal fn Chain.lose_member(edit self, thread: ThreadId) -> CallId {
  proved require @has_thread(thread)
  claim every member: Member {
    @members.has(member) == ((old @members).has(member) and member.thread != thread)
  }

  claim @calls.size == old @calls.size
  claim every at, call in old @calls {
    @calls[at] == if call.id < result { call } else { call.after_death(thread, result) }
  }

  claim every call in old @calls {
    if call.server.thread() == thread { call.id >= result }
  }

  claim if (old self).holds_errors() { @holds_errors_before(result) }

  position = @members.find_where(member => member.thread == thread)
    else panic("a thread is a member of its chain")
  joined = @members.remove(position).joined
  first = @calls.partition_point(call => call.id < joined)
  for edit call in @calls[first..] { call = call.after_death(thread, joined) }
  joined
}

// What becomes of a call when a thread that had joined the chain by then dies.
fn OpenCall.after_death(self, thread: ThreadId, joined: CallId) -> OpenCall {
  if @server.thread() == thread { return OpenCall { ..self, server: :dead } }
  if @server is not :called_back(_) { return self }
  OpenCall { ..self, may_release_from: min(@may_release_from, joined) }
}

// Marks the top call, which was queued for a process that has died.
internal fn Chain.lose_queued_server(edit self) {
  proved require @calls.last()?.server is some(:queued)

  @calls[@calls.size - 1].server = :dead
}

// Returns the position of the highest call whose server is dead and whose error can be given now.
//
// An error lets its caller run again, so the calls above it have to become a chain of their own.
// That can't happen while one of them is a callback to a thread that joined lower down, since the
// thread would be in two chains, and a second callback would find it busy.
//
// The caller knows that no call before `since` can fail yet, so the search stops there. Otherwise
// each reply in a deep chain would search all of it.
internal fn Chain.next_to_fail(self, since: CallId) -> Size? {
  claim if result is some(at) { @is_next_to_fail(at, since) }
  claim if result is none and @holds_errors_before(since) { @holds_errors() }

  // A call from this one on is held back by a callback that has been passed.
  var held_from = no_call
  for at, call in reverse @calls {
    invariant every above in at..@calls.size {
      if @calls[above].server is :called_back(member) { held_from <= member.joined }
    }

    invariant held_from == no_call or any above in at..@calls.size {
      @calls[above].server is :called_back(member) and member.joined == held_from
    }

    if call.id < since or held_from <= since { break }
    match call.server {
      :dead => if call.id < held_from { return at }
      :called_back(member) => held_from = min(held_from, member.joined)
      :queued | :pooled(_) => {}
    }
  }

  none
}

// Removes the calls above a position that `next_to_fail` gave, along with their threads.
internal fn Chain.cut_above(edit self, at: Size, since: ProofOnly<CallId>) -> Chain {
  proved require at + 1 < @calls.size and @is_next_to_fail(at, since)
  claim @calls == (old @calls)[..=at] and result.calls == (old @calls)[at + 1..]
  claim @members + result.members == old @members
  claim every member in @members { member.joined <= @calls[at].id }
  claim every member in result.members { member.joined > @calls[at].id }
  claim every member in @members { not result.has_caller(member.thread) }
  claim every member in result.members { not @has_caller(member.thread) }
  claim result.holds_errors()
  claim if (old self).holds_errors_before(since) { @holds_errors_before(since) }

  last_kept = @calls[at].id
  kept_members = @members.partition_point(member => member.joined <= last_kept)
  Chain { calls: @calls.split_off(at + 1), members: @members.split_off(kept_members) }
}

internal fn Server.thread(self) -> ThreadId? {
  match self {
    :pooled(member) | :called_back(member) => member.thread
    :queued | :dead => none
  }
}

// The rest is only for claims.

spec fn leads_to(call: OpenCall, next: OpenCall, members: [Member]) -> Bool {
  match call.server {
    :queued => false
    :pooled(member) | :called_back(member) => next.caller == member.thread
    :dead => next.caller is not none and every member in members { next.caller != member.thread }
  }
}

spec fn has_joined(member: Member, calls: [OpenCall]) -> Bool {
  (calls.size > 0 and calls[0].caller == member.thread)
    or any call in calls { call.server == :pooled(member) }
}

internal spec fn Chain.has_thread(self, thread: ThreadId) -> Bool {
  any member in @members { member.thread == thread }
}

internal spec fn Chain.has_process(self, process: ProcessId) -> Bool {
  any member in @members { member.process == process }
}

internal spec fn Chain.has_caller(self, thread: ThreadId) -> Bool {
  any call in @calls { call.caller == thread }
}

// The one thread of the chain that can act.
internal spec fn Chain.top_thread(self) -> ThreadId? {
  match (try @calls.last()).server {
    :pooled(member) | :called_back(member) => member.thread
    :queued | :dead => none
  }
}

// Whether a thread that was in the chain by this call is running a callback above it.
internal spec fn Chain.is_held(self, at: Int) -> Bool {
  0 <= at < @calls.size and is_held_below(@calls, at, @calls.size)
}

spec fn is_held_below(calls: [OpenCall], at: Int, end: Int) -> Bool {
  any above in at + 1..end {
    calls[above].server is :called_back(member) and member.joined <= calls[at].id
  }
}

// Whether each call whose server is dead has to wait for its error.
internal spec fn Chain.holds_errors(self) -> Bool {
  every at, call in @calls {
    if call.server is :dead { @is_held(at) }
  }
}

internal spec fn Chain.holds_errors_before(self, id: CallId) -> Bool {
  every at, call in @calls {
    if call.server is :dead and call.id < id { @is_held(at) }
  }
}

// Whether this is the highest call whose error isn't held, and is no older than `since`.
internal spec fn Chain.is_next_to_fail(self, at: Int, since: CallId) -> Bool {
  @calls.get(at) is some(call)
    and call.server is :dead
    and call.id >= since
    and not @is_held(at)
    and every above in at + 1..@calls.size {
      if @calls[above].server is :dead { @is_held(above) }
    }
}
