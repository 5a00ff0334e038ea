// A chain of calls, each made by the thread that's running the one before it. It's a stack that
// spans processes, and only the thread at its top can act.
import ./callchain { CallId, ObjectId, ThreadId }

pub data OpenCall { id: CallId, object: ObjectId, caller: ThreadId, server: Server }

pub type Server = queued | pooled(ThreadId)

pub type Chain { pub readonly calls: List<OpenCall> = [] }

pub fn Chain.new() -> Chain { Chain {} }

pub fn Chain.top(self) -> OpenCall { @calls[@calls.size - 1] }

pub fn Chain.push(edit self, call: OpenCall) { @calls.push(call) }

// Gives the top call, which was queued, to a pool thread.
pub fn Chain.assign(edit self, thread: ThreadId) {
  @calls[@calls.size - 1].server = :pooled(thread)
}

pub fn Chain.pop(edit self) -> OpenCall { @calls.pop() else panic("a chain in use has a call") }
