// A kernel for calls between objects in simulated processes.
//
// Nothing here blocks or runs anyone's code. The program that owns the Kernel plays each thread: it
// takes the thread's next event, and then calls or replies on its behalf.

pub module

part calls, routing, waits, deaths, notices, views, turnstile
part rules/answers, rules/basics, rules/callbacks, rules/consistency, rules/counts, rules/deaths
part rules/events, rules/notices, rules/pools, rules/queues, rules/steps, rules/turns, rules/views
part rules/waits

import ./backlog { Backlog }
import ./chain { Chain, Member, OpenCall }
import ./one_way { OneWayQueue }
import ./pool { Pool }
import ./slots { Slots }
import ./wakeups { Wakeups }

// Ids are never reused, and only mean something to the kernel that gave them out. To send one in a
// payload, convert it with `Int(id)`, and back with `ObjectId(number)`.
pub type ProcessId = distinct Int
pub type ThreadId = distinct Int
pub type ObjectId = distinct Int
pub type CallId = distinct Int

// The code and the payload mean whatever the two processes agree on.
pub data Request { id: CallId, sender: ProcessId, object: ObjectId, code: u32, payload: List<u8> }
pub data Reply { call: CallId, code: u32, payload: List<u8> }

pub type Event =
  | call(Request)           // The thread has to `reply`, and may make calls of its own first.
  | one_way(Request)        // The thread has to `finish`, and may make calls of its own first.
  | reply(Reply)            // This answers the thread's latest open call.
  | server_died(CallId)     // This comes in place of the reply.
  | death_notice(ObjectId)  // The process of an object that was being watched has died.

// Why the kernel turned an operation down. A refused operation changes nothing.
pub table Refusal   | message: Str {
  unknown_id        | "this kernel didn't give out that id"
  not_running       | "the thread is waiting, idle or dead, or hasn't received its event yet"
  dead_process      | "the process has died"
  no_pool           | "the object's process has no pool to run the call"
  nothing_to_reply  | "the thread isn't running a call that needs a reply"
  nothing_to_finish | "the thread isn't running a one-way call"
  pool_thread       | "the thread belongs to a pool, so it can't get death notices"
  would_deadlock    | "the call would deadlock, since every request that it would wait for is stuck"
}

Refusal is Shown {
  fn text(self) -> Text { @message }
}

pub unique type Kernel {
  core: Core = Core {},
  // This is kept for its memory, so that looking for a deadlock allocates nothing.
  searched_pools: Set<ProcessId> = Set(),
}
  claim @searched_pools.is_empty()
  // The records agree, and every thread that's waiting is in its chain. rules/ defines these terms.
  claim @core.is_settled()
  // No thread is left waiting on a dead process, unless a call is still open above its own.
  claim @core.no_call_waits_on_the_dead()
  // A pool's thread is either idle and recorded as such, or serving a request.
  claim @core.pool_threads_are_used(none)
  // No request is ever deadlocked, whoever dies.
  claim @core.has_no_deadlock()
  // A call only ends in a reply, or else in exactly one error once its server has died. Either way,
  // every call above it has ended first, so a chain is never split.
  claim every pub method except [call, reply] { ends_calls_once(old @core, @core, none) }
  claim every pub method { @core.next_call >= old @core.next_call }
  claim every pub method except [kill] { keeps_processes(old @core, @core, none) }
  // A process keeps the pool limit that it was started with, and an object keeps its owner.
  claim every pub method {
    keeps_limits(old @core, @core) and keeps_owners(old @core, @core)
  }
  // Work only joins or leaves a living process's queue as these four methods claim.
  claim every pub method except [call, send, reply, finish] { keeps_queues(old @core, @core, none) }
  // No thread takes other work from a queue that has an urgent call.
  claim every pub method { passes_no_urgent_call(old @core, @core) }
  // Only an object's oldest unfinished one-way call is running or queued for a thread.
  claim @core.one_way_calls_take_turns()
  claim @core.dead_objects_hold_nothing()
  claim every pub method except [send, finish] { keeps_unfinished(old @core, @core, none) }
  // The running counts are never out of date.
  claim @core.held_calls_are_counted() and @core.withdrawn_calls_are_counted()
  // No event is overwritten, dropped or moved in the queue while its thread lives.
  claim every pub method except [receive, next_event] { keeps_events(old @core, @core, none) }
  // A watch becomes exactly one notice when its object dies, and only ends when that's received.
  claim @core.watches_become_notices()
  claim every pub method except [watch, receive, next_event] {
    keeps_watches(old @core, @core, none)
  }
  claim every pub method except [set_notice_thread] { keeps_notice_threads(old @core, @core, none) }

// A type's claims have to hold whenever it's passed to a function, so the helpers that each do part
// of an operation are methods of this record instead.
type Core {
  processes: List<Process> = [],
  threads: List<Thread> = [],
  objects: List<Object> = [],
  // An empty chain is kept for its memory, so that a call allocates only its payload.
  chains: List<Chain> = [],
  chain_slots: Slots = Slots.new(),
  // Every thread that has an event is in this queue, and so are some that have since received it.
  wakeups: Wakeups = Wakeups.new(),
  next_call: CallId = 0,
}

type ChainId = index of Core.chains

// A dead process keeps its record, as do its threads and objects, so that their ids stay refused.
type Process {
  name: Text,
  main_thread: ThreadId,
  added_threads: List<ThreadId> = [],
  pool: Pool<Work>,
  // This counts the calls in the pool's backlog whose callers have died.
  withdrawn_calls: Int = 0,
  objects: List<ObjectId> = [],
  // This counts the one-way calls that are held for all of those objects.
  held_calls: Int = 0,
  // An object is watched until its notice is received, which may be long after it has died.
  watching: Set<ObjectId> = Set(),
  death_notices: Deque<ObjectId> = Deque(),
  notice_thread: ThreadId,
  is_alive: Bool = true,
}

type Object {
  name: Text,
  owner: ProcessId,
  one_way: OneWayQueue<OneWayCall> = OneWayQueue.new(),
  watchers: Set<ProcessId> = Set(),
}

// The mark is kept beside the request, since it's needed when the call's turn comes and isn't shown
// to the server.
type OneWayCall { request: Request, is_urgent: Bool }

type Thread { process: ProcessId, state: ThreadState, chain: ChainId? = none }

// Only one thread of a chain can act at a time, so a thread never has more than one event of that
// chain's. Death notices are kept apart, in the process.
type ThreadState =
  | running
  | waiting
  | queued(Request)  // It's waiting, and no pool thread has taken its call yet.
  | idle
  | ready(Event)
  | dead

// What a pool thread is needed for. An ordinary call's request stays with its caller until then, so
// that it's freed if the caller dies. A one-way call outlives its sender.
type Work = call(ThreadId) | one_way(Request)

pub fn Kernel.new() -> Kernel { Kernel {} }

// Starts a process, with a main thread and an empty pool that may grow to `pool_limit` threads.
// With a limit of 0, its objects can only be reached by callbacks.
pub fn Kernel.spawn(edit self, name: Str, pool_limit: Size) -> ProcessId {
  claim never panics
  claim terminates
  claim Int(result) == old @core.processes.size
  claim @core.processes.get(Int(result)) is some(started)
    and started.is_alive
    and started.pool.limit == pool_limit
    and started.watching.is_empty()
    and started.notice_thread == started.main_thread
    and @core.is_free_in(started.main_thread, result)

  process = ProcessId(@core.processes.size)
  proof nothing_is_held_for(process, @core.objects)
  main_thread = ThreadId(@core.threads.size)
  @core.threads.push(Thread { process, state: :running })
  @core.processes.push(Process {
    name,
    main_thread,
    notice_thread: main_thread,
    pool: Pool.new(pool_limit),
  })

  proof turns_are_untouched(old @core, @core)
  process
}

pub fn Kernel.main_thread(self, process: ProcessId) -> ThreadId fails Refusal {
  @core.check_process(process)
  @core.process(process).main_thread
}

// Adds a thread that can make calls, as the main thread does. It isn't part of the pool.
pub fn Kernel.add_thread(edit self, process: ProcessId) -> ThreadId fails Refusal {
  claim never panics
  claim terminates
  claim if fails { identical(self, old self) }
  claim succeeds == (old @core).is_live_process(process)
  claim if succeeds {
    Int(result) == old @core.threads.size and @core.is_free_in(result, process)
  }

  @core.check_alive(process)
  thread = ThreadId(@core.threads.size)
  @core.threads.push(Thread { process, state: :running })
  @core.process(process).added_threads.push(thread)
  proof turns_are_untouched(old @core, @core)
  thread
}

// Makes an object that any process can call.
pub fn Kernel.publish(edit self, owner: ProcessId, name: Str) -> ObjectId fails Refusal {
  claim never panics
  claim terminates
  claim if fails { identical(self, old self) }
  claim succeeds == (old @core).is_live_process(owner)
  claim if succeeds {
    Int(result) == old @core.objects.size and is_owned_by(result, Int(owner), @core.objects)
  }

  @core.check_alive(owner)
  object = ObjectId(@core.objects.size)
  @core.objects.push(Object { name, owner })
  @core.process(owner).objects.push(object)
  prove every id: ProcessId {
    held_count(id, @core.objects) == held_count(id, old @core.objects)
  }

  proof turns_are_untouched(old @core, @core)
  object
}

// Takes a thread's event, if it has one, and lets the thread run.
pub fn Kernel.receive(edit self, thread: ThreadId) -> Event? fails Refusal {
  claim never panics
  claim terminates
  claim if fails { identical(self, old self) }
  claim if succeeds { is_taken(old @core, @core, thread, result) }
  claim if succeeds { takes_due_notice(old @core, @core, thread, result) }
  claim succeeds == (0 <= Int(thread) < @core.threads.size)

  @core.check_thread(thread)
  @core.take_event(thread)
}

// Takes an event for one of the threads that have one, or returns none if there are no events.
// Calls, replies and errors come in the order that they became ready. This is also how a program
// meets the threads that a pool has added.
pub fn Kernel.next_event(edit self) -> (ThreadId, Event)? {
  claim never panics
  claim terminates
  claim if result is some((thread, event)) { is_taken(old @core, @core, thread, event) }
  claim if result is some((thread, event)) { takes_due_notice(old @core, @core, thread, event) }
  claim if result is some((thread, _)) { (old @core).is_next(thread) }
  claim if result is none {
    keeps_watches(old @core, @core, none) and every thread: ThreadId {
      (old @core).event_of(thread) is none and (old @core).notice_due_to(thread) is none
    }
  }

  while @core.wakeups.pop_front() is some(thread) {
    invariant @core.is_valid()
      and identical(@core.threads, old @core.threads)
      and keeps_processes(old @core, @core, none)
    invariant @core.watches_become_notices() and identical(@core.processes, old @core.processes)
    invariant every id: ThreadId {
      if @core.wakeups.has_ticket(id) { @core.wakeups.ticket(id) == (old @core).wakeups.ticket(id) }
    }

    decreases @core.wakeups.size()

    proof turns_are_untouched(old @core, @core)
    if @core.take_event(thread) is some(event) { return (thread, event) }
  }

  proof turns_are_untouched(old @core, @core)
  none
}

fn Core.take_event(edit self, id: ThreadId) -> Event? {
  proved require @records_agree() and ready_threads_are_woken(@threads, @wakeups, id)
  proved require notices_are_offered(@processes, @threads, @wakeups, id)
  claim is_taken(old self, self, id, result) and takes_due_notice(old self, self, id, result)
  claim if result is none { identical(self, old self) }
  claim if (old self).has_nothing_left_to_do(none) { @is_settled() }
  claim @is_consistent() and only_takes_event(old self, self)

  edit thread = @thread(id)
  event = if thread.state is :ready(_) {
    :ready(event) = replace(edit thread.state, :running) else panic("the thread was just ready")
    event
  } else {
    Event.death_notice(try @take_notice(id))
  }

  // This keeps the proof about the watches to a short search.
  prove if (old self).watches_become_notices() { @watches_become_notices() } by {
    cases (old @threads)[Int(id)].state is :ready(_)
  }

  @offer_notice(id)
  event
}

// The thread may still have a place in the queue, from an event that it received by name or a
// notice that it left waiting. Keeping that place would put this event ahead of older ones.
inline fn Core.deliver(edit self, thread: ThreadId, take event: Event) {
  @thread(thread).state = :ready(event)
  @wakeups.push_back(thread)
}

fn Core.check_process(self, id: ProcessId) {
  if not 0 <= Int(id) < @processes.size { fail Refusal.unknown_id }
}

fn Core.check_thread(self, id: ThreadId) {
  if not 0 <= Int(id) < @threads.size { fail Refusal.unknown_id }
}

fn Core.check_object(self, id: ObjectId) {
  if not 0 <= Int(id) < @objects.size { fail Refusal.unknown_id }
}

fn Core.check_alive(self, id: ProcessId) {
  @check_process(id)
  if not @process(id).is_alive { fail Refusal.dead_process }
}

fn Core.check_running(self, id: ThreadId) {
  @check_thread(id)
  if @thread(id).state is not :running { fail Refusal.not_running }
}

// These three take an id that has been checked, or that the kernel stored itself.
fn Core.process(self, id: ProcessId) -> edit Process { @processes[Int(id)] }
fn Core.thread(self, id: ThreadId) -> edit Thread { @threads[Int(id)] }
fn Core.object(self, id: ObjectId) -> edit Object { @objects[Int(id)] }
