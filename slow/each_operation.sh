#!/bin/sh
# Releases a program for each operation, and for each promise that an importer can make about it.
# That release has to show for itself that the operation's code returns, which can fail even though
# the package's own proofs pass. Run it from the package's folder. It takes about fifteen minutes, or
# less if you name some of the operations as its arguments.
. slow/helpers

chosen=$*

# Takes a call of one of the kernel's methods, and then the promises to make about it. Each is a
# claim of the function that makes the call, or else a `must` line for the whole program.
check() {
  call=$1
  operation=${call%%(*}
  shift
  case " ${chosen:-$operation} " in *" $operation "*) ;; *) return ;; esac

  for promise; do
    name=$(echo "$operation $promise" | tr ' ' _)
    case $promise in
      must*) must=$promise claim= ;;
      *) must= claim=$promise ;;
    esac

    cat > "$work/$name.stet" <<STET
import tv/callchain { Kernel, ObjectId, ProcessId, ThreadId }

$must

fn main() {
  var kernel = Kernel.new()
  tuner = kernel.spawn("tuner", pool_limit: 1)
  control = kernel.publish(tuner, "control")
  operate(edit kernel, tuner, kernel.main_thread(tuner), control) catch _ {}
  Console.print("done")
}

fn operate(edit kernel: Kernel, process: ProcessId, thread: ThreadId, object: ObjectId) {
  $claim

  _ = (process, thread, object)
  _ = kernel.$call
}
STET
    release "$name" done
  done
}

for method in $(sed -n 's/^pub fn Kernel\.\([a-z_]*\).*/\1/p' ./*.stet | grep -vx new); do
  if ! grep -q "^check '$method(" "$0"; then
    echo "$0 doesn't check $method"
    exit 1
  fi
done

check 'kill(process)' 'claim terminates' 'claim never panics'
check 'next_event()' 'claim terminates' 'claim never panics' 'must terminate'
check 'receive(thread)' 'claim terminates' 'claim never panics' 'must terminate'
check 'spawn("player", pool_limit: 1)' 'claim terminates' 'claim never panics' \
  'must terminate' 'must not panic'
check 'add_thread(process)' 'claim terminates' 'claim never panics' \
  'must terminate' 'must not panic'
check 'publish(process, "screen")' 'claim terminates' 'claim never panics' \
  'must terminate' 'must not panic'
check 'watch(process, object)' 'claim terminates' 'claim never panics' 'must terminate'
check 'set_notice_thread(thread)' 'claim terminates' 'claim never panics' 'must terminate'
check 'main_thread(process)' 'claim terminates' 'claim never panics' \
  'must terminate' 'must not panic'
check 'process_of(thread)' 'claim terminates' 'claim never panics' 'must terminate' 'must not panic'
check 'held_up_by(thread)' 'claim terminates' 'claim never panics'
check 'chain_views()' 'claim terminates' 'claim never panics' 'must terminate' 'must not panic'
check 'describe_chains()' 'claim terminates' 'claim never panics' 'must terminate'
check 'deadlock_views(thread, object)' 'claim terminates' 'claim never panics'

# These aren't proved never to panic.
check 'call(thread, object, 0, "news")' 'claim terminates'
check 'send(thread, object, 0, "news")' 'claim terminates' 'must terminate'
check 'reply(thread, 0, "news")' 'claim terminates'
check 'finish(thread)' 'claim terminates'
check 'pool_view(process)' 'claim terminates' 'must terminate'
