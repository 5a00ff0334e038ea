test "a dead process's records keep no list that had grown" {
  var kernel = Kernel.new()
  menu = kernel.spawn("menu", 0)
  tuner = kernel.spawn("tuner", 1)
  control = kernel.publish(tuner, "control")
  kernel.watch(menu, control)
  for _ in 0..3 { kernel.send(kernel.add_thread(tuner), control, 0, "") }
  _ = kernel.call(kernel.main_thread(menu), control, 0, "")

  kernel.kill(tuner)
  process = kernel.core.process(tuner)
  expect process.added_threads.is_empty() and process.objects.is_empty()
  expect process.pool.threads.is_empty() and process.pool.backlog.is_empty()
  object = kernel.core.object(control)
  expect object.one_way.held.is_empty() and object.watchers.is_empty()
}

test "a dead watcher is taken off the objects that it watched" {
  var kernel = Kernel.new()
  menu = kernel.spawn("menu", 0)
  player = kernel.spawn("player", 0)
  control = kernel.publish(kernel.spawn("tuner", 1), "control")
  for watcher in [menu, player] { kernel.watch(watcher, control) }

  kernel.kill(menu)
  expect kernel.core.object(control).watchers == Set.of([player])
}
