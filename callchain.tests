test "a dead process's records keep no list that had grown" {
  var kernel = Kernel.new()
  menu = kernel.spawn("menu", 0)
  tuner = kernel.spawn("tuner", 1)
  control = kernel.publish(tuner, "control")
  kernel.watch(menu, control)
  for _ in 0..3 { kernel.send(kernel.add_thread(tuner), control, 0, "") }
  _ = kernel.call(kernel.main_thread(menu), control, 0, "")

  kernel.kill(tuner)
  process = kernel.core.process(tuner)
  expect process.added_threads.is_empty() and process.objects.is_empty()
  expect process.pool.threads.is_empty() and process.pool.backlog.is_empty()
  object = kernel.core.object(control)
  expect object.one_way.held.is_empty() and object.watchers.is_empty()
}
