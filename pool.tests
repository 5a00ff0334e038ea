test "a pool grows only when no thread is idle, and only to its limit" {
  var pool = Pool<Text>.new(2)
  expect pool.reserve_thread(1) == 1
  expect pool.next_work(1) is none
  expect pool.reserve_thread(2) == 1
  expect pool.reserve_thread(2) == 2
  expect pool.reserve_thread(3) is none
}

test "queued work is taken oldest first" {
  var pool = Pool<Text>.new(1)
  expect pool.reserve_thread(1) == 1
  pool.enqueue("first", is_urgent: false)
  pool.enqueue("second", is_urgent: false)
  expect pool.next_work(1) == "first"
  expect pool.next_work(1) == "second"
  expect pool.idle.is_empty()
}

test "urgent work is taken before the rest, and is also taken oldest first" {
  var pool = Pool<Int>.new(1)
  expect pool.reserve_thread(1) == 1
  for number in 0..4 { pool.enqueue(number, is_urgent: number % 2 == 1) }
  for number in [1, 3, 0, 2] { expect pool.next_work(1) == number }
  expect pool.idle.is_empty()
}
