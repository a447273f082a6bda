import sim
import tasks

with Inbox = Waiting()

test "the inbox has caught up to the oldest list that's waiting, whichever ends first" {
  (began, waits) = (Clock.now(), [each(1s, 9s), each(1s, 9s), each(1s, 9s)])
  tasks.all(
    () => tasks.map_index(3, i => {
      _ = tasks.sleep(2s * i)
      receipt = Inbox.receive()
      _ = tasks.sleep(waits[i])
      expect receipt.arrived == began + 2s * i
    }),
    () => for second in 0..15 {
      now = began + 1s * second + 500ms
      _ = tasks.sleep(now - Clock.now())
      oldest = [0, 1, 2].first_where(i => began + 2s * i < now < began + 2s * i + waits[i])
      expect Inbox.caught_up_to() == if oldest is some(i) { began + 2s * i } else { now }
    },
  )
}

test "a request that panics doesn't hold up a closing" {
  sim.allow_panics(1)
  tasks.isolated(() => {
    receipt = Inbox.receive()
    panic("it arrived at {receipt.arrived}")
  }) catch _ {}

  _ = tasks.sleep(1s)
  expect Inbox.caught_up_to() == Clock.now()
}
