// The simulated network has no TCP timers, so this only checks the settings. slow/dead_links.py
// checks what a real system does with them.
import fake_net { FakeSockets, Network }

with Network = fake_net.new_fake_network(fake_net.no_faults), Sockets = FakeSockets {}

fn time_of(socket: net.Conn, option: sockets.SocketOption) -> Duration {
  :ok(:time(time)) = Sockets.get_option(socket, option) else panic("{option.name} isn't set")
  time
}

test "a link that's sent news just before its last probe is dropped within 200 seconds" {
  :ok(socket) = Sockets.open(:ipv4) else panic("no socket")
  drop_when_dead(socket)

  (timeout, interval) = (time_of(socket, :user_timeout), time_of(socket, :keepalive_interval))
  expect time_of(socket, :keepalive_idle) + interval <= timeout

  // The system's timers can be an eighth late.
  expect (timeout + interval + timeout) * 9 / 8 <= 200s
}
