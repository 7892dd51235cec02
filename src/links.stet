// Has the system drop a link that has gone dead without closing, so that it gives up its place.
import net
import sockets { Sockets }

// The system drops an idle link once it has been silent for this long, and any other once something
// that it was sent has gone unacknowledged for this long. News that's sent just before the first
// limit starts the second. So a dead link can last twice this, and it has to go within 200 seconds
// even though the system's timers run late.
const patience = 80s

// A live link answers these probes by itself, so one that only listens stays open.
const first_probe = 30s
const between_probes = 10s

pub fn drop_when_dead(socket: net.Conn) {
  set_time(socket, :keepalive_idle, first_probe)
  set_time(socket, :keepalive_interval, between_probes)
  set_time(socket, :user_timeout, patience)
}

fn set_time(socket: net.Conn, option: sockets.SocketOption, time: Duration) {
  if Sockets.set_option(socket, option, :time(time)) is :failed(why) {
    Log.line("can't set {option.name} on a link, so it may keep its place if it dies: {why}")
  }
}
