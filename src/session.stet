// Handles one connection. A write gets its reply only once it's on disk, and a read sees only
// what's on disk.
import error
import net
import server/auth_throttle
import server/config
import server/listener
import server/rules
import ./commands
import ./links
import ./news
import ./notes { Name }
import ./places { Places }
import ./protocol { Command }
import ./queries
import ./refusal { Refusal }
import ./state { database }

pub const max_line_size = 512

pub const options: listener.Options = listener.Options {
  files_per_connection: 0,
  request_read_timeout: 60s,
  shutdown_timeout: 4s,
}

pub fn handle_connection(edit connection: listener.Connection, fleet: config.Tokens) {
  // All that a connection reads or changes is for the owner of the token that it began with.
  claim auth_throttle.verify_token_text.calls.size <= 1
  claim before commands.run(_, _, who, _, _) { has_signed_in(who) }
  claim before queries.run(_, who, _) { has_signed_in(who) }
  claim before news.catch_up(_, who, _) { has_signed_in(who) }

  // A signed-in connection is never timed out, so it takes no place that a dead link could keep.
  claim before Places.reserve { links.drop_when_dead called }

  name = sign_in(edit connection, fleet) else return connection.send("{refused(:login)}\n")
  links.drop_when_dead(connection.socket)
  _place = Places.reserve(name) else return connection.send("{refused(:connections)}\n")
  connection.send("OK {name}\n")
  names = fleet.names()
  connection.idle_timeout = forever  // A skipper may only listen.
  var told = news.bookmark_at_sign_in(database.state(), name)
  loop {
    connection.send(news.catch_up(database.state(), name, edit told))
    watch = database.watch(state => news.bookmark(state, name) != told) catch _ {
      fail listener.EndReason.aborted
    }

    connection.mark_idle()  // A shutdown doesn't wait for a connection that is between lines.
    line = connection.read_line_or(max_line_size, watch.key, () => watch.is_due()) else continue
    reply = respond(names, name, line) else return connection.send("OK\n")
    connection.send("{reply}\n")
  }
}

spec fn has_signed_in(name: Name) -> Bool {
  any auth_throttle.verify_token_text(_, _, _) returned outcome {
    outcome is :valid(owner) and owner == name
  }
}

fn sign_in(edit connection: listener.Connection, fleet: config.Tokens) -> Name? {
  connection.mark_idle()
  token = try protocol.parse_login(connection.read_line(max_line_size))
  match auth_throttle.verify_token_text(connection.socket, token, fleet) {
    :valid(name) => name
    :invalid | :try_later => none
  }
}

// Returns the reply, or none if the skipper is leaving.
fn respond(fleet: [Name], name: Name, line: [u8]) -> Text? {
  {
    match protocol.parse(line) {
      :query(query) => queries.run(database.state(), name, query)
      :command(command) => save(fleet, name, command)
      :quit => return none
    }
  } catch e {
    match e {
      Refusal(refusal) => refused(refusal)
      error.Error(failure) => {
        Log.line("can't save a change: {failure}")
        refused(if failure.had_no_effect() { :unsaved } else { :unsure })
      }
    }
  }
}

fn save(fleet: [Name], name: Name, command: Command) -> Text {
  database.change(
    rules.no_caller(),
    (state, tx) => commands.run(edit state, fleet, name, command, tx.now),
  )
}

fn refused(refusal: Refusal) -> Text { "ERR {refusal.name} {refusal.advice}" }

pub fn send_goodbye(socket: net.Conn, reason: listener.EndReason) {
  match reason {
    :full => _ = Net.write(socket, "* BYE the relay is full\n")
    :draining => _ = Net.write(socket, "* BYE the relay is shutting down\n")
    :too_long => _ = Net.write(socket, "* BYE that line is too long\n")
    :idle | :stopped(_) | :closed | :aborted => {}
  }
}
