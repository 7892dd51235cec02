// These tests run the real main on a simulated network, disk and clock. They start on 2027-03-01.
import server/scenarios { checkpoint, power_loss, send_sigterm, set_disk_fault, start, write_bytes }

with scenarios

fn token(name: Str) -> Text { "{name}-0123456789abcdef" }

fn with_server(scene: fn()) {
  tokens = ["ann", "bo", "cy"].map(name => "{name}:{token(name)}").join(",")
  scenarios.run(main, settings: ["--listen", "127.0.0.1:8090", "TOKENS={tokens}"], scene)
}

// Sends a line on the named connection, which stays open, and returns all that comes back.
fn send(connection: Str, line: Str) -> Text {
  write_bytes(connection, "{line}\n", 5s).bytes().utf8_lossy().trim_end()
}

// Signs in on a connection that's named after the skipper.
fn sign_in(name: Str) { expect send(name, "LOGIN {token(name)}") == "OK {name}" }

test "a stranger is turned away, and their later lines aren't run" {
  with_server(() => {
    first = each("NOTES", "LOGIN ann", "LOGIN {token("dee")}", "")
    reply = write_bytes("stranger", "{first}\nLOGIN {token("ann")}\n", 1s)
    expect reply.bytes() == "ERR login begin with LOGIN and your token\n"
    expect reply.is_closed()
  })
}

test "a skipper's notes are their own, and outlast a power failure" {
  with_server(() => {
    sign_in("ann")
    expect send("ann", "NOTE 41F2 90 2027-03-01 350") == "OK 1"

    power_loss()
    start([])
    expect send("later", "LOGIN {token("ann")}") == "OK ann"
    expect send("later", "NOTES") == "OK 1\n1 41F2 90 2027-03-01 350 shared"
    sign_in("bo")
    expect send("bo", "NOTES") == "OK 0"
  })
}

test "a note that can't be saved is refused" {
  with_server(() => {
    sign_in("ann")
    set_disk_fault(:full)
    expect send("ann", "NOTE 41F2 90 2027-03-01 350").starts_with("ERR unsaved ")
    expect send("ann", "NOTES") == "OK 0"
  })
}

test "a typo keeps the connection, and QUIT or an overlong line ends it" {
  with_server(() => {
    sign_in("ann")
    expect send("ann", "NOETS").starts_with("ERR unknown ")
    quit = write_bytes("ann", "quit\r\n", 1s)
    expect quit.bytes() == "OK\n" and quit.is_closed()

    sign_in("bo")
    overlong = write_bytes("bo", "{"x".repeat(513)}\n", 1s)
    expect overlong.bytes() == "* BYE that line is too long\n" and overlong.is_closed()
  })
}

test "a shutdown doesn't wait for an idle skipper" {
  with_server(() => {
    sign_in("ann")
    since = checkpoint()
    send_sigterm()
    expect since.exit_codes() == [0]
    expect checkpoint().at - since.at < 1000
  })
}
