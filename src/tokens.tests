import server/scenarios { checkpoint, send_sigterm, start }
import ./samples { anns_note }
import ./scenes { reach_offer, send, token, with_server }

with scenarios

// The relay has to refuse that value of TOKENS, and write nothing. Returns its error.
fn refusal_of(tokens: Str) -> Text {
  (since, writes) = (checkpoint(), scenarios.count_writes_containing("ann"))
  start(["TOKENS={tokens}"])
  expect since.exit_codes() == [2]
  expect scenarios.count_writes_containing("ann") == writes
  since.log_lines().join("\n") + since.output()
}

test "the relay doesn't start with a token that LOGIN couldn't take, and the offer stays" {
  with_server(() => {
    reach_offer(accepted_by: ["ann"])
    send_sigterm()
    said = refusal_of("ann:{token("ann")} bo:{token("bo")},cy:{token("cy")}")
    expect said.contains("ann") and not said.contains("0123")

    longest = "k".repeat(506)
    said_of_long = refusal_of("ann:{token("ann")},bo:{longest}k")
    expect said_of_long.contains("bo") and not said_of_long.contains("kkk")
    expect said_of_long.contains("has to be one word of at most 506 bytes.")

    start(["TOKENS=ann:{token("ann")},bo:{longest}"])
    expect send("bo", "LOGIN {longest}{each("", "\r")}").starts_with("OK bo\n* OFFER 1 ")
    expect send("bo", "ACCEPT 1") == "OK\n* NOTE 1 ann {anns_note}\n* TRADED 1 WITH ann"
  })
}

test "the server doesn't start with a name that couldn't be typed" {
  with_server(() => {
    send_sigterm()
    since = checkpoint()
    start(["TOKENS=ann marie:{token("ann")}"])
    expect since.exit_codes() == [2]
  })
}

test "a name that has a token in it isn't shown" {
  with_server(() => {
    send_sigterm()
    said = refusal_of("ann {token("ann")} bo:{token("bo")} cy:{token("cy")}")
    expect said.contains("a name in TOKENS") and not said.contains("0123")
  })
}

// A token has any character at any place, and a size that's usual, near the limit or far over
// it.
type Oddity = space | tab | other(Char)
type TokenSize = Int where 20 <= it <= 21 or 505 <= it <= 508 or it == 20_000
type Place = first | middle | last

fn odd_token(oddity: Oddity, place: Place, size: TokenSize) -> Text {
  odd = match oddity {
    :space => " "
    :tab => "\t"
    :other(character) => "{character}"
  }

  rest = size - odd.size
  before = match place {
    :first => 0
    :middle => rest / 2
    :last => rest
  }

  "{"k".repeat(before)}{odd}{"k".repeat(rest - before)}"
}

test "whatever a token is, its skipper can sign in, or else the relay doesn't start" (
  oddity: Oddity,
  place: Place,
  size: TokenSize,
  is_json: Bool,
) {
  odd = odd_token(oddity, place, size)
  tokens = if is_json {
    json.encode(Map.of_pairs([(token("ann"), Text("ann")), (odd, "bosun"), (token("cy"), "cy")]))
  } else {
    "ann:{token("ann")},bosun:{odd},cy:{token("cy")}"
  }

  with_server(() => {
    send_sigterm()

    // The pairs can't hold a comma, and the library refuses some other characters too.
    if (size > 506 or odd.bytes.any(byte => byte.is_space())) and (is_json or not odd.has(',')) {
      said = refusal_of(tokens)
      expect said.contains("bosun") and not said.contains("kkk") and not said.contains("0123")
    } else {
      since = checkpoint()
      start(["TOKENS={tokens}"])
      is_plain = odd.bytes.all(byte => byte.is_letter() or byte.is_digit())
      if since.exit_codes() == [2] and not is_plain { return }
      expect send("bosun", "LOGIN {odd}") == "OK bosun"
    }
  })
}
