// README.md's server. It's only in a test, so that the package itself needs no network.

import error
import headervalues { DictionaryHeader, defaulted, flag, integer, item }
import settings
import server/auth
import server/http
import server/scenarios { Reply, close, write_bytes }
import server/verbs { Verbs }

const priority = DictionaryHeader([
  defaulted("u", item(integer(0, 7)), :integer(3)),
  defaulted("i", item(flag()), :flag(false)),
])

fn show_urgency(_: http.Anyone, request: http.Request) -> http.Response {
  // `headers_to_forward` would leave out a line that isn't UTF-8, so refuse that first.
  if request.header_bytes("priority") is some(bytes) and not bytes.is_ascii() {
    fail error.bad_request("Priority isn't ASCII")
  }

  lines = request.headers_to_forward(["priority"]).map(((_, line)) => line)
  header = priority.read_lines(lines) catch _ { fail error.bad_request("Priority is malformed") }
  urgency = header.get("u")?.value() else panic("u has a default")
  http.text(200, "u is {urgency}")
}

fn main() {
  port = settings.port("PORT") else 8080
  http.serve("127.0.0.1", port, http.Config {}, auth.no_sign_in, http.json_errors, router => {
    router.read("GET /", show_urgency)
  })
}

// Sends these header lines in Latin-1, and returns the reply's body, or its status if that's
// not 200.
fn answer_to(lines: [Str]) -> Text {
  text = "GET / HTTP/1.1\r\nHost: 127.0.0.1:8090\r\n{lines.map(line => "{line}\r\n").join("")}\r\n"
  reply = write_bytes("client", text.char_list().map(c => u8(Int(c))), 2s)
  close("client")
  (head, body) = reply.bytes().utf8_lossy().cut_text("\r\n\r\n")
  if head.starts_with("HTTP/1.1 200") { body else "" } else { head[9..12] }
}

test "a good Priority is read, and another header changes nothing" with scenarios {
  scenarios.run(main, () => {
    expect answer_to([]) == "u is 3"
    expect answer_to(["Priority: u=1", "Priority: i"]) == "u is 1"
    expect answer_to(["Priority-Hint: u=9"]) == "u is 3"
    expect answer_to(["Priority-Hint: é", "Priority: u=1"]) == "u is 1"
  })
}

test "a bad Priority is refused, and isn't taken for the default" with scenarios {
  scenarios.run(main, () => {
    expect answer_to([`Priority: u=1, x="é"`]) == "400"
    expect answer_to([`Priority: x="a`, "Priority: u=1", `Priority: b"`]) == "400"
    expect answer_to(["Priority: u=1", "Priority:"]) == "400"
  })
}

// Lines that are good, bad, or only good when they're joined, under this name and others.
const samples: List<(Text, Text)> = [
  ("Priority", "u=1"),
  ("PRIORITY", "u=5, i"),
  ("priority", ""),
  ("Priority", "u=9"),
  ("Priority", `x="é"`),
  ("Priority", `x="a`),
  ("Priority", `b"`),
  ("Priority-Hint", "u=7"),
  ("Priority-Hint", "é"),
]

fn expect_as_read(sent: [(Text, Text)]) {
  lines = sent.filter(((name, _)) => name.lower_ascii() == "priority").map(((_, line)) => line)
  expected = if priority.read_lines(lines) returns header and header.get("u") is some(u) {
    "u is {u}"
  } else {
    "400"
  }

  head: List<Text> = sent.map(((name, line)) => "{name}: {line}")
  expect (head, answer_to(head)) == (head, expected)
}

test "any three lines get the answer that the package gives for those that are Priority's"
    with scenarios {
  scenarios.run(main, () => {
    for first in samples {
      for second in samples {
        for third in samples { expect_as_read([first, second, third]) }
      }
    }
  })
}
