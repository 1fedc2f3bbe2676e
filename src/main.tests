// These tests run the real main on a simulated network, disk and clock.
import server/scenarios { checkpoint, send_sigterm, write_bytes }

with scenarios

fn with_server(scenario: fn()) {
  scenarios.run(main, settings: ["--listen", "127.0.0.1:8090"], scenario)
}

// Sends a line on the visitor's connection, which stays open. Returns the reply without the
// welcome or the empty line that ends it.
fn say(visitor: Str, line: Str) -> Text {
  received = write_bytes(visitor, "{line}\n", 10s).bytes().utf8_lossy()
  if not received.starts_with("Welcome") { return received.trim_end() }
  (received.cut_text("\n\n").1 else "").trim_end()
}

test "a visitor is welcomed, sees a blank sheet and leaves" {
  with_server(() => {
    expect write_bytes("ann", "", 1s).bytes().starts_with("Welcome to the Red Cabbage Mural")
    picture = say("ann", "look")
    expect picture.lines()[0].starts_with("      2   4   6   8  10")
    expect picture.lines()[20] == "20 {" .".repeat(36)}"
    expect picture.lines().all(line => line.size < 80)

    farewell = write_bytes("ann", "quit\nlook\n", 1s)
    expect farewell.bytes() == "Goodbye.\n\n"
    expect farewell.is_closed()
  })
}

test "a typing mistake doesn't end the visit" {
  with_server(() => {
    expect say("ann", "lok") == "Sorry: I don't know that command. Try: help"
    expect say("ann", "x".repeat(5_000)) == "Sorry: a line can have at most 1024 bytes."
    expect say("ann", " \r\n HELP \r").contains("quit")
  })
}

test "a shutdown says goodbye to an idle visitor, and doesn't wait for them" {
  with_server(() => {
    _ = say("ann", "help")
    since = checkpoint()
    send_sigterm()
    expect since.exit_codes() == [0]
    expect checkpoint().at - since.at < 1_000
    expect write_bytes("ann", "", 1s).bytes() == "The mural is closing for now. Goodbye.\n\n"
  })
}
