// These tests run the real main on a simulated network, disk and clock.
import server/scenarios { checkpoint, power_loss, send_sigterm, set_disk_fault, start, write_bytes }

with scenarios

fn with_server(scenario: fn()) {
  scenarios.run(main, settings: ["--listen", "127.0.0.1:8090"], scenario)
}

// Sends a line on the named connection, which stays open, and returns what arrives.
fn send(connection: Str, line: Str) -> Text {
  write_bytes(connection, "{line}\n", 10s).bytes().utf8_lossy().trim_end()
}

test "clients share the slots, which survive a power failure" {
  with_server(() => {
    expect send("ann", "SLOT wing") == "OK 1"
    expect send("bo", "SLOT flap ON wing") == "OK 2"
    expect send("bo", "SLOT fin ON tail") == "ERR missing no slot tail"

    power_loss()
    start([])
    expect send("cy", "SHOW parts") == "LINES 2\nSLOT wing\nSLOT flap ON wing"
  })
}

test "a line that isn't a command closes the connection, and the lines after it aren't run" {
  with_server(() => {
    reply = write_bytes("stranger", "\r\nHELLO\nSLOT wing\n", 1s)
    expect reply.bytes() == "ERR unknown not a command\n"
    expect reply.is_closed()
    expect send("ann", "SLOT {"x".repeat(9_000)}") == "ERR syntax the line is too long"
    expect send("bo", "SHOW parts") == "LINES 0"
  })
}

test "a command that can't be saved isn't shown to anyone" {
  with_server(() => {
    expect send("ann", "SLOT wing") == "OK 1"
    set_disk_fault(:full)
    expect send("ann", "SLOT floor") == "ERR down nothing was saved"
    expect send("bo", "SHOW parts") == "LINES 1\nSLOT wing"

    set_disk_fault(:ok)
    expect send("bo", "SLOT floor") == "OK 2"
  })
}

test "a shutdown doesn't wait for an idle client" {
  with_server(() => {
    expect send("ann", "SLOT wing") == "OK 1"
    since = checkpoint()
    send_sigterm()
    expect since.exit_codes() == [0]
    elapsed_ms = checkpoint().at - since.at
    expect elapsed_ms < 1000
  })
}
