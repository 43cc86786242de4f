// What the scripts share: the built server in 128 MiB, the names for a day that fills its quotas,
// and clients that panic at an answer that they don't expect.
import exec
import net
import settings
import server/listener

// ## The server

// Runs the work against a new server, which has to stop cleanly afterward.
pub fn with_server<E>(work: fn(net.Port) fails E) {
  program = Env.get("PROGRAM") else panic("PROGRAM isn't set")
  port = settings.port("PORT") else panic("PORT isn't set")
  command = exec.any_program(program, ["--listen", "127.0.0.1:{port}"])
  start = exec.Start {
    output: :pipe,
    error: :inherit,
    // 128 MiB is room for the day, but not for each client to have a copy of it.
    settings: [exec.EnvVar { name: "STET_MEMORY", value: "134217728" }],
  }

  :started(server) = exec.start(command, start) else panic("the server didn't start")
  if Exec.stream(server, :output)?.next() is none { panic("the server didn't start") }
  work(port)
  if exec.stop(server, :term, 10s) is not :exited(0) { panic("the server didn't stop cleanly") }
}

// ## The largest day

pub const slot_count = 100
pub const parts_per_slot = 20
pub const run_count = 500

// Makes a name as long as one can be.
pub fn padded(name: Str) -> Text { name.pad_end(32, '_') }

pub fn slot_name(slot: Int) -> Text { padded("s{slot}") }

pub fn part_name(slot: Int, version: Int) -> Text { padded("p{slot}-{version}") }

// The words of a RUN or an EDIT that name a part for every slot.
pub fn build_with(version_for: fn(Int) -> Int) -> Text {
  List
    .filled_by(slot_count, slot => " {slot_name(slot)}={part_name(slot, version_for(slot))}")
    .join("")
}

// ## Clients

pub const crowd_size = 100

// The connection only lasts as long as the socket is held.
pub type Client { socket: net.Conn, connection: listener.Connection }

pub fn Client.new(port: net.Port) -> Client {
  socket = net.connect("127.0.0.1", port)
  connection = listener.wrap_outgoing(socket.id(), 30s)
  Client { socket, connection }
}

// A new client that has sent this, and read nothing.
pub fn client_asking(port: net.Port, request: Str) -> Client {
  var client = Client(port)
  client.send(request)
  client
}

// They all ask before any of them reads.
pub fn crowd_asking(port: net.Port, request: Str, size: Int = crowd_size) -> List<Client> {
  var crowd = List<Client>()
  for _ in 0..size { crowd.push(client_asking(port, request)) }
  crowd
}

pub fn number(word: Str) -> Int {
  word.to_int() else panic("expected a number, but got {word}")
}

pub fn Client.send(edit self, line: Str) { @connection.send("{line}\n") }

pub fn Client.read_line(edit self) -> Text { @connection.read_line(1 << 16).utf8_lossy() }

// Sends a request, and returns its reply, which has to begin as expected.
pub fn Client.ask(edit self, line: Str, expected: Str) -> Text {
  @send(line)
  reply = @read_line() catch e { panic("{line.first_bytes(60)} got no reply: {e}") }
  if not reply.starts_with(expected) { panic("{line.first_bytes(60)} got {reply}") }
  reply
}

// Sends a command that has to be accepted.
pub fn Client.command(edit self, line: Str) { _ = @ask(line, "OK ") }

// Begins a mirror, and returns the revision. Its first update is still to be read.
pub fn Client.watch(edit self, view: Str) -> Int {
  number(@ask("WATCH {view}", "OK ").trim_prefix("OK "))
}

pub fn Client.show(edit self, view: Str) -> List<Text> {
  @send("SHOW {view}")
  count = @read_line_count()
  @read_lines(count)
}

// Reads the first line of a reply to SHOW.
pub fn Client.read_line_count(edit self) -> Int {
  header = @read_line()
  ["LINES", count] = header.words().list() else panic("no view: {header}")
  number(count)
}

pub fn Client.read_lines(edit self, count: Int) -> List<Text> {
  var lines = List<Text>()
  for _ in 0..count { lines.push(@read_line()) }
  lines
}

// Applies the next update to a copy of the view, and returns its revision.
pub fn Client.read_update(edit self, edit lines: List<Text>) -> Int {
  header = @read_line()
  ["UPDATE", _, revision, size, count] = header.words().list() else panic("no update: {header}")
  lines.truncate(number(size))
  lines.grow_to(number(size), "")
  for _ in 0..number(count) {
    line = @read_line()
    (position, text) = line.cut(' ')
    lines[number(position) - 1] = text else panic("no text")
  }

  number(revision)
}
