// Starts the built server and talks to it, for the scripts in this folder.
import exec
import io
import net
import tasks
import server/listener

const secret: Literal = "0123456789abcdef0123"
const loader_count = 100

pub fn start_server(port: net.Port, memory: Setting) -> exec.Child {
  program = Env.get("PROGRAM") else panic("PROGRAM isn't set")
  command = exec.any_program(program, ["--listen", "127.0.0.1:{port}"])
  tokens = exec.EnvVar { name: "TOKENS", value: "ann:ann-{secret},bo:bo-{secret}" }
  :started(server) = exec.start(command, exec.Start {
    output: :pipe,
    error: :inherit,
    settings: [tokens, exec.EnvVar { name: "STET_MEMORY", value: memory }],
  }) else panic("the server didn't start")

  if Exec.stream(server, :output)?.next() is none { panic("the server didn't start") }
  server
}

pub fn stop_server(server: exec.Child) {
  if exec.stop(server, :term, 20s) is not :exited(0) { panic("the server didn't stop cleanly") }
}

// Runs a server for as long as `work` takes, and then removes its data.
pub fn run_server<E>(port: net.Port, memory: Setting, work: fn() fails E) {
  server = start_server(port, memory)
  work()
  stop_server(server)
  io.remove_tree("data")
}

// A few tables of 5,000 lines fill this server's room, so it's quick to test with.
pub fn with_little_memory<E>(port: net.Port, title: Str, work: fn() fails E) {
  Console.print(title)
  run_server(port, "100M", work)
}

pub fn timed<E>(what: Str, work: fn() fails E) {
  began = Clock.monotonic()
  work()
  Console.print("{what}: {(Clock.monotonic() - began).ms()} ms")
}

pub unique type Client { socket: net.Conn, connection: listener.Connection }

pub fn Client.new(port: net.Port, name: Str = "ann") -> Client {
  var client = connect(port)
  client.ask("LOGIN {name}-{secret}", "OK {name}")
  client
}

// Returns a client that hasn't signed in.
pub fn connect(port: net.Port) -> Client {
  socket = net.connect("127.0.0.1", port)
  connection = listener.wrap_outgoing(socket.id(), 2m)
  Client { socket, connection }
}

pub fn Client.send(edit self, request: Str) {
  @connection.send("{request}\n")
  @connection.flush()
}

pub fn Client.read_line(edit self) -> Text { @connection.read_line(1_024).utf8_lossy() }

pub fn Client.expect_line(edit self, start: Str) {
  line = @read_line()
  if not line.starts_with(start) { panic("expected {start}, but got {line}") }
}

pub fn Client.ask(edit self, request: Str, reply_start: Str) {
  @send(request)
  @expect_line(reply_start)
}

// A message's first line, and its first cell if it has one.
pub data Heard { header: Text, first_cell: Text = "" }

pub fn Heard.is_busy(self) -> Bool { @header is "ERR busy" | "BYE busy" }

pub fn Heard.revision(self) -> Int {
  @header.words().get(1)?.to_int() else panic("expected a revision, but got {@header}")
}

// Reads a whole message, or else a `busy` that comes in its place.
pub fn Client.hear(edit self, cells_may_go: Bool = false) -> Heard {
  var heard = Heard { header: @read_line() }
  if heard.is_busy() { return heard }

  count = heard.header.words().last()?.to_int() else panic("expected cells, but got {heard.header}")
  for at in 0..count {
    line = @read_line()
    is_cell = line.starts_with("CELL ") or (cells_may_go and line.starts_with("GONE "))
    if not is_cell { panic("expected a cell, but got {line}") }
    if at == 0 { heard.first_cell = line }
  }

  heard
}

// Reads a whole message, whose first word has to be `kind`.
pub fn Client.expect_any(edit self, kind: Str) {
  header = @hear().header
  if not header.starts_with("{kind} ") { panic("expected {kind}, but got {header}") }
}

pub fn Client.expect_message(
  edit self,
  header: Str,
  first_cell: Str? = none,
  cells_may_go: Bool = false,
) {
  heard = @hear(cells_may_go)
  if heard.header != header or (first_cell is some(cell) and heard.first_cell != cell) {
    panic("expected {header}, but got {heard}")
  }
}

// Has up to `count` clients watch a table, one after another, until one is told `busy`. Returns
// those that were accepted.
pub fn start_watchers(port: net.Port, view: Str, count: Int) -> List<Client> {
  var watchers = List<Client>()
  for _ in 0..count {
    var watcher = Client(port)
    watcher.send("WATCH {view}")
    header = watcher.hear().header
    if header == "ERR busy" { break }
    if not header.starts_with("TABLE ") { panic("expected a table, but got {header}") }
    watchers.push(watcher)
  }

  watchers
}

// Returns as many watchers as the server has room for, which has to be fewer than 40.
pub fn fill_room(port: net.Port, view: Str = "* * year department") -> List<Client> {
  too_many = 40
  watchers = start_watchers(port, view, too_many)
  if watchers.size == too_many { panic("nobody was told that the server is busy") }
  watchers
}

pub fn send_edit(port: net.Port, request: Str, reply: Str) {
  var editor = Client(port)
  editor.ask(request, reply)
}

pub fn add_lines(port: net.Port, line_count: Int, names_of: fn(Int) -> Text) {
  make_edits(port, line_count, line => "ADD {names_of(line)}")
}

// Many clients share the work, so that their edits share the waits for the disk.
pub fn make_edits(port: net.Port, count: Int, request_of: fn(Int) -> Text) {
  _ = tasks.map_index(loader_count, loader => {
    var client = Client(port)
    for number in loader..count by loader_count { client.ask(request_of(number), "OK") }
  })
}
