// TOKENS=NAME:TOKEN,… budget --listen HOST:PORT [--data DIR]
//
// Serves a budget whose totals can be edited at any level. README.md describes the protocol.
import cli
import net
import system
import tasks
import server/config
import server/listener
import server/saved_state
import ./bookmarks
import ./commands
import ./room
import ./sign_in
import ./state { database }
import ./talk

// There's no other way to edit the budget, so what's claimed of `commands.run` covers every edit.
claim never uses state.State.apply except [commands.run]

data Options is cli.Cli {
  listen: net.Address,  // where clients connect
  data: cli.File?,      // the folder that holds the budget (data by default)
}

fn serve(address: net.Address, tokens: config.Tokens) {
  has_listened = listener.serve(
    address.host,
    address.port,
    talk.options,
    port => Console.line("listening on {address.line_with_port(port)}"),
    connection => talk.handle_connection(edit connection, tokens),
    talk.send_goodbye,
  )
  if not has_listened { tasks.quit(1) }
}

fn main() {
  system.private_file_modes()  // This machine's other users mustn't read the budget.
  options = cli.read<Options>("budget")
  tokens = sign_in.read_tokens()
  folder: Path = options.data?.path() else "data"
  with saved_state.Store = database.open_in(folder),
      room.Room = room.new(),
      bookmarks.Bookmarks = bookmarks.new() {
    database.upkeep().run(() => serve(options.listen, tokens))
  }
}
