// swapfloor --listen HOST:PORT --garages FILE [--data DIR]
//
// A floor on which garages swap spare parts in rings. README.md describes the protocol.
import cli
import net
import system
import tasks
import server/listener
import server/rules
import server/saved_state
import ./commands
import ./floor { Floor }
import ./garages { Garages }
import ./state { database }
import ./talk

// A new caller would go round the claims about who is signed in.
claim never uses saved_state.Database.change except [talk.save, clear_out_former_garages]

// The same goes for the claims about commands, if anything else could change the floor.
claim never uses Floor.add_post except [commands.run]
claim never uses Floor.withdraw except [commands.run]
claim never uses Floor.accept except [commands.run]
claim never uses Floor.decline except [commands.run]
claim never uses Floor.withdraw_all_except except [commands.keep_only]
claim never uses Floor.open_ring except [commands.run, commands.keep_only]

data Options is cli.Cli {
  listen: net.Address,  // where clients connect
  garages: cli.File,    // the garages and their tokens, a line each: NAME 0 TOKEN
  data: cli.File?,      // the folder that holds the floor (data by default)
}

// A garage that's off the list can't answer or withdraw, so its rings would hold up the others.
fn clear_out_former_garages(members: Garages) {
  names = members.names()
  count =
    database.change(rules.no_caller(), (state, _) => commands.keep_only(edit state.floor, names))
  if count > 0 {
    Log.line("withdrew {count} posts of garages that are no longer listed")
  }
}

fn run_listener(address: net.Address, members: Garages) {
  has_listened = listener.serve(
    address.host,
    address.port,
    talk.options,
    port => Console.line("listening on {address.line_with_port(port)}"),
    connection => talk.handle_connection(edit connection, members),
    talk.send_goodbye,
  )
  if not has_listened { tasks.quit(1) }
}

// The exit code is 2 for a bad setting, 3 if the data is in use, 4 if it's damaged, and 1 for any
// other failure.
fn main() {
  system.private_file_modes()  // so that this machine's other users can't read what it saves
  options = cli.read<Options>("swapfloor")
  members = garages.load(options.garages.path())
  data: Path = options.data?.path() else "data"
  with saved_state.Store = database.open_in(data) {
    clear_out_former_garages(members)
    database.upkeep().run(() => run_listener(options.listen, members))
  }
}
