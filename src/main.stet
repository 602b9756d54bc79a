// swapfloor --listen HOST:PORT --garages FILE [--data DIR] [--remove NAME[,NAME…]]
//
// A floor on which garages swap spare parts in rings. README.md describes the protocol.
import cli
import net
import system
import tasks
import server/config
import server/listener
import server/rules
import server/saved_state
import ./commands
import ./floor { Floor }
import ./garages { Garages }
import ./state { database }
import ./talk

// A new caller would go round the claims about who is signed in.
claim never uses saved_state.Database.change except [talk.save, clear_out_former_garages]

// The same goes for the claims about commands, if anything else could change the floor.
claim never uses Floor.add_post except [commands.run]
claim never uses Floor.edit_post except [commands.run]
claim never uses Floor.withdraw except [commands.run]
claim never uses Floor.accept except [commands.run]
claim never uses Floor.decline except [commands.run]
claim never uses Floor.report except [commands.run]
claim never uses Floor.withdraw_all_of except [commands.clear_out]
claim never uses Floor.open_ring except [commands.run, commands.clear_out]

// Rule 8: A start runs no command, and clears out only the garages that --remove named.
claim never uses commands.run except [talk.save]

claim before commands.clear_out(_, _, former) {
  any cli.read<Options> returned options {
    any Garages.parse_former(_, arguments) returned named {
      arguments == options.remove and named == former
    }
  }
}

data Options {
  listen: net.Address,  // where clients connect
  garages: cli.File,    // the garages and their tokens, a line each: NAME 0 TOKEN
  data: cli.File?,      // the folder that holds the floor (data by default)
  remove: List<Text>,   // unlisted garages that have really left, whose posts go for good
}

Options is cli.Cli { remove as "--remove NAME[,NAME...]" }

// A garage that's off the list can't answer or withdraw, so its rings would hold up the others. But
// it may be off the list by mistake, so the start is refused unless it's among `former`.
fn clear_out_former_garages(members: Garages, former: [Text]) {
  listed = members.names()
  count = database.change(rules.no_caller(), (state, _) => {
    commands.clear_out(edit state.floor, listed, former)
  }) catch commands.Unlisted(unlisted) {
    for garage, post_count in unlisted.post_counts {
      noun = if post_count == 1 { "post" } else { "posts" }
      Log.line("garage {garage} has {post_count} {noun}, but isn't listed")
    }

    fail config.exit_error(
      2,
      "nothing was removed: correct the list, or if they have left, add --remove NAME[,NAME...]",
    )
  }

  if count > 0 {
    Log.line("withdrew {count} posts of garages that are no longer listed")
  }
}

fn run_listener(address: net.Address, members: Garages) {
  has_listened = listener.serve(
    address.host,
    address.port,
    talk.options,
    port => Console.line("listening on {address.line_with_port(port)}"),
    connection => talk.handle_connection(edit connection, members),
    talk.send_goodbye,
  )
  if not has_listened { tasks.quit(1) }
}

// The exit code is 2 for a bad setting, 3 if the data is in use, 4 if it's damaged, and 1 for any
// other failure.
fn main() {
  system.private_file_modes()  // so that this machine's other users can't read what it saves
  options = cli.read<Options>("swapfloor")
  members = garages.load(options.garages.path())
  former = members.parse_former(options.remove)
  data: Path = options.data?.path() else "data"
  with saved_state.Store = database.open_in(data) {
    clear_out_former_garages(members, former)
    database.upkeep().run(() => run_listener(options.listen, members))
  }
}
