// mod-inspector --listen HOST:PORT [--data DIR]
//
// Works out which mod wins each field of each record. README.md describes the protocol.
import cli
import cores
import net
import system
import tasks
import server/config
import server/listener
import server/saved_state
import ./disk
import ./dispatch
import ./session
import ./state { database }

// Nothing else saves, and its own claim says for which requests it may.
claim never uses saved_state.Database.change except [dispatch.carry_out]

data Options is cli.Cli {
  listen: net.Address,  // where organizers connect
  data: cli.File?,      // the folder that holds the pack (data by default)
}

fn serve(address: net.Address, folder: Path, disk_allowance: Size) {
  has_listened = listener.serve(
    address.host,
    address.port,
    session.options,
    port => Console.line("listening on {address.line_with_port(port)}"),
    connection => session.run(edit connection),
    session.send_goodbye,
    background: () => disk.keep_small(folder, disk_allowance),
  )
  if not has_listened { tasks.quit(1) }
}

// The exit code is 2 for a bad option, 3 if the data is in use, 4 if it's damaged, and 1 for any
// other failure.
fn main() { run(disk.default_allowance) }

fn run(disk_allowance: Size) {
  system.private_file_modes()  // so that this machine's other users can't read what it saves
  options = cli.read<Options>("mod-inspector")
  address = options.listen
  folder: Path = options.data?.path() else "data"
  with saved_state.Store = database.open_in(folder, state.store_options) {
    database.upkeep().run(
      () => cores.each(config.core_count(address.port), _ => serve(address, folder, disk_allowance))
    )
  }
}
