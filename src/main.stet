// survey --listen HOST:PORT [--data DIR]
//
// Chooses which aerial photos to upload first. TOKENS lists the crews, as `crew:token,crew:token`.
import cli
import net
import system
import tasks
import server/config
import server/listener
import server/saved_state
import server/saved_state_disk
import server/slots
import server/store
import ./archive
import ./grid
import ./promises
import ./state { database }
import ./surveys
import ./talk

// **Sharing the server.** Whatever reads a survey, finds an outline's cells or saves a photo waits
// for its turn, since a short request can make any of those costly.
claim before store.read_state inside slots.run_when_free { true }
claim before grid.Grid.cells inside slots.run_when_free { true }
claim before archive.save inside slots.run_when_free { true }

// One LIMIT may rewrite all of a survey's photos. The survey's own limits keep that to about 70 MB.
const store_options = saved_state.Options { max_change_bytes: system.no_limit }

data Options is cli.Cli {
  listen: net.Address,  // where crews connect
  data: cli.File?,      // the folder that holds the surveys and photos (data by default)
}

fn run_listener(address: net.Address, tokens: config.Tokens, photo_folder: Path) {
  has_listened = listener.serve(
    address.host,
    address.port,
    talk.options,
    port => Console.line("listening on {address.line_with_port(port)}"),
    connection => talk.handle_connection(edit connection, tokens, photo_folder),
    talk.send_goodbye,
  )
  if not has_listened { tasks.quit(1) }
}

fn main() {
  system.private_file_modes()  // so that this machine's other users can't read what it saves
  options = cli.read<Options>("survey")
  tokens = config.tokens_from_env("TOKENS")
  if not tokens.names().all(name => surveys.is_folder_name(name)) {
    fail config.exit_error(2, "a crew's name in TOKENS can only have a-z, 0-9, '.', '_' and '-'")
  }

  data: Path = options.data?.path() else "data"
  with saved_state.Store = saved_state_disk.open_in(database, data, store_options) {
    database.upkeep().run(() => run_listener(options.listen, tokens, "{data}/photos"))
  }
}
