// survey --listen HOST:PORT [--data DIR]
//
// Chooses which aerial photos to upload first. TOKENS lists the crews, as `crew:token,crew:token`.
import cli
import io
import net
import system
import tasks
import server/config
import server/listener
import server/saved_state
import server/saved_state_disk
import server/slots
import server/store
import ./archive
import ./grid
import ./promises
import ./state { database }
import ./surveys
import ./talk

// **Sharing the server.** Whatever reads a survey, finds an outline's cells or saves a photo waits
// for its turn, since a short request can make any of those costly.
claim before store.read_state inside slots.run_when_free { true }
claim before grid.Grid.cells inside slots.run_when_free { true }
claim before archive.save inside slots.run_when_free { true }

// One LIMIT may rewrite all of a survey's photos. The survey's own limits keep that to about 70 MB.
const store_options = saved_state.Options { max_change_bytes: system.no_limit }

data Options is cli.Cli {
  listen: net.Address,  // where crews connect
  data: cli.File?,      // the folder that holds the surveys and photos (data by default)
}

fn run_listener(address: net.Address, tokens: config.Tokens, photo_folder: Path) {
  has_listened = listener.serve(
    address.host,
    address.port,
    talk.options,
    port => Console.line("listening on {address.line_with_port(port)}"),
    connection => talk.handle_connection(edit connection, tokens, photo_folder),
    talk.send_goodbye,
  )
  if not has_listened { tasks.quit(1) }
}

// Returns the photo folder, or a crew's or a survey's in it, if that's a link out of `data`. The
// limits in package.stet wouldn't let a photo be saved there. Any other fault is left for a save.
fn find_link_out(data: Path, crews: [Text]) -> Path? {
  var folders: List<Path> = ["{data}/photos"]
  for crew in crews {
    crew_folder = data.inside("photos/{crew}") else panic("a crew's name is a folder's")
    folders.push(crew_folder)
    names = io.list_names(crew_folder) catch _ { continue }
    for name in names {
      if data.inside("photos/{crew}/{name}") is some(folder) { folders.push(folder) }
    }
  }

  for folder in folders {
    _ = io.stat(folder) catch e {
      if e.reason is :denied and is_link(folder) { return folder }
    }
  }

  none
}

fn is_link(path: Path) -> Bool {
  (io.stat_no_follow(path) catch _ { none })?.kind == :link
}

fn main() {
  system.private_file_modes()  // so that this machine's other users can't read what it saves
  options = cli.read<Options>("survey")
  tokens = config.tokens_from_env("TOKENS")
  if not tokens.names().all(name => surveys.is_folder_name(name)) {
    fail config.exit_error(2, "a crew's name in TOKENS can only have a-z, 0-9, '.', '_' and '-'")
  }

  data: Path = options.data?.path() else "data"
  photo_folder: Path = "{data}/photos"
  if find_link_out(data, tokens.names()) is some(link) {
    advice: Literal = "To use another disk, move or link the whole data folder."
    fail config.exit_error(
      2,
      "the photo folder {photo_folder} can't be used, as {link} leads out of {data}. {advice}",
    )
  }

  with saved_state.Store = saved_state_disk.open_in(database, data, store_options) {
    database.upkeep().run(() => run_listener(options.listen, tokens, photo_folder))
  }
}
