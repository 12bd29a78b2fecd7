// relay --listen HOST:PORT [--data DIR]
//
// A discussion server for manuscript reviewers. The variable EDITORS holds the editors' secrets, as
// in `name:secret,name:secret`. README.md describes the protocol.
import cli
import net
import system
import tasks
import server/config
import server/listener
import server/saved_state
import server/slots
import ./blindness
import ./delivery
import ./editor
import ./editor_feed
import ./papers
import ./reviewer
import ./state { database }
import ./talk

// The one function that can fetch a reviewer's message is the one that's proved to keep them blind.
claim never uses papers.Papers.pass_for except [delivery.send_backlog]
claim never uses papers.Papers.read except [delivery.send_backlog, delivery.send_news]

// Only an editor's connection gets a message without that check.
claim never uses papers.Papers.pass_for_editor except [delivery.send_news]
claim never uses delivery.send_news except [editor.serve]

// The one function that can give out a pseudonym is the one that's proved to leave it to chance.
claim never uses papers.Papers.assign except [editor.assign]

// Neither role's commands can be reached without signing in for it.
claim never uses editor.serve except [talk.run_session]
claim never uses reviewer.serve except [talk.run_session]
claim never uses editor_feed.EditorFeed.new except [editor.serve]

// A reviewer is only served while their connection holds a place of their secret's, and a shared
// one.
claim never uses reviewer.serve except [talk.serve_if_room]
claim never uses talk.serve_if_room except [talk.admit_reviewer]
claim before talk.serve_if_room inside slots.try_run { true }

data Options is cli.Cli {
  listen: net.Address,  // where clients connect
  data: cli.File?,      // the folder that holds everything saved (data by default)
}

fn run_listener(address: net.Address, editors: config.Tokens) {
  has_listened = listener.serve(
    address.host,
    address.port,
    talk.options,
    port => Console.line("listening on {address.line_with_port(port)}"),
    connection => talk.handle_connection(edit connection, editors),
    talk.send_goodbye,
  )
  if not has_listened { tasks.quit(1) }
}

// The exit code is 2 for a bad setting, 3 if the data is in use, 4 if it's damaged, and 1 for any
// other failure.
fn main() {
  system.private_file_modes()  // so that this machine's other users can't read the reports
  options = cli.read<Options>("relay")
  editors = config.tokens_from_env("EDITORS")
  data: Path = options.data?.path() else "data"
  with saved_state.Store = database.open_in(data) {
    database.upkeep().run(() => run_listener(options.listen, editors))
  }
}
