// The session of an editor who has signed in.
import server/listener
import ./accounts
import ./names { Name, PaperId }
import ./papers
import ./protocol { EditorCommand }
import ./pseudonyms
import ./rejection { Rejection }
import ./state { database, has_saved, save }

const max_line_size = 1_024
const listing_part_size = 32 << 10

pub fn serve(edit connection: listener.Connection) {
  connection.idle_timeout = 30m
  connection.send("OK\n")
  loop {
    connection.mark_idle()
    line = connection.read_line(max_line_size)
    reply = {
      command = protocol.parse_editor_command(line)
      answer(edit connection, command) else return connection.send("BYE quit\n")
    } catch Rejection(reason) {
      if reason.ends_connection { fail reason }
      protocol.error_line(reason)
    }

    connection.send(reply)
  }
}

// Runs a command and returns its reply, or none if the client is leaving.
fn answer(edit connection: listener.Connection, command: EditorCommand) -> Text? {
  // A change is on disk before its "OK", and what has been saved is never refused.
  claim if succeeds and command is :enroll(_) | :reset(_) | :assign(_, _) { has_saved() }
  claim if fails { not has_saved() }

  match command {
    :enroll(name) => enroll(name)
    :reset(name) => reset(name)
    :assign(paper, name) => assign(paper, name)
    :roster(paper) => protocol.listing(database.state().papers.roster(paper))
    :papers => list_papers(edit connection)
    :quit => none
  }
}

// The whole listing may not fit in a connection's memory, so this sends it in parts, and returns
// the last one. They all come from one state, so that the count is right however long that takes.
fn list_papers(edit connection: listener.Connection) -> Text {
  state = database.state()
  var count = 0
  state.papers.each_open(_ => { count += 1 })

  var part = "OK {count}\n"
  state.papers.each_open(progress => {
    part.add(protocol.progress_line(progress))
    if part.size >= listing_part_size {
      connection.send(part)
      part.clear()
    }
  })

  part
}

// Whether that's the hash of a secret which was drawn at random for this command.
spec fn is_new(fingerprint: accounts.Fingerprint) -> Bool {
  any accounts.new_secret() returned secret { fingerprint == accounts.fingerprint_of(secret) }
}

fn enroll(name: Name) -> Text {
  claim before accounts.Accounts.enroll(_, who, fingerprint) { who == name and is_new(fingerprint) }

  secret = accounts.new_secret()
  save(state => state.accounts.enroll(name, accounts.fingerprint_of(secret)))
  "OK {secret}\n"
}

fn reset(name: Name) -> Text {
  claim before accounts.Accounts.replace_secret(_, who, fingerprint) {
    who == name and is_new(fingerprint)
  }

  secret = accounts.new_secret()
  save(state => state.accounts.replace_secret(name, accounts.fingerprint_of(secret)))
  "OK {secret}\n"
}

fn assign(paper: PaperId, name: Name) -> Text {
  // The roll is drawn for this assignment, and nothing is mixed into it.
  claim before papers.Papers.assign(_, _, _, roll) { pseudonyms.new_roll returned roll }

  roll = pseudonyms.new_roll()
  pseudonym = save(state => {
    state.accounts.check_enrolled(name)
    state.papers.assign(paper, name, roll)
  })

  "OK {pseudonym}\n"
}
