// The session of an editor who has signed in.
import server/listener
import ./accounts
import ./delivery { has_synced, send_news }
import ./editor_feed { EditorFeed }
import ./memory
import ./names { Name, PaperId }
import ./papers
import ./protocol { EditorCommand }
import ./pseudonyms
import ./rejection { Rejection }
import ./requests { read_request, Unfinished }
import ./state { database, has_saved, save }

const listing_part_size = 32 << 10

pub fn serve(edit connection: listener.Connection) {
  // Only the editor's own FOLLOW starts a feed, or can skip or repeat messages.
  claim never uses EditorFeed.follow except [follow]
  claim never uses EditorFeed.advance except [send_news]
  claim EditorFeed.new.calls.size <= 1

  // The feed's news is sent before each command is read, and before each wait for one. The wait
  // watches that same feed for more, unless it's for the rest of a letter.
  claim before EditorFeed.new(papers) { has_synced(papers) }
  claim before read_request { send_news.calls.size == read_request.calls.size + 1 }
  claim before EditorFeed.may_have_news(watched, _) {
    last send_news(sent, _) returned _ and identical(sent, watched) and watched.is_on_track()
  }

  claim before requests.wait_for_input {
    after send_news returned _ {
      EditorFeed.may_have_news called or protocol.starts_letter returned true
    }
  }

  var feed = EditorFeed(database.state().papers), unfinished = Unfinished()
  connection.send("OK\n")
  loop {
    invariant feed.is_on_track() and send_news.calls.size == read_request.calls.size

    send_news(edit feed, edit connection)
    request = read_request(feed, edit connection, edit unfinished) else continue
    is_staying = request.reply(edit connection, (output, line, text) => {
      answer(edit feed, edit output, protocol.parse_editor_command(line, text))
    })

    if not is_staying { return }
  }
}

// Runs a command and returns its reply, or none if the client is leaving.
fn answer(
  edit feed: EditorFeed,
  edit connection: listener.Connection,
  command: EditorCommand,
) -> Text? {
  // A change is on disk before its "OK", and what has been saved is never refused.
  claim if succeeds and command is not :roster(_) | :papers | :follow(_, _) | :quit { has_saved() }

  claim if fails { not has_saved() }

  // What's followed, written, decided or taken back is just what the editor sent.
  claim before papers.Papers.unassign(_, paper, name) { command == :unassign(paper, name) }
  claim before follow(_, paper, after) { command == :follow(paper, after) }
  claim before papers.Papers.add_editor_comment(_, paper, text) { command == :comment(paper, text) }
  claim before papers.Papers.decide(_, paper, last_read, verdict, letter) {
    command == :decide(paper, last_read, verdict, letter)
  }

  match command {
    :enroll(name) => enroll(name)
    :reset(name) => reset(name)
    :assign(paper, name) => assign(paper, name)
    :unassign(paper, name) => unassign(paper, name)
    :roster(paper) => protocol.roster(database.state().papers.roster(paper))
    :papers => list_papers(edit connection)
    :follow(paper, after) => follow(edit feed, paper, after)
    :comment(paper, text) => "OK {save(state => state.papers.add_editor_comment(paper, text))}\n"
    :decide(paper, last_read, verdict, letter) => "OK {save(text_size: letter.size, state => state.papers.decide(paper, last_read, verdict, letter))}\n"
    :quit => none
  }
}

// The whole listing may not fit in a connection's memory, so this sends it in parts, and returns
// the last one. They all come from one state, so that the count is right however long that takes.
fn list_papers(edit connection: listener.Connection) -> Text {
  state = database.state()
  var count = 0
  state.papers.each_open(_ => { count += 1 })

  var part = "OK {count}\n"
  state.papers.each_open(progress => {
    part.add(protocol.progress_line(progress))
    if part.size >= listing_part_size {
      connection.send(part)
      part.clear()
    }
  })

  part
}

fn follow(edit feed: EditorFeed, paper: PaperId, after: Size) -> Text {
  claim if succeeds {
    any EditorFeed.follow(_, _, asked, start) returned latest {
      asked == paper and start == after and result == "OK {latest}\n"
    }
  }

  state = database.state()
  state.papers.check_exists(paper)
  if not memory.has_room_to_follow(feed.size()) and not feed.is_following(paper) {
    fail Rejection.try_later
  }

  "OK {feed.follow(state.papers, paper, after)}\n"
}

// Whether that's the hash of a secret which was drawn at random for this command.
spec fn is_new(fingerprint: accounts.Fingerprint) -> Bool {
  any accounts.new_secret() returned secret { fingerprint == accounts.fingerprint_of(secret) }
}

fn enroll(name: Name) -> Text {
  claim before accounts.Accounts.enroll(_, who, fingerprint) { who == name and is_new(fingerprint) }

  secret = accounts.new_secret()
  save(state => state.accounts.enroll(name, accounts.fingerprint_of(secret)))
  "OK {secret}\n"
}

fn reset(name: Name) -> Text {
  claim before accounts.Accounts.replace_secret(_, who, fingerprint) {
    who == name and is_new(fingerprint)
  }

  secret = accounts.new_secret()
  save(state => state.accounts.replace_secret(name, accounts.fingerprint_of(secret)))
  "OK {secret}\n"
}

fn assign(paper: PaperId, name: Name) -> Text {
  // The roll is drawn for this assignment, and nothing is mixed into it.
  claim before papers.Papers.assign(_, _, _, roll) { pseudonyms.new_roll returned roll }

  roll = pseudonyms.new_roll()
  pseudonym = save(state => {
    state.accounts.check_enrolled(name)
    state.papers.assign(paper, name, roll)
  })

  "OK {pseudonym}\n"
}

fn unassign(paper: PaperId, name: Name) -> Text {
  save(state => {
    state.accounts.check_enrolled(name)
    state.papers.unassign(paper, name)
  })

  "OK\n"
}
