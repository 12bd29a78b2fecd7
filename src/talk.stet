// The start and the end of a connection. Its first line has to sign in, and decides which commands
// it can use from then on.
import codec
import net
import server/auth_throttle
import server/config
import server/listener
import server/slots
import ./accounts
import ./editor
import ./protocol
import ./rejection { Rejection }
import ./reviewer
import ./state { database }

const max_sign_in_size = 1_024

// Places are counted by secret and not by name, so the old secret's connections can't keep a
// reviewer out after a reset.
const places = slots.Limit { name: "connections", max_per_key: 8 }

const connections_kept_for_editors = 4

pub const options: listener.Options = listener.Options {
  files_per_connection: 0,
  memory_per_connection: 1 << 20,  // This gives a connection for each 2 MB of the limit.
  shutdown_timeout: 4s,
  // Otherwise reviewers could use up the share of an address that editors use too.
  behind_proxy: true,
}

pub fn handle_connection(edit connection: listener.Connection, editors: config.Tokens) {
  run_session(edit connection, editors) catch Rejection(reason) {
    connection.send(protocol.error_line(reason))
  }
}

fn run_session(edit connection: listener.Connection, editors: config.Tokens) {
  // A connection only acts with the secret that it sent, and an editor's has to be one of
  // `editors`.
  claim before reviewer.serve(_, fingerprint) {
    any protocol.parse_sign_in(_) returned :reviewer(secret) {
      fingerprint == accounts.fingerprint_of(secret)
    }
  }

  claim before editor.serve(_) {
    any protocol.parse_sign_in(_) returned :editor(secret) {
      any auth_throttle.verify_token_text(_, token, tokens) returned :valid(_) {
        token == secret and identical(tokens, editors)
      }
    }
  }

  connection.mark_idle()
  line = connection.read_line(max_sign_in_size)
  connection.evict_when_full = :never  // However slowly it types, it isn't dropped for a newcomer.
  match protocol.parse_sign_in(line) {
    :editor(secret) => match auth_throttle.verify_token_text(connection.socket, secret, editors) {
      :valid(_) => editor.serve(edit connection)
      :invalid => fail Rejection.denied
      :try_later => fail Rejection.try_later
    }
    // A reviewer's secret is 128 random bits, so guesses don't need to be slowed down.
    :reviewer(secret) => admit_reviewer(edit connection, accounts.fingerprint_of(secret))
  }
}

// Serves a reviewer in one of their secret's places. The library frees it however the session ends.
fn admit_reviewer(edit connection: listener.Connection, fingerprint: accounts.Fingerprint) {
  // Only a current secret asks for a place, and it asks for one of its own 8 before a shared one. A
  // replaced secret is denied even while its places are still taken.
  claim before slots.try_run(limit, key, _) {
    accounts.Accounts.identify(_, fingerprint) returned _
      and (limit.name == "reviewers" or (limit.max_per_key == 8 and key == codec.hex(fingerprint)))
  }

  claim serve_if_room never called or slots.try_run(_, codec.hex(fingerprint), _) called
  claim before reviewer.serve(_, served) { served == fingerprint }

  _ = database.state().accounts.identify(fingerprint)
  slots.try_run(places, codec.hex(fingerprint), () => serve_if_room(edit connection, fingerprint))
    else fail Rejection.quota
}

// Serves a reviewer in one of the places that they all share.
fn serve_if_room(edit connection: listener.Connection, fingerprint: accounts.Fingerprint) {
  // Those are all but 4 of the server's connections, and at least one.
  claim before slots.try_run(limit, key, _) {
    limit.name == "reviewers"
      and key == ""
      and last listener.Options.effective_max_connections returned connections
      and limit.max_per_key == max(connections - 4, 1)
  }

  // They're served during that call, and neither before it nor after it.
  claim slots.try_run called
  claim before slots.try_run { reviewer.serve never called }
  claim before reviewer.serve { slots.try_run never called }

  count = max(options.effective_max_connections() - connections_kept_for_editors, 1)
  shared_places = slots.Limit { name: "reviewers", max_per_key: count }
  slots.try_run(shared_places, "", () => reviewer.serve(edit connection, fingerprint))
    else fail listener.EndReason.full
}

// The listener calls this whenever a connection ends, unless handle_connection returned normally.
pub fn send_goodbye(socket: net.Conn, reason: listener.EndReason) {
  line: Text = match reason {
    :full => "BYE busy\n"
    :idle => "BYE idle\n"
    :draining => "BYE shutdown\n"
    :too_long => protocol.error_line(:too_long)
    :stopped(_) | :closed | :aborted => return
  }

  _ = Net.write(socket, line)
}
