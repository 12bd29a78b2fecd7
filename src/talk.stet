// The start and the end of a connection. Its first line has to sign in, and decides which commands
// it can use from then on.
import codec
import net
import server/auth_throttle
import server/config
import server/listener
import server/slots
import ./accounts
import ./editor
import ./protocol
import ./rejection { Rejection }
import ./reviewer
import ./state { database }

const max_sign_in_size = 1_024

// Places are counted by secret and not by name, so the old secret's connections can't keep a
// reviewer out after a reset.
const places = slots.Limit { name: "connections", max_per_key: 8 }

pub const options: listener.Options = listener.Options {
  files_per_connection: 0,
  memory_per_connection: 1 << 20,  // This gives a connection for each 2 MB of the limit.
  shutdown_timeout: 4s,
}

pub fn handle_connection(edit connection: listener.Connection, editors: config.Tokens) {
  run_session(edit connection, editors) catch Rejection(reason) {
    connection.send(protocol.error_line(reason))
  }
}

fn run_session(edit connection: listener.Connection, editors: config.Tokens) {
  // A connection only acts with the secret that it sent, and an editor's has to be one of
  // `editors`.
  claim before reviewer.serve(_, fingerprint) {
    any protocol.parse_sign_in(_) returned :reviewer(secret) {
      fingerprint == accounts.fingerprint_of(secret)
    }
  }

  claim before editor.serve(_) {
    any protocol.parse_sign_in(_) returned :editor(secret) {
      any auth_throttle.verify_token_text(_, token, tokens) returned :valid(_) {
        token == secret and identical(tokens, editors)
      }
    }
  }

  connection.mark_idle()
  line = connection.read_line(max_sign_in_size)
  connection.evict_when_full = :never  // However slowly it types, it isn't dropped for a newcomer.
  match protocol.parse_sign_in(line) {
    :editor(secret) => match auth_throttle.verify_token_text(connection.socket, secret, editors) {
      :valid(_) => editor.serve(edit connection)
      :invalid => fail Rejection.denied
      :try_later => fail Rejection.try_later
    }
    // A reviewer's secret is 128 random bits, so guesses don't need to be slowed down.
    :reviewer(secret) => admit_reviewer(edit connection, accounts.fingerprint_of(secret))
  }
}

// Serves a reviewer in one of their secret's places. The library frees it however the session ends.
fn admit_reviewer(edit connection: listener.Connection, fingerprint: accounts.Fingerprint) {
  // Only a current secret asks for a place, and it asks for one of its own 8. A replaced secret is
  // denied even while its places are still taken.
  claim before slots.try_run(limit, key, _) {
    limit.max_per_key == 8
      and key == codec.hex(fingerprint)
      and accounts.Accounts.identify(_, fingerprint) returned _
  }

  claim before reviewer.serve(_, served) { served == fingerprint }

  _ = database.state().accounts.identify(fingerprint)
  slots.try_run(places, codec.hex(fingerprint), () => reviewer.serve(edit connection, fingerprint))
    else fail Rejection.quota
}

// The listener calls this whenever a connection ends, unless handle_connection returned normally.
pub fn send_goodbye(socket: net.Conn, reason: listener.EndReason) {
  line: Text = match reason {
    :full => "BYE busy\n"
    :idle => "BYE idle\n"
    :draining => "BYE shutdown\n"
    :too_long => protocol.error_line(:too_long)
    :stopped(_) | :closed | :aborted => return
  }

  _ = Net.write(socket, line)
}
