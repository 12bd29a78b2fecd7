// The start and the end of a connection. Its first line has to sign in, and decides which commands
// it can use from then on.
import net
import server/auth_throttle
import server/config
import server/listener
import ./accounts
import ./editor
import ./protocol
import ./rejection { Rejection }
import ./reviewer

const max_sign_in_size = 1_024

pub const options: listener.Options = listener.Options {
  files_per_connection: 0,
  memory_per_connection: 1 << 20,  // A client that stalls on the largest report holds 800 KB.
  shutdown_timeout: 4s,
}

pub fn handle_connection(edit connection: listener.Connection, editors: config.Tokens) {
  run_session(edit connection, editors) catch Rejection(reason) {
    connection.send(protocol.error_line(reason))
  }
}

fn run_session(edit connection: listener.Connection, editors: config.Tokens) {
  // A connection only acts with the secret that it sent, and an editor's has to be one of
  // `editors`.
  claim before reviewer.serve(_, fingerprint) {
    any protocol.parse_sign_in(_) returned :reviewer(secret) {
      fingerprint == accounts.fingerprint_of(secret)
    }
  }

  claim before editor.serve(_) {
    any protocol.parse_sign_in(_) returned :editor(secret) {
      any auth_throttle.verify_token_text(_, token, tokens) returned :valid(_) {
        token == secret and identical(tokens, editors)
      }
    }
  }

  connection.mark_idle()
  match protocol.parse_sign_in(connection.read_line(max_sign_in_size)) {
    :editor(secret) => match auth_throttle.verify_token_text(connection.socket, secret, editors) {
      :valid(_) => editor.serve(edit connection)
      :invalid => fail Rejection.denied
      :try_later => fail Rejection.try_later
    }
    // A reviewer's secret is 128 random bits, so guesses don't need to be slowed down.
    :reviewer(secret) => reviewer.serve(edit connection, accounts.fingerprint_of(secret))
  }
}

// The listener calls this whenever a connection ends, unless handle_connection returned normally.
pub fn send_goodbye(socket: net.Conn, reason: listener.EndReason) {
  line: Text = match reason {
    :full => "BYE busy\n"
    :idle => "BYE idle\n"
    :draining => "BYE shutdown\n"
    :too_long => protocol.error_line(:too_long)
    :stopped(_) | :closed | :aborted => return
  }

  _ = Net.write(socket, line)
}
