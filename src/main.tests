// Tests of signing in, of the editor's commands and of how connections end.
import tasks
import server/scenarios { send_sigterm, set_disk_fault, wait }
import ./client {
  assign, editor_secret, enroll, lose_power, receive, send, sign_in, sign_in_editor,
}

with scenarios

fn with_server(scenario: fn()) {
  scenarios.run(main, settings: client.settings, () => {
    sign_in_editor()
    scenario()
  })
}

test "each reviewer is enrolled once, with a secret of their own" {
  with_server(() => {
    secret = enroll("ann")
    expect secret.size == 32 and enroll("bob") != secret

    lose_power()
    expect send("editor", "ENROLL ann") == "ERR exists\n"
    sign_in("ann", secret)
  })
}

test "a pseudonym outlasts a repeated assignment, a new secret and a restart" {
  with_server(() => {
    _ = enroll("ann")
    _ = enroll("bob")
    (on_p, on_q, bob) = (assign("p", "ann"), assign("q", "ann"), assign("p", "bob"))
    expect assign("p", "ann") == on_p
    secret = client.value_of(send("editor", "RESET ann"))

    lose_power()
    sign_in("ann", secret)
    expect send("ann", "PAPERS") == "OK 2\n| p {on_p} pending\n| q {on_q} pending\n"
    expect send("editor", "ROSTER p") == "OK 2\n| ann {on_p} pending\n| bob {bob} pending\n"
    expect send("editor", "ROSTER r") == "ERR missing\n"
    expect send("editor", "ASSIGN p nobody") == "ERR missing\n"
  })
}

test "one reviewer's pseudonyms are drawn afresh for each paper" {
  with_server(() => {
    _ = enroll("ann")
    expect Set.of(List.filled_by(20, i => assign("p{i}", "ann"))).size > 15
  })
}

// Whoever could work a pseudonym out from the names could do so on a server of their own.
test "the same commands on another server give other pseudonyms and secrets" {
  with_server(() => {
    runs = ["here", "there"].map(folder => {
      lose_power(["--listen", "127.0.0.1:8090", "--data", folder])
      secrets = [enroll("ann"), client.value_of(send("editor", "RESET ann"))]
      (secrets, List.filled_by(20, i => assign("p{i}", "ann")))
    })

    expect Set.of(runs.flat_map(run => copy run.0)).size == 4
    expect List.filled_by(20, i => runs[0].1[i] == runs[1].1[i]).count(is_same => is_same) <= 2
  })
}

test "editors who assign the same reviewer at once are told the same pseudonym" {
  with_server(() => {
    _ = enroll("ann")
    for i in 0..3 { sign_in_editor("editor-{i}") }
    replies = simulate(only: [], () => tasks.map_index(3, i => send("editor-{i}", "ASSIGN p ann")))
    pseudonym = assign("p", "ann")
    expect replies.all(reply => reply == "OK {pseudonym}\n")
  })
}

test "a malformed command is refused, and the session goes on" {
  with_server(() => {
    for request in ["ENROLL", "ENROLL a b", "ENROLL Ann", "ENROLL é", "ENROLL {"a".repeat(65)}"] {
      expect send("editor", request) == "ERR bad\n"
    }

    _ = enroll("a".repeat(64))
    expect send("editor", "QUIT\r") == "BYE quit\n[closed]"
  })
}

test "a wrong secret or an unknown line ends the connection, and later lines aren't run" {
  with_server(() => {
    for (lines, reply) in [
      ("ENROLL ann", "ERR unknown\n"),
      ("EDITOR wrong", "ERR denied\n"),
      ("REVIEWER {editor_secret}", "ERR denied\n"),
      ("EDITOR {editor_secret}\nHELLO", "OK\nERR unknown\n"),
      ("EDITOR {"x".repeat(2_000)}", "ERR too_long\n"),
    ] {
      expect send("stranger", "{lines}\nENROLL ann") == "{reply}[closed]"
    }

    _ = enroll("ann")
  })
}

test "an empty line in place of a command ends the session" {
  with_server(() => {
    sign_in("ann", enroll("ann"))
    _ = assign("p", "ann")
    for on in ["ann", "editor"] { expect send(on, "") == "ERR unknown\n[closed]" }
  })
}

test "a secret that's nearly right is wrong" {
  with_server(() => {
    for (role, secret) in [("REVIEWER", enroll("ann")), ("EDITOR", Text(editor_secret))] {
      for guess in [secret[..31], secret[1..], "{secret[..31]}x", "x{secret[1..]}", "{secret}0"] {
        expect send("stranger", "{role} {guess}") == "ERR denied\n[closed]"
      }
    }
  })
}

test "a reviewer can't act as an editor" {
  with_server(() => {
    secret = enroll("ann")
    expect send("ann", "EDITOR {secret}") == "ERR denied\n[closed]"
    for request in ["ENROLL bob", "RESET ann", "ASSIGN p ann", "ROSTER p"] {
      sign_in("ann", secret)
      expect send("ann", request) == "ERR unknown\n[closed]"
    }
  })
}

test "replacing a secret ends the sessions that used it" {
  with_server(() => {
    leaked = enroll("ann")
    sign_in("ann", leaked)
    sign_in("bob", enroll("bob"))

    secret = client.value_of(send("editor", "RESET ann"))
    expect receive("ann") == "ERR denied\n[closed]" and receive("bob") == ""
    expect send("thief", "REVIEWER {leaked}") == "ERR denied\n[closed]"
    sign_in("ann", secret)
    expect send("editor", "RESET nobody") == "ERR missing\n"
  })
}

test "a change that can't be saved is refused, and works once there's room" {
  with_server(() => {
    set_disk_fault(:full)
    expect send("editor", "ENROLL ann") == "ERR try_later\n"
    set_disk_fault(:ok)
    _ = enroll("ann")
  })
}

test "clients are told when they've been silent too long, and when the server stops" {
  with_server(() => {
    sign_in("ann", enroll("ann"))
    expect receive("stranger") == ""
    wait(1m)
    expect receive("stranger") == "BYE idle\n[closed]"

    wait(1h)
    expect receive("editor") == "BYE idle\n[closed]"

    // A reviewer can wait for any length of time.
    send_sigterm()
    expect receive("ann") == "BYE shutdown\n[closed]"
  })
}
