// Tests of the limit on one secret's connections, against the real main.
import tasks
import server/scenarios { close, wait, write_bytes }
import ./client { receive, report, send, sign_in_editor, value_of }
import ./panel { with_panel }

with scenarios

const over_quota = "ERR quota\n[closed]"

// Signs in as Ann on the connections "{prefix}-0", "{prefix}-1" and so on, and then expects the
// next one to be refused.
fn take_last_places(prefix: Str, count: Int, secret: Str) {
  for i in 0..count {
    expect send("{prefix}-{i}", "REVIEWER {secret}") == "OK ann\n"
  }

  expect send("one-more", "REVIEWER {secret}") == over_quota
}

// Asks for a replay of p, and reads none of it.
fn stall(connection: Str) { _ = write_bytes(connection, "FOLLOW p 0\n", 0s) }

test "of sign-ins that arrive together, a secret gets 8, and leaves room for others" {
  with_panel(panel => {
    close("ann")
    replies =
      simulate(only: [], () => tasks.map_index(12, i => send("{i}", "REVIEWER {panel.ann.secret}")))
    expect replies.sorted() == List.filled(4, Text(over_quota)) + List.filled(8, Text("OK ann\n"))
    for i, reply in replies {
      if reply == "OK ann\n" { expect send("{i}", "PAPERS").starts_with("OK 1\n") }
    }

    expect send("laptop", "REVIEWER {panel.bob.secret}") == "OK bob\n"
    for i in 0..12 { sign_in_editor("editor-{i}") }
  })
}

test "a connection that quits, is thrown out or is dropped gives its place back" {
  with_panel(panel => {
    take_last_places("first", 7, panel.ann.secret)
    expect send("first-0", "QUIT") == "BYE quit\n[closed]"
    expect send("first-1", "HELLO") == "ERR unknown\n[closed]"
    expect send("first-2", "REPORT p\nThe first half") == ""
    close("first-2")
    take_last_places("second", 3, panel.ann.secret)
  })
}

test "a new secret has all 8 places, while the old one's connections are still closing" {
  with_panel(panel => {
    _ = report("ann", "p", "x".repeat(200_000))
    take_last_places("old", 7, panel.ann.secret)
    stalled: List<Text> = List.filled_by(7, i => "old-{i}") + ["ann"]
    for connection in stalled[..each(1, 8)] { stall(connection) }

    take_last_places("new", 8, value_of(send("editor", "RESET ann")))
    expect send("thief", "REVIEWER {panel.ann.secret}") == "ERR denied\n[closed]"

    // It really was partway through the replay.
    rest = receive("old-0")
    expect rest.size > 200_000 and rest.ends_with("ERR denied\n[closed]")
  })
}

// ## Any order of sign-ins, endings and resets

type Person = ann | bob
type Count = Int where 1 <= it <= 10

type Ending =
  | quit
  | unknown_command
  | long_line
  | hang_up
  | hang_up_in_report
  | hang_up_in_replay
  | silence_in_report
  | stall_in_replay

type Step = sign_in(Person, Count) | end(Person, Ending) | reset(Person)
type Steps = List<Step> where it.size <= 12

// A reviewer's current secret, and the connections that are signed in with it.
data Holder { secret: Text, open: List<Text> = [] }

fn end(connection: Str, ending: Ending) {
  match ending {
    :quit => expect send(connection, "QUIT") == "BYE quit\n[closed]"
    :unknown_command => expect send(connection, "HELLO") == "ERR unknown\n[closed]"
    :long_line => expect send(connection, "x".repeat(20_000)) == "ERR too_long\n[closed]"
    :hang_up => close(connection)
    :hang_up_in_report => {
      expect send(connection, "REPORT p") == ""
      close(connection)
    }
    :hang_up_in_replay => {
      stall(connection)
      close(connection)
    }
    :silence_in_report => {
      expect send(connection, "REPORT p") == ""
      wait(31m, jumps: 2)
    }
    :stall_in_replay => {
      stall(connection)
      wait(11m, jumps: 4)
    }
  }
}

// Opens that many connections at once. As many get in as fit, and no more.
fn sign_in_together(edit holder: Holder, person: Person, prefix: Str, count: Int) {
  secret = holder.secret
  replies = tasks.map_index(count, i => send("{prefix}-{i}", "REVIEWER {secret}"))
  expect replies.count(reply => reply != over_quota) == min(count, 8 - holder.open.size)
  for i, reply in replies {
    if reply == over_quota { continue }
    expect reply == "OK {person.name}\n"
    holder.open.push("{prefix}-{i}")
  }
}

fn take_steps(steps: [Step]) {
  with_panel(panel => {
    for person in Person.all {
      _ = report(person.name, "p", "x".repeat(50_000))
      close(person.name)
    }

    var holders = [Holder { secret: panel.ann.secret }, Holder { secret: panel.bob.secret }]
    start: List<Step> = [:sign_in(:ann, 8), :sign_in(:bob, 4)]
    finish: List<Step> = [:sign_in(:ann, 9), :sign_in(:bob, 9)]
    for at, step in start + steps + finish {
      match step {
        :sign_in(person, count) =>
          sign_in_together(edit holders[Int(person)], person, "{at}", count)
        :end(person, ending) => end(holders[Int(person)].open.pop() else continue, ending)
        :reset(person) => {
          edit holder = holders[Int(person)]
          for connection in holder.open { stall(connection) }
          sign_in_editor("editor-{at}")
          replaced = holder.secret
          holder = Holder { secret: value_of(send("editor-{at}", "RESET {person.name}")) }
          expect send("thief", "REVIEWER {replaced}") == "ERR denied\n[closed]"
        }
      }
    }

    for holder in holders {
      for connection in holder.open { expect send(connection, "PAPERS").starts_with("OK 1\n") }
    }
  })
}

test "a sign-in is refused just when its secret has 8 connections open" (steps: Steps) {
  set_time_limit(120s)
  take_steps(steps)
}

test "however a connection ends, just its own place comes free" {
  take_steps([:end(:ann, each(Ending.all))])
}
