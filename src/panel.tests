// Helpers for the tests that begin with three reviewers on one paper.
import server/scenarios
import ./client { assign, enroll, message, send, sign_in, sign_in_editor }
import ./main

pub data Member { secret: Text, pseudonym: Text }
pub data Panel { ann: Member, bob: Member, cy: Member }

fn join(name: Str) -> Member {
  secret = enroll(name)
  sign_in(name, secret)
  Member { secret, pseudonym: assign("p", name) }
}

// Starts the server with three reviewers who are assigned to the paper p, and signed in.
pub fn with_panel(scenario: fn(Panel)) {
  scenarios.run(main.main, settings: client.settings, () => {
    sign_in_editor()
    scenario(Panel { ann: join("ann"), bob: join("bob"), cy: join("cy") })
  })
}

pub fn has_committed(name: Str) -> Bool {
  send("editor", "ROSTER p")
    .lines()
    .any(line => line.contains(" {name} ") and line.ends_with("committed"))
}

// What a follower of p is sent for a report of one line.
pub fn Member.reported(self, number: Int, text: Str) -> Text {
  message("p", number, @pseudonym, "report", text)
}

pub fn Member.commented(self, number: Int, text: Str) -> Text {
  message("p", number, @pseudonym, "comment", text)
}

// Returns the reply without the messages that follow it.
pub fn first_line(text: Str) -> Text { text.cut('\n').0 }

pub fn editor_commented(number: Int, text: Str) -> Text {
  message("p", number, "editor", "comment", text)
}
