// What reviewers and editors write.
import ./pseudonyms { Pseudonym }

pub const max_report_size = 256 << 10  // In bytes. That's about 40,000 words.
pub const max_comment_size = 16 << 10

// A message's place in its paper's discussion, counting from 1. Each paper has its own count, so a
// number says nothing about any other paper.
pub type Number = Int

// One or more lines of text, with "\n" between them.
pub type Body = Text where is_body(it)

pub type Verdict = accept | revise | reject
pub type Kind = report | comment | decision(Verdict)

// A message doesn't hold its author's name, so that can't be sent along with it.
pub data Message { author: Pseudonym, kind: Kind, body: Body }

fn is_body(text: Str) -> Bool {
  not text.chars.all(c => c.is_space()) and text.chars.all(is_allowed)
}

// With a character such as CR or ESC, one reviewer's text could pass for another's on a terminal.
// The three marks that Arabic and Hebrew text needs can't do that.
fn is_allowed(c: Char) -> Bool {
  not c.is_unsafe_to_print() or c is '\n' | '\t' | '\u{61c}' | '\u{200e}' | '\u{200f}'
}
