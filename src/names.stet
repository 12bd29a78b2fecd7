// The names that editors choose. They can't hold a space, so each is one word of a line.

const max_name_size = 64

pub type Name = Text where is_name(it)  // A reviewer's real name, which only editors see.
pub type PaperId = Text where is_name(it)

fn is_name(text: Str) -> Bool {
  1 <= text.size <= max_name_size
    and text.bytes.all(byte => byte is 'a'..='z' | '0'..='9' | '-' | '_' | '.' | '@')
}
