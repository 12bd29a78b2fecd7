import unicode

test "no line makes a parser panic" (arguments: List<u8>, body: List<u8>) {
  for start in [
    "", "EDITOR ", "ASSIGN p ", "REPORT ", "REPORT p", "COMMENT ", "COMMENT p ", "FOLLOW p ",
    "DECIDE ", "DECIDE p 0 ", "DECIDE p 0 accept ", "UNASSIGN p ",
  ] {
    line = concat([start, arguments])
    { _ = parse_sign_in(line) } catch _ {}
    { _ = parse_editor_command(line, body) } catch _ {}
    { _ = parse_reviewer_command(line, body) } catch _ {}
  }
}

// Returns the parts that a report is sent in.
fn parts_of(body: Body) -> List<List<u8>> {
  message = Message { author: "teal-wren", kind: :report, body }
  var parts = List<List<u8>>()
  loop {
    part = delivery_part("p", 7, message, parts.size)
    parts.push(part.bytes)
    if part.is_last { return parts }
  }
}

fn expect_recoverable(text: Str) {
  body = Body.of(text) else return
  sent = (parts_of(body).join([]).into_text() else panic("it's UTF-8")).lines()
  expect sent[0] == "MESSAGE p 7 teal-wren report {sent.size - 1}"
  expect sent[1..].all(line => line.starts_with("| "))
  expect sent[1..].map(line => line[2..]).join("\n") == text
}

test "a client can recover any text from its delivery" (lines: List<Text>) {
  expect_recoverable(lines.join("\n"))
}

test "a part can end anywhere in a line or a character" {
  expect_recoverable("x".repeat(part_size - each(0..=8)) + each("", "\n", "\n\n否\né\n"))
}

// A client that stops reading ties up one part.
test "the largest message is sent in small parts, however long its lines are" {
  line = "x".repeat(each(0, 1, 2, 7, 80, 4_096, messages.max_report_size)) + "\n"
  text = "x{line.repeat(messages.max_report_size / line.size + 1)}"
  parts = parts_of(text[..messages.max_report_size])
  expect parts.all(part => part.size < 50_000)
  expect parts.sum(part => part.size) > messages.max_report_size
}

test "a line whose first dot was doubled reads back as it was" (line: List<u8>) {
  for text in [line, concat([".", line])] {
    sent = if text.starts_with(".") { concat([".", text]) } else { text }
    expect parse_body_line(sent) is some(read) and read == text
  }
}

fn chars_with(property: Str) -> List<Char> {
  ranges = unicode.property_ranges(property) else panic("Unicode has that property")
  var chars = List<Char>()
  for range in ranges.chunks(2) {
    for code in range[0]..=range[1] {
      chars.push(Char.of(u32(code)) else panic("it isn't a surrogate"))
    }
  }

  chars
}

test "no character that shows nothing makes a report or a comment, alone or among others" {
  for c in chars_with("White_Space") + chars_with("Default_Ignorable_Code_Point") {
    for text in ["{c}", " {c}\u{200b}\t{c}"] {
      expect parse_reviewer_command("REPORT p", "{text}\n{text}") fails :text
      expect parse_reviewer_command("COMMENT p {text}", "") fails :text
    }
  }
}

test "one character that shows is enough, and those that don't are kept with it" {
  for text in ["?", "否", "\u{feff}No.", "\u{200f}לא", "نمی\u{200c}دانم", "❤\u{fe0f}"] {
    expect parse_reviewer_command("REPORT p", text) is :report(_, body) and body == text
    expect parse_reviewer_command("COMMENT p {text}", "") is :comment(_, body) and body == text
  }
}
