test "no line makes a parser panic" (arguments: List<u8>, body: List<u8>) {
  for start in [
    "", "EDITOR ", "ASSIGN p ", "REPORT ", "REPORT p", "COMMENT ", "COMMENT p ", "FOLLOW p ",
  ] {
    line = concat([start, arguments])
    { _ = parse_sign_in(line) } catch _ {}
    { _ = parse_editor_command(line) } catch _ {}
    { _ = parse_reviewer_command(line, body) } catch _ {}
  }
}

test "a client can recover any text from its delivery" (lines: List<Text>) {
  text = lines.join("\n")
  body = Body.of(text) else return
  sent = delivery("p", 7, Message { author: "teal-wren", kind: :report, body }).lines()
  expect sent[0] == "MESSAGE p 7 teal-wren report {sent.size - 1}"
  expect sent[1..].all(line => line.starts_with("| "))
  expect sent[1..].map(line => line[2..]).join("\n") == text
}

test "a line whose first dot was doubled reads back as it was" (line: List<u8>) {
  for text in [line, concat([".", line])] {
    sent = if text.starts_with(".") { concat([".", text]) } else { text }
    expect parse_body_line(sent) is some(read) and read == text
  }
}
