type Piece = dot | cr | lf | letter
type Step = Int where 1 <= it <= 5

table bytes_of(piece: Piece) -> Str {
  :dot    => "."
  :cr     => "\r"
  :lf     => "\n"
  :letter => "x"
}

// Returns the text and what's left over, when the input arrives that many bytes at a time.
fn receive(input: [u8], step: Int) -> (List<u8>, List<u8>) {
  var upload = Upload {}, taken = 0
  while not upload.is_whole { taken += upload.add(input[taken..].first_items(step)) }
  (upload.run(text => copy text), copy input[taken..])
}

// README.md's rule, for input that has all arrived.
fn read_plainly(input: Str) -> (Text, Text) {
  var lines = List<Text>(), taken = 0
  for raw in input.split('\n') {
    taken += raw.size + 1
    line = raw.trim_suffix("\r")
    if line == "." { break }
    lines.push(if line.starts_with("..") { line[1..] } else { line })
  }

  (lines.join("\n"), input[taken..])
}

test "a text is the same however it's split up" (pieces: List<Piece>, step: Step) {
  input = "{pieces.map(piece => Text(bytes_of(piece))).join("")}\n.\r\nQUIT\n"
  (text, rest) = read_plainly(input)
  for size in [step, input.size] {
    (received, left) = receive(input, size)
    expect received == text and left == rest
  }
}

test "doubled dots, CRs and the last line's break don't count towards the limit" {
  step = each(7, 4_096, 1 << 20)
  text = ".{"x".repeat(max_report_size - 3)}\ny"
  sent = ".{text.replace("\n", "\r\n")}"
  expect receive("{sent}\r\n.\r\n", step).0 == text
  expect receive("{sent}{each("y", "\n")}\r\n.\r\n", step) fails :too_long
}

test "a text that was dropped is read to its end, and is still held to the limit" {
  var upload = Upload { text: :dropped }
  expect upload.add("QUIT\n..\n.\nPAPERS\n") == 10 and upload.is_whole
  expect upload.run(text => text.size) fails :try_later

  upload = Upload { text: :dropped }
  expect upload.add("x".repeat(max_report_size + 2)) fails :too_long
}
