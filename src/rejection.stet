// Why a request was refused. The client gets "ERR" and the case's name. No case holds any data, so
// an error can't quote what someone wrote.
pub table Rejection | ends_connection: Bool {
  unknown           | true   // It isn't a command that this client can use here.
  denied            | true   // The secret is wrong, or has been replaced.
  too_long          | true   // A line, a report, a letter or a comment is over its size limit.
  bad               | false  // An argument is missing or malformed.
  exists            | false  // A reviewer already has that name.
  missing           | false  // No reviewer has that name, or the paper has never had one.
  text              | false  // The text is blank, isn't UTF-8 or has a control character.
  unassigned        | false  // The reviewer isn't assigned to that paper, or there's no such paper.
  final             | false  // There's already a different report by them, or decision.
  blind             | false  // The reviewer has to commit their own report first.
  ahead             | false  // The paper has no message with that number yet.
  stale             | false  // The paper has a later message than the editor has read.
  closed            | false  // The paper has been decided.
  quota             | false  // There would be too many of something.
  try_later         | false  // The server can't do it now, and has changed nothing.
  uncertain         | false  // The disk failed, so the change may or may not have been saved.
}
