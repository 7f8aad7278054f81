// The proof that hiding a file's Windows line breaks loses nothing.

// If every LF follows a CR, then taking those CRs out and putting them back gives the same text.
pub proof fn crlf_is_restored(text: [u8]) {
  decreases text.size
  claim text.count_occurrences("\r\n") <= text.count_occurrences("\n")
  claim if text.count_occurrences("\r\n") == text.count_occurrences("\n") {
    text.replace("\r\n", "\n").replace("\n", "\r\n") == text
  }

  counts_line_feeds(text)
  if text.find_bytes("\r\n") is some(at) {
    (line, rest) = (text[..at], text[at + 2..])
    crlf_is_restored(rest)
    counts_line_feeds(rest)
    prove text[at] == '\r' and text[at + 1] == '\n'
    prove text.count_of('\n') == line.count_of('\n') + 1 + rest.count_of('\n')
    if not line.has('\n') { restores_first_line(line, rest.replace("\r\n", "\n")) }
  }
}

proof fn counts_line_feeds(text: [u8]) {
  decreases text.size
  claim text.count_occurrences("\n") == text.count_of('\n')

  if text.find_bytes("\n") is some(at) { counts_line_feeds(text[at + 1..]) }
}

proof fn restores_first_line(line: [u8], rest: [u8]) {
  require not line.has('\n')
  claim (line + ['\n'] + rest).replace("\n", "\r\n")
    == line + ['\r', '\n'] + rest.replace("\n", "\r\n")

  text = line + ['\n'] + rest
  prove appears_at(text, "\n", line.size)
}
