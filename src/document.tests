type Piece = letter | cr | lf | mark

table text_of(piece: Piece) -> Str {
  :letter => "ı"
  :cr     => "\r"
  :lf     => "\n"
  :mark   => "\u{feff}"
}

test "an unchanged text is saved byte for byte" (pieces: List<Piece>) {
  contents = pieces.map(piece => text_of(piece)).join("")
  (text, layout) = decode(contents)
  expect layout.encode(TextArea.new(text).text()) == contents
}

test "a new line in a Windows file ends as the others do" {
  (text, layout) = decode("\u{feff}bir\r\n")
  expect text == "bir\n" and layout.encode("bir\niki\n") == "\u{feff}bir\r\niki\r\n"
}
