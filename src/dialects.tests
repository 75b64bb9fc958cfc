test "a dialect is known by its signature" {
  dialect = each(Dialect.all)
  expect Dialect.of_signature(dialect.signature) == dialect
  expect Dialect.of_signature(dialect.signature[..2]) is none
}

test "no two keywords share a spelling or a token" {
  keywords = each(Dialect.all).keywords()
  expect Set.of(keywords.map(keyword => keyword.spelling)).size == keywords.size
  expect Set.of(keywords.map(keyword => keyword.token)).size == keywords.size
}

test "a keyword can't be taken for a character, a number or an escape" {
  for keyword in each(Dialect.all).keywords() {
    expect 0x80 <= keyword.token < page_byte or keyword.token >> 8 == page_byte
    expect keyword.spelling.bytes.all(c => c is 'A'..='Z' | '$' | '<' | '=' | '>' | ' ')
    expect keyword.spelling[0] is 'A'..='Z' | '<' | '>'
    expect not keyword.spelling.ends_with(" ")
  }
}
