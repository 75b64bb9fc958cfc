import ./dialects { Dialect }

const tries = Dialect.all.map(dialect => Trie(dialect.keywords()))
const keyword_lists = Dialect.all.map(dialect => dialect.keywords())

fn match_size(dialect: Dialect, text: Str) -> Size? {
  tries[Int(dialect)].longest_match(text)?.size
}

test match_size {
  :wren, "GOTO 10"    => 4
  :wren, "GOT"        => 2
  :wren, "G"          => none
  :wren, ""           => none
  :wren, "goto"       => none
  :heron, "INPUT$(1)" => 6
  :heron, "INPU"      => 3
  :magpie, "GO TO"    => 5
  :magpie, "GO "      => none
}

test "the tree agrees with a search of the list, on each start of a keyword before each keyword" {
  dialect = each(Dialect.all)
  keywords = keyword_lists[Int(dialect)]
  for first in keywords {
    for size in 0..=first.spelling.size {
      for second in keywords {
        text = first.spelling[..size] + second.spelling
        longest = keywords.filter(k => text.starts_with(k.spelling)).max_by(k => k.spelling.size)
        expect tries[Int(dialect)].longest_match(text)
          == longest.map(k => Match { token: k.token, size: k.spelling.size })
      }
    }
  }
}
