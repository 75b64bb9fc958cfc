test first_line {
  [1, 2, 2, 'H', 'I', '!'] => Line { number: 258, body: "HI", is_cut: false }
  [0xFF, 0xFE, 0]          => Line { number: 65534, body: "", is_cut: false }
  [0, 10, 2, 'H']          => Line { number: 10, body: "H", is_cut: true }
  [0, 10, 2]               => Line { number: 10, body: "", is_cut: true }
  [0, 10]                  => none
  [0xFF, 0xFF, 0]          => none
}
