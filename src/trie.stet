// A prefix tree of keywords, laid out flat: each node is a row of one array, with a column for
// each byte, so following an edge is one load and no test.
import ./dialects { Keyword, Token, max_keyword_size }

// The root is node 0. No edge leads back to it, so 0 also stands for a missing edge.
type Node = u8
const root: Node = 0
const node_count = 256

// No keyword is stored as this.
const no_token: Token = 0

pub type Trie { edges: [Node; node_count * 256], tokens: [Token; node_count] }

pub data Match { token: Token, size: Size }

// This runs as the program is built, so keywords that need too many nodes stop the build.
pub fn Trie.new(keywords: [Keyword]) -> Trie {
  var trie = Trie { edges: [root; node_count * 256], tokens: [no_token; node_count] }
  var newest = root
  for keyword in keywords {
    var node = root
    for c in keyword.spelling.bytes {
      if trie.child(node, c) == root {
        newest = newest.checked_add(1) else panic("the keywords need too many nodes")
        trie.edges[edge_index(node, c)] = newest
      }

      node = trie.child(node, c)
    }

    trie.tokens[node] = keyword.token
  }

  trie
}

// Finds the longest keyword that the text starts with.
pub inline fn Trie.longest_match(self, text: [u8]) -> Match? {
  claim if result is some(found) { 1 <= found.size <= text.size }

  var node = root, token = no_token
  var size: Size = 0
  for at in 0..min(text.size, max_keyword_size) {
    node = @child(node, text[at])
    if node == root { break }
    if @tokens[node] != no_token { (token, size) = (@tokens[node], at + 1) }
  }

  if size == 0 { none } else { Match { token, size } }
}

fn Trie.child(self, node: Node, c: u8) -> Node { @edges[edge_index(node, c)] }

fn edge_index(node: Node, c: u8) -> Size { Int(node) * 256 + c }
