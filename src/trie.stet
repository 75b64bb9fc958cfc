// A prefix tree of keywords, laid out flat: each node is a row of one array, with a column for
// each byte, so following an edge is one load and no test.
import ./dialects { Keyword, Token, max_keyword_size }

// The root is node 0. No edge leads back to it, so 0 also stands for a missing edge.
type Node = u8
const root: Node = 0
const node_count = 256

// No keyword is stored as this.
const no_token: Token = 0

pub type Trie { edges: [Node; node_count * 256], tokens: [Token; node_count] }

pub data Match { token: Token, size: Size }

// This runs as the program is built, so keywords that need too many nodes stop the build.
pub fn Trie.new(keywords: [Keyword]) -> Trie {
  var trie = Trie { edges: [root; node_count * 256], tokens: [no_token; node_count] }
  var newest = root
  for keyword in keywords {
    var node = root
    for c in keyword.spelling.bytes {
      if trie.child(node, c) == root {
        newest = newest.checked_add(1) else panic("the keywords need too many nodes")
        trie.edges[edge_index(node, c)] = newest
      }

      node = trie.child(node, c)
    }

    trie.tokens[node] = keyword.token
  }

  trie
}

// Finds the longest keyword that the text starts with.
pub inline fn Trie.longest_match(self, text: [u8]) -> Match? {
  claim if result is some(found) { 1 <= found.size <= text.size }
  claim (result?.size else 0) == @keyword_size(text)
  claim if result is some(found) { found.token == @token_of(text[..found.size]) }

  var node = root, token = no_token
  var size: Size = 0
  for at in 0..min(text.size, max_keyword_size) {
    invariant node == @node_after(text[..at]) and (at == 0 or node != root)
    invariant size == @longest_within(text, at)

    node = @child(node, text[at])
    if node == root {
      proof dead_end(self, text, at, min(text.size, max_keyword_size))
      break
    }

    if @tokens[node] != no_token { (token, size) = (@tokens[node], at + 1) }
  }

  if size == 0 { none } else { Match { token, size } }
}

fn Trie.child(self, node: Node, c: u8) -> Node { @edges[edge_index(node, c)] }

fn edge_index(node: Node, c: u8) -> Size { Int(node) * 256 + c }

// The size of the longest keyword that the text starts with, or 0 if there's none.
pub spec fn Trie.keyword_size(self, text: [u8]) -> Int {
  @longest_within(text, min(text.size, max_keyword_size))
}

spec fn Trie.longest_within(self, text: [u8], limit: Int) -> Int {
  require 0 <= limit <= text.size
  claim 0 <= result <= limit

  if limit == 0 or @token_of(text[..limit]) != no_token { return limit }
  @longest_within(text, limit - 1)
}

// The token of the keyword that's spelled just so, or `no_token`.
pub spec fn Trie.token_of(self, word: [u8]) -> Token {
  opaque
  if @node_after(word) == root { no_token } else { @tokens[@node_after(word)] }
}

spec fn Trie.node_after(self, word: [u8]) -> Node {
  last = word.last() else return root
  parent = @node_after(word[..word.size - 1])
  if word.size > 1 and parent == root { root } else { @child(parent, last) }
}

// Once the text has left the tree, no more of it makes a keyword.
proof fn dead_end(trie: Trie, text: [u8], at: Int, limit: Int) {
  require 0 <= at < limit <= text.size, trie.node_after(text[..at + 1]) == root
  decreases limit
  claim trie.node_after(text[..limit]) == root
  claim trie.longest_within(text, limit) == trie.longest_within(text, at)

  if limit > at + 1 { dead_end(trie, text, at, limit - 1) }
}
