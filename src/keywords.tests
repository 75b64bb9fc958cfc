// The bytes of every keyword, as they are in the files and listings that the museum already has.
// They're written out here, and not taken from src/dialects.stet, so that a change there is
// noticed. A new keyword gets a new entry. Never change one that's here.
import ./dialects { Dialect, Keyword, Spelling }
import ./pieces { file_of, listing_of }

const wren = """
  80 END,        81 FOR,        82 NEXT,       83 DATA,       84 INPUT,      85 DIM,
  86 READ,       87 LET,        88 GOTO,       89 RUN,        8A IF,         8B RESTORE,
  8C GOSUB,      8D RETURN,     8E REM,        8F STOP,       90 ON,         91 WAIT,
  92 LOAD,       93 SAVE,       94 POKE,       95 PRINT,      96 LIST,       97 CLS,
  98 CALL,       99 GET,        9A NEW,        9B TAB,        9C TO,         9D GO,
  9E THEN,       9F NOT,        A0 STEP,       A1 AND,        A2 OR,         A3 SGN,
  A4 INT,        A5 ABS,        A6 SQR,        A7 RND,        A8 PEEK,       A9 LEN,
  AA STR$,       AB VAL,        AC ASC,        AD CHR$,       AE LEFT$,      AF RIGHT$,
  B0 MID$,
  """

const heron = """
  80 PRINT,      81 INPUT,      82 LET,        83 IF,         84 THEN,       85 ELSE,
  86 FOR,        87 TO,         88 STEP,       89 NEXT,       8A WHILE,      8B WEND,
  8C GOTO,       8D GOSUB,      8E RETURN,     8F ON,         90 END,        91 STOP,
  92 REM,        93 DATA,       94 READ,       95 RESTORE,    96 DIM,        97 DEF,
  98 DEFINT,     99 FN,         9A CLS,        9B LOCATE,     9C COLOR,      9D PLOT,
  9E LINE,       9F SOUND,      A0 POKE,       A1 OUT,        A2 RUN,        A3 AND,
  A4 OR,         A5 XOR,        A6 NOT,        A7 MOD,        A8 <=,         A9 >=,
  AA <>,
  FF80 ABS,      FF81 SGN,      FF82 INT,      FF83 SQR,      FF84 RND,      FF85 SIN,
  FF86 COS,      FF87 PEEK,     FF88 INP,      FF89 LOC,      FF8A LEN,      FF8B VAL,
  FF8C ASC,      FF8D CHR$,     FF8E STR$,     FF8F LEFT$,    FF90 RIGHT$,   FF91 MID$,
  FF92 INKEY$,   FF93 INPUT$,
  """

const magpie = """
  C0 NOTE,       C1 SAY,        C2 ASK,        C3 SET,        C4 IF,         C5 THEN,
  C6 ELSE,       C7 FOR,        C8 TO,         C9 BY,         CA NEXT,       CB REPEAT,
  CC UNTIL,      CD GO TO,      CE GO SUB,     CF RETURN,     D0 HALT,       D1 DATA,
  D2 READ,       D3 DIM,        D4 WIPE,       D5 INK,        D6 PAPER,      D7 AT,
  D8 DOT,        D9 DRAW,       DA CHIRP,      DB PAUSE,      DC POKE,       DD AND,
  DE OR,         DF NOT,        E0 <=,         E1 >=,         E2 <>,
  FF01 ABS,      FF02 INT,      FF03 ROOT,     FF04 DICE,     FF05 PEEK,     FF06 SIZE,
  FF07 CODE,     FF08 CHAR$,    FF09 TEXT$,    FF0A INKEY$,   FF0B ATTR,     FF0C SCREEN$,
  FF0D SHUFFLE,  FF0E CONTINUE,
  """

pub const keyword_lists = [parsed(wren), parsed(heron), parsed(magpie)]

fn parsed(entries: Str) -> List<Keyword> {
  entries.trim_suffix(",").split(',').map(entry => {
    (hex, some(spelling)) = entry.trim().cut(' ') else panic("an entry has no spelling")
    Keyword {
      spelling: Spelling.of(spelling) else panic("not a spelling"),
      token: u16(hex.parse_digits(16) else panic("not hex")),
    }
  })
}

pub fn token_bytes(keyword: Keyword) -> List<u8> {
  if keyword.token < 256 { [u8(keyword.token)] } else { [0xFF, u8(keyword.token % 256)] }
}

test "each dialect has just these keywords" {
  dialect = each(Dialect.all)
  expect dialect.keywords() == keyword_lists[Int(dialect)]
}

test "old files are listed as they were, and old listings give the same bytes" {
  (dialect, name, letter) =
    each((Dialect.wren, "wren", u8('W')), (:heron, "heron", 'H'), (:magpie, "magpie", 'M'))
  for keyword in keyword_lists[Int(dialect)] {
    body = token_bytes(keyword)
    file = concat([[0xB1, 0x2D, letter, 0, 10, u8(body.size)], body, [0xFF, 0xFF]])
    listing = ".dialect {name}\n10 {keyword.spelling}\n.end\n"
    expect listing_of(file) == listing
    expect file_of(listing) == file
  }
}
