import ./model { Place }

fn final_mode(dialect: Dialect, bytes: [u8]) -> Mode {
  var mode = Mode.code
  for byte in bytes { mode = Tables.of(dialect).next_mode(mode, byte) }
  mode
}

// Wren's DATA is 0x83, and its REM is 0x8E.
test final_mode {
  :wren, ['A', '1']             => :name
  :wren, ['A', 0x95]            => :code
  :wren, ['"', 0x8E]            => :string
  :wren, ['"', 0x8E, '"']       => :code
  :wren, [0x8E, '"', ':']       => :remark
  :wren, [0x83, '"', ':']       => :item_string
  :wren, [0x83, '"', '"', ':']  => :code
  :wren, ['\'']                 => :code
  :wren, [0x0E, '"']            => :string
  :wren, [0xFF, '"']            => :string
  :heron, ['\'']                => :remark
  :heron, [0x0F, '"']           => :code
  :heron, [0x0E, '"', '"', '"'] => :string
  :heron, [0xFF, 0x92]          => :code
  :magpie, [0xC0]               => :remark
  :magpie, [0xD1]               => :code
  :magpie, [0x0F, '"']          => :string
  :magpie, ['1', 0x0E, 0xC0]    => :word_high
}

test "only code has keywords" {
  tables = Tables.of(each(Dialect.all))
  mode = each(Mode.string, :remark, :items, :item_string)
  for byte in 0..256 {
    expect tables.role(mode, u8(byte)) == if is_plain(u8(byte)) { :character } else { :opaque }
  }
}

table place_of(mode: Mode) -> Place {
  :code                   => :code
  :name                   => :name
  :string or :item_string => :string
  else                    => :other
}

test "every entry of the mode tables agrees with the model" {
  dialect = each(Dialect.all)
  for head in model.mode_heads {
    for byte in 0..256 {
      for tail in ["", "A", "AA", ":", `"`, `"A`] {
        bytes = concat([head, [u8(byte)], tail])
        expect place_of(final_mode(dialect, bytes)) == model.place_after(dialect, bytes)
      }
    }
  }
}
