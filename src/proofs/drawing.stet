// Shows where the cells land when symbols are joined and row numbers are padded.
part of drawing

proof fn symbols_alternate(symbols: [[u8]]) {
  require every each in symbols { each.size == 1 }
  claim symbols.join(" ").size == max(2 * symbols.size - 1, 0)
  claim every x, each in symbols { symbols.join(" ").get(2 * x) == each[0] }

  if symbols.size > 0 {
    symbols_alternate(symbols[..symbols.size - 1])
    symbols_alternate(symbols[1..])
  }
}

proof fn digits_grow(smaller: Int, larger: Int) {
  require 0 <= smaller <= larger
  claim decimal(smaller).size <= decimal(larger).size

  if smaller >= 10 { digits_grow(smaller / 10, larger / 10) }
}
