// Why the reader, splitting at the separators, finds just the pieces that the writer joined.
part of writer

spec fn stays_in_term(text: [u8]) -> Bool { not text.has(';') and not text.has('\n') }
spec fn stays_in_word(text: [u8]) -> Bool { stays_in_term(text) and not text.has(',') }

spec fn are_same_kind(a: Value, b: Value) -> Bool { (a is :text(_)) == (b is :text(_)) }

proof fn joined_splits(pieces: [[u8]], separator: u8) {
  require every piece in pieces { not piece.has(separator) }
  claim if pieces.size > 0 { pieces.join([separator]).parts(separator) == pieces }

  if pieces.size > 0 { joined_splits(pieces[..pieces.size - 1], separator) }
}

proof fn joined_lacks(pieces: [[u8]], separator: u8, other: u8) {
  require separator != other, every piece in pieces { not piece.has(other) }
  claim not pieces.join([separator]).has(other)

  if pieces.size > 0 { joined_lacks(pieces[..pieces.size - 1], separator, other) }
}
