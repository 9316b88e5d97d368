// Why counting the ones in each word gives the same answer as asking about each piece in turn.
part of pieces

spec fn count_below(a: Pieces, b: Pieces, end: Int) -> Int {
  require 0 <= end <= max_width

  range_list(0, end).count(drive => a.has(drive) or b.has(drive))
}

fn low_bits(word: u64, size: Int) -> u64 {
  require 0 <= size <= 64

  if size == 64 { word } else { word & ((u64(1) << size) - 1) }
}

proof fn counts_next_bit(a: u64, b: u64, bit: Int) {
  require 0 <= bit < 64
  claim low_bits(a | b, bit + 1).count_ones()
    == low_bits(a | b, bit).count_ones() + Int((a >> bit) & 1 == 1 or (b >> bit) & 1 == 1) by bits
}

proof fn counts_in_word(a: Pieces, b: Pieces, word: Int, bits: Int) {
  require 0 <= word < 4, 0 <= bits <= 64
  decreases bits
  claim count_below(a, b, 64 * word + bits)
    == count_below(a, b, 64 * word) + low_bits(a.words[word] | b.words[word], bits).count_ones()

  if bits > 0 {
    counts_in_word(a, b, word, bits - 1)
    counts_next_bit(a.words[word], b.words[word], bits - 1)
  }
}
