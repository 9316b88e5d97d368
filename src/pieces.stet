// A set of a stripe's pieces, packed one to a bit. Piece i of every stripe is on drive i.
part proofs/pieces

// A Reed-Solomon code over bytes can't be wider than this.
pub const max_width = 256

pub type Drive = Int where 0 <= it < max_width

pub type Pieces { words: [u64; 4] }

pub fn Pieces.empty() -> Pieces {
  claim every drive: Drive { not result.has(drive) }

  Pieces { words: [0; 4] }
}

pub fn Pieces.has(self, drive: Drive) -> Bool { (@words[drive / 64] >> (drive % 64)) & 1 == 1 }

pub fn Pieces.add(edit self, drive: Drive) {
  claim every other: Drive { @has(other) == (other == drive or (old self).has(other)) }

  @words[drive / 64] |= u64(1) << (drive % 64)
}

pub fn Pieces.remove(edit self, drive: Drive) {
  claim every other: Drive { @has(other) == (other != drive and (old self).has(other)) }

  @words[drive / 64] &= ~(u64(1) << (drive % 64))
}

pub fn Pieces.count(self) -> Int {
  claim result == range_list(0, max_width).count(drive => @has(drive))

  @count_with(Pieces.empty())
}

// Returns how many pieces are in this set, the other or both.
pub fn Pieces.count_with(self, other: Pieces) -> Int {
  claim result == range_list(0, max_width).count(drive => @has(drive) or other.has(drive))

  proof counts_in_word(self, other, 0, 64)
  proof counts_in_word(self, other, 1, 64)
  proof counts_in_word(self, other, 2, 64)
  proof counts_in_word(self, other, 3, 64)
  (@words[0] | other.words[0]).count_ones()
    + (@words[1] | other.words[1]).count_ones()
    + (@words[2] | other.words[2]).count_ones()
    + (@words[3] | other.words[3]).count_ones()
}
