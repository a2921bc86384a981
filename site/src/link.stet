// A link holds all that's needed to deal its storm again, so the page needs no server.
import codec
import crc
import ./dealer
import ./level { Level }
import ./round { Round }
import ./violation { Kind }

pub type Seed = Int where it >= 0

// What a storm is dealt from. It has nothing of the record that the storm came up in.
pub data Recipe { seed: Seed, kind: Kind, level: Level }

pub fn Recipe.round(self) -> Round {
  claim result.violation.kind() == @kind and result.level == @level

  dealer.deal(@seed, @kind, @level)
}

// The part of a link that tells the storm. In hex, it's eight bytes of seed, one for the kind and
// the level, and a checksum, without which a mistyped link would play some other storm.
pub fn Recipe.code(self) -> Text {
  var bytes = List<u8>()
  bytes.put_be64(u64(@seed))
  bytes.push(masked(u8(4 * @level + Int(@kind)), u64(@seed)))
  bytes.put_be32(crc.crc32(0, bytes))
  codec.hex(bytes)
}

pub fn Recipe.from_code(code: Str) -> Recipe? {
  claim never panics

  bytes = try codec.from_hex(code)
  if bytes.size != 13 or bytes.be32(9) != crc.crc32(0, bytes[..9]) { return none }
  seed = try bytes.be64(0)
  both = masked(bytes[8], seed)
  Recipe { seed: try Seed.of(seed), kind: Kind.all[both % 4], level: try Level.of(both / 4) }
}

// The seed is mixed in, so that no digit of a link stands for a kind. Doing it again undoes it.
fn masked(byte: u8, seed: u64) -> u8 { byte ^ u8.wrap(seed) }

pub proof fn a_code_reads_back(recipe: Recipe) {
  claim Recipe.from_code(recipe.code()) == some(recipe)

  // Masking twice gives the kind and the level back.
  spec (both, seed) = (u8(4 * recipe.level + Int(recipe.kind)), u64(recipe.seed))
  prove masked(masked(both, seed), seed) == both
}
