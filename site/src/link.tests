const sample = Recipe { seed: 0x0123456789abcdef, kind: :early_turn, level: 7 }

// Links that have been sent have to go on working.
expect sample.code() == "0123456789abcdeff129fe6439"

test "a code reads back as its storm, and has only hex digits" (recipe: Recipe) {
  expect Recipe.from_code(recipe.code()) == recipe
  expect recipe.code().size == 26 and recipe.code().bytes.all(it => it is '0'..='9' | 'a'..='f')
}

test "a code that's cut short, added to or mistyped can't be read" {
  code = sample.code()
  for at in 0..code.size {
    expect Recipe.from_code(code[..at]) is none and Recipe.from_code(code[at + 1..]) is none
    for digit in 0..16 {
      typed = "{code[..at]}{digit.hex(1)}{code[at + 1..]}"
      expect (Recipe.from_code(typed) is none) == (typed != code)
    }
  }

  for other in ["{code}0", "{code}00", "nonsense", "❄"] { expect Recipe.from_code(other) is none }
}

fn with_checksum(digits: Str) -> Text {
  bytes = codec.from_hex(digits) else panic("they're hex")
  "{digits}{Int(crc.crc32(0, bytes)).hex(8)}"
}

test "a made-up code can't have a level or a seed that doesn't exist" {
  expect Recipe.from_code(with_checksum("000000000000000004"))?.level == 1
  expect Recipe.from_code(with_checksum("00000000000000002b"))?.level == 10
  expect Recipe.from_code(with_checksum("000000000000000003")) is none
  expect Recipe.from_code(with_checksum("00000000000000002c")) is none
  expect Recipe.from_code(with_checksum("800000000000000004")) is none
}

test "no digit of a code stands for a kind" {
  kind = each(Kind.all)
  codes = List.filled_by(256, seed => Recipe { seed: Seed(seed), kind, level: 1 }.code())
  expect Set.of(codes.map(code => Text(code[16..18]))).size == 256
}
