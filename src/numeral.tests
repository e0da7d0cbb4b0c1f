import random

type Length = Int where 1 <= it <= 400

// The margin has digits too, which mustn't count.
fn padded(text: Str) -> List<u8> { List.filled(margin, u8('7')) + text.bytes }

fn any_digits(edit rng: random.Rng, length: Length) -> Text {
  var text = "{1 + rng.below(9)}"
  for _ in 1..length { text.add_int(rng.below(10)) }
  text
}

fn has_plain_remainder(text: Str) -> Bool {
  var plain = Residue.from_int(0)
  for digit in text.bytes {
    plain = plain.times(Residue.from_int(10)).plus(Residue.from_int(digit - '0'))
  }

  Numeral.checked(padded(text), margin) is some(numeral) and numeral.residue.agrees_with(plain)
}

test "any number is read, with the remainder of long division" (seed: u64, length: Length) {
  var rng = random.new(seed)
  expect has_plain_remainder(any_digits(edit rng, length))
}

test "so is a very long one" { expect has_plain_remainder("9".repeat(500_000)) }

test "anything but a positive number's plain digits is refused" {
  bytes = padded(each("", "0", "05", "-5", "1/2", "4:", "5".repeat(70) + " " + "5".repeat(70)))
  expect Numeral.checked(bytes, margin) is none
}

fn read_back(bytes: [u8]) -> Numeral { Numeral.checked(bytes, margin) else panic("it was refused") }

test "a number's size shows a factor that was left in" (n: u32, zeros: u16) {
  estimate = F64(Int(n) + 1).ln() + F64(zeros) * ln_10
  factor = each(1, 2, 3, 10)
  bytes = padded("{(Int(n) + 1) * factor}{"0".repeat(zeros)}")
  expect read_back(bytes).has_logarithm(estimate) == (factor == 1)
}

test "any number of up to 38 digits becomes an i128" (seed: u64) {
  var rng = random.new(seed)
  text = each("1", "9".repeat(38), any_digits(edit rng, 1 + rng.below(38)))
  bytes = padded(text)
  expect "{read_back(bytes).to_i128()}" == text
}
