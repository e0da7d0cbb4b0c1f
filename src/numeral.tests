import random

type Length = Int where 1 <= it <= 400

// The margin has digits too, which mustn't count.
fn padded(text: Str) -> List<u8> { List.filled(margin, u8('7')) + text.bytes }

fn any_digits(edit rng: random.Rng, length: Length) -> Text {
  var text = "{1 + rng.below(9)}"
  for _ in 1..length { text.add_int(rng.below(10)) }
  text
}

fn has_plain_remainder(text: Str) -> Bool {
  var plain = Residue.from_int(0)
  for digit in text.bytes {
    plain = plain.times(Residue.from_int(10)).plus(Residue.from_int(digit - '0'))
  }

  Numeral.checked(padded(text), margin) is some(numeral) and numeral.residue.agrees_with(plain)
}

test "any number is read, with the remainder of long division" (seed: u64, length: Length) {
  var rng = random.new(seed)
  expect has_plain_remainder(any_digits(edit rng, length))
}

test "so is a very long one" { expect has_plain_remainder("9".repeat(500_000)) }

test "anything but a positive number's plain digits is refused" {
  bytes = padded(each("", "0", "05", "-5", "1/2", "4:", "5".repeat(70) + " " + "5".repeat(70)))
  expect Numeral.checked(bytes, margin) is none
}

fn is_less(a: Int, b: Int, c: Int, d: Int) -> Bool {
  texts = [a, b, c, d].map(n => padded("{n}"))
  is_product_less(
    read_back(texts[0]),
    read_back(texts[1]),
    read_back(texts[2]),
    read_back(texts[3]),
  )
}

fn read_back(bytes: [u8]) -> Numeral { Numeral.checked(bytes, margin) else panic("it was refused") }

test "products are compared exactly, however close they are" (a: u32, b: u32, c: u32) {
  (x, y, z) = (Int(a) / 2 + 1, Int(b) / 2 + 1, Int(c) / 2 + 1)
  w = max(each(x * y / z + each(-1, 0, 1), y, 1), 1)
  expect is_less(x, y, z, w) == (x * y < i128(z) * w)
}

test "a number's size shows a factor that was left in" (n: u32, zeros: u16) {
  estimate = F64(Int(n) + 1).ln() + F64(zeros) * ln_10
  factor = each(1, 2, 3, 10)
  bytes = padded("{(Int(n) + 1) * factor}{"0".repeat(zeros)}")
  expect read_back(bytes).has_logarithm(estimate) == (factor == 1)
}
