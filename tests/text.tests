import big { Integer }
import number { Number }
import ./samples { float, int, long_power, nearest_float, over }

fn reread(text: Str) -> Text { "{Number.parse(text)}" }

test reread {
  "12"                         => "12"
  " -6 / 4 "                   => "-3/2"
  "+1.5/-0.5"                  => "-3"
  "0.1"                        => "1/10"
  "-.50"                       => "-1/2"
  "007."                       => "7"
  "-0.0"                       => "0"
  "1200E-3"                    => "6/5"
  "6.02e23"                    => "602000000000000000000000"
  "5e+002"                     => "500"
  "5e-0"                       => "5"
  "~2"                         => "~2"
  "~1/3"                       => "~0.3333333333333333"
  "~1e21"                      => "~1e+21"
  "~-2.5e-400"                 => "~-2.5e-400"
  "1e100000"                   => "~1e+100000"
  "1.25e-999999999999"         => "~1.25e-999999999999"
  "0e99999999999999999999999"  => "0"
  "1e-99999999999999999999999" => "~0"
}

test "parse refuses text that isn't a number" {
  text = each(
    "",
    "~",
    ".",
    "-",
    "e5",
    "1e",
    "1e1.5",
    "1e+",
    "1e+-2",
    "1e2e3",
    "--1",
    "-+1",
    "1 2",
    "1.2.3",
    "1/",
    "1/2/3",
    "1/~2",
    "1,000",
    "inf",
    "NaN",
    "½",
  )
  expect Number.parse(text) fails :not_a_number
}

test "text with no value fails as the arithmetic would" {
  expect Number.parse("1/0") fails :division_by_zero
  expect Number.parse("1e99999999999999999999999") fails :too_large
}

test "an exact number reads back from either text" (n: Int, d: Int, twos: u8, fives: u8) {
  if d == 0 { return }
  for x in [over(n, d), int(n).div(long_power(2, twos)).div(long_power(5, fives))] {
    expect Number.parse("{x}") == x and Number.parse(x.decimal_text()) == x
  }
}

test "an approximate number reads back as a float" (x: F64) {
  if x.is_finite() { expect Number.parse("{float(x)}") == float(x) }
  expect Number.parse("{int(2).sqrt()}") == float(2.0.sqrt())
}

type FloatExponent = Int where -280 <= it <= 280

test "a float's text is read as an F64's is" (whole: Int, fraction: u64, exponent: FloatExponent) {
  text = "{whole}.{fraction}e{exponent}"
  expect Number.parse("~{text}") == float(text.to_float() else panic("it's a decimal"))
}

type FifteenDigits = Int where 100_000_000_000_000 <= it < 1_000_000_000_000_000
type DigitCount = Int where 1 <= it <= 15
type FarExponent = Int where 309 <= it <= 300_000_000_000_000_000

test "a short decimal past an F64's range prints as it was typed" (
  digits: FifteenDigits,
  count: DigitCount,
  exponent: FarExponent,
  is_small: Bool,
) {
  typed = "{"{digits}"[..count - 1]}7"
  mantissa = if count == 1 { typed } else { "{typed[..1]}.{typed[1..]}" }
  text = "~{mantissa}e{if is_small { "-" } else { "+" }}{exponent}"
  expect reread(text) == text
}

type PastPrecision = Int where 1 << 53 <= it < 1 << 54
type NormalTwos = Int where -1075 <= it <= 969

test "a tie between two F64s is read by all of its digits" (
  target: PastPrecision,
  twos: NormalTwos,
) {
  tie = int(target | 1).mul(int(2).pow(int(twos)))
  for side in -1..=1 {
    x = tie.add(int(side).div(long_power(10, 2000)))
    expect Number.parse("~{x.decimal_text()}", max_bits: 64) == nearest_float(x)
  }
}

test "decimal text has every digit, up to the size limit" {
  text = int(1).div(long_power(2, 65_535)).decimal_text()
  expect text == "0." + "{Integer.from_int(5).pow(65_535)}".pad_start(65_535, '0')
}

test "decimal text is only for digits that end" {
  expect over(-5, 4).decimal_text() == "-1.25" and over(1, 200).decimal_text() == "0.005"
  expect over(1, 3).decimal_text() == "1/3" and int(100).decimal_text() == "100"
  expect float(0.5).decimal_text() == "~0.5"
}

test "long text is exact if its value is within the size limit" {
  zeros = "0".repeat(100_000)
  expect Number.parse("{zeros}1{zeros}e-100000") == int(1)
  expect Number.parse("0.{zeros}25e100000") == over(1, 4)

  // This has more digits for its size than any other number.
  longest = long_power(2, 1200).sub(int(1)).div(long_power(2, 1199))
  expect Number.parse(longest.decimal_text(), max_bits: 1200) == longest
  expect Number.parse(longest.decimal_text(), max_bits: 1199).reasons() == [:size_limit]
}

test "digits past the size limit still break a tie" {
  // This is halfway between two floats.
  tie = "9007199254740993"
  above = Number.parse("{tie}.{"0".repeat(5000)}1", max_bits: 64)
  expect "{above}" == "~9007199254740994" and above.reasons() == [:size_limit]
  expect reread("~{tie}") == "~9007199254740992"
}

test "powers far past the limit print their leading digits" {
  expect "{int(9).pow(int(9).pow(int(9)))}".starts_with("~4.28124773175747")
  expect "{int(10).pow(int(1_000_000))}" == "~1e+1000000"
  expect "{long_power(10, 1001).sqrt()}".starts_with("~3.16227766016837")
}

test "the least F64 prints with all 53 bits, and is that F64 again" {
  expect "{float(5e-324)}" == "~4.9406564584124654e-324" and float(5e-324).to_float() == 5e-324
}

test "text that isn't a number is refused as that, however large its start" {
  expect Number.parse("1e99999999999999999999/{each("x", "", "2/3")}") fails :not_a_number
}

test "the size limit applies to each side of a slash" {
  ten = Number.parse("1e20000/1e19999")
  expect "{ten}" == "~9.999999999999998" and ten.reasons() == [:size_limit]
}
