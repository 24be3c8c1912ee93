import number { Number }
import ./samples { as_printed, float, int, long_power, nearest_float, over }

fn rounded(text: Str, places: Int, rounding: Round) -> Text {
  Number.parse(text).round_to(places, rounding).decimal_text()
}

test rounded {
  "2/3", 2, :half_up                  => "0.67"
  "2.675", 2, :half_up                => "2.68"
  "-2.5", 0, :half_up                 => "-3"
  "2.5", 0, :half_even                => "2"
  "0.999", 2, :half_up                => "1"
  "1250", -2, :half_even              => "1200"
  "1/3", -2, :up                      => "100"
  "~2.675", 2, :half_up               => "~2.68"
  "~0.3", 1, :floor                   => "~0.3"
  "~0.1", 1, :ceiling                 => "~0.1"
  "~-0.4", 0, :half_up                => "~0"
  "~1e-1000000", 2, :ceiling          => "~0.01"
  "~1e1000000", 2, :ceiling           => "~1e+1000000"
  "~1.55e1000000", -999_999, :half_up => "~1.6e+1000000"
}

test "by default, a half goes away from zero" {
  expect over(5, 2).round() == int(3) and over(-5, 2).round() == int(-3)
  expect over(1, 8).round_to(2) == over(13, 100)
}

type Places = Int where -6 <= it <= 6

test "rounding agrees with an Int's" (n: i32, d: i32, places: Places, rounding: Round) {
  if d == 0 { return }
  (up, down) = (10.pow(max(places, 0)), 10.pow(max(-places, 0)))
  units = Int(n).mul_div(up, Int(d) * down, rounding) else panic("it fits")
  expect over(n, d).round_to(places, rounding) == over(units * down, up)
  expect over(n, d).round(rounding).to_int() == Int(n).mul_div(1, d, rounding)
}

test "a float rounds to a whole number as an F64 does, and stays approximate" (x: F64) {
  if not x.is_finite() { return }
  expect float(x).floor() == float(x.floor()) and float(x).ceil() == float(x.ceil())
  expect float(x).round() == float(x.round())
  expect float(x).round(:half_even) == float(x.round_half_even())
}

test "in every mode, a float rounds to a whole number as the number that it prints as" (
  quarters: i32,
  rounding: Round,
) {
  x = float(F64(quarters) / 4.0)
  expect x.round(rounding) == nearest_float(as_printed(x).round(rounding))
}

type FloatExponent = Int where -400 <= it <= 400
type NearbyPlaces = Int where -20 <= it <= 3

test "round_to rounds a float as the exact number that it prints as" (
  digits: Int,
  exponent: FloatExponent,
  nearby: NearbyPlaces,
  rounding: Round,
) {
  x = Number.parse("~{digits}e{exponent}")
  places = nearby - exponent
  expect x.round_to(places, rounding) == nearest_float(as_printed(x).round_to(places, rounding))
}

test "rounding keeps the reasons" {
  expect each(int(2).sqrt().round(), int(2).sqrt().round_to(3)).reasons() == [:irrational]
}

test "round_to answers for any number of places without the work" {
  many = each(1_000_000_000, Int.max_value())
  expect over(1, 4).round_to(many) == over(1, 4) and float(0.1).round_to(many) == float(0.1)
  expect over(1, 3).round_to(many).reasons() == [:size_limit]
  expect over(1, 3).round_to(many).to_float() == 1.0 / 3.0
  expect long_power(10, 500).round_to(-many - 1) == int(0)
  expect float(5.0).round_to(-many - 1) == float(0.0)
}

test "rounding away from zero can pass the size limit" {
  expect rounded("5", -1_000_000_000, :up) == "~1e+1000000000"
  expect each(int(5), float(5.0)).round_to(Int.min_value(), :up) fails :too_large
}

test "a rounded number is exact whenever it's within the size limit" (n: Int, d: Int, places: u8) {
  if d == 0 { return }
  unlimited = over(n, d).round_to(places)
  expect unlimited.is_exact()
  expect over(n, d).round_to(places, max_bits: 64).is_exact()
    == (unlimited.assume_exact(64) is not none)
}

fn rounded_past_64_bits(text: Str, places: Int, rounding: Round) -> Text {
  result = Number.parse(text).round_to(places, rounding, max_bits: 64)
  expect result.reasons() == [:size_limit]
  "{result}"
}

// Each number is on or beside a tie between two floats, so the rounding decides which is nearest.
test rounded_past_64_bits {
  "9007199254740993/9007199254740992", 40, :up      => "~1.0000000000000002"
  "9007199254740993/9007199254740992", 40, :half_up => "~1.0000000000000002"
  "9007199254740993/9007199254740992", 40, :down    => "~1"
  "1/18455645", 30, :half_up                        => "~5.418396376826711e-8"
  "1/22369621", 30, :half_up                        => "~4.470348424767679e-8"
}

type LowLimit = Int where 64 <= it <= 400

test "round_to gives a long result's nearest float, even by a tie, down to the least F64" (
  odd: u32,
  max_bits: LowLimit,
  rounding: Round,
) {
  twos = each(-1127, -600, -53, 0)
  tie = int((1 << 53) + 2 * Int(odd) + 1).mul(int(2).pow(int(twos)))
  x = tie.add(tie.mul(int(each(-1, 0, 1))).div(long_power(3, 60)))
  for places in [40, 52, 60, 400, 599, 1126, 1200, 1700] {
    found = x.round_to(places, rounding, max_bits)
    exact = x.round_to(places, rounding)
    expect exact.is_exact() and nearest_float(found).compare(nearest_float(exact)) == 0
  }
}
