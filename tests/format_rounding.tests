import number { Format, Number }
import ./samples {
  as_printed, digits, euro, int, long_power, money, nearest_float, over, percent, scientific,
}

fn rounded(format: Format, text: Str) -> Text { format.round(Number.parse(text)).decimal_text() }

test rounded {
  money(), "100/3"                      => "33.33"
  euro(), "-999.995"                    => "-1000"
  money(), "-0.001"                     => "0"
  percent(1), "2/3"                     => "0.667"
  digits(3), "1234567"                  => "1230000"
  digits(3), "-9.995"                   => "-10"
  digits(3), "1/3000"                   => "0.000333"
  digits(1), "0.1"                      => "0.1"
  digits(3), "0"                        => "0"
  scientific(2), "1234567"              => "1230000"
  scientific(0), "-1/3000"              => "-0.0003"
  money(), "~2.675"                     => "~2.68"
  money(), "~1e-30"                     => "~0"
  digits(3), "~0"                       => "~0"
  digits(3), "~1.2345e-1000000"         => "~1.23e-1000000"
  digits(1000), "~5e347063955532709836" => "~5e+347063955532709836"
}

test "a format's round keeps an approximate number's reasons" {
  root = digits(3).round(int(2).sqrt())
  expect "{root}" == "~1.41" and root.reasons() == [:irrational]
}

test "a format's round keeps a number exact only within the size limit" {
  third = Format(:places(30)).round(over(1, 3), max_bits: 64)
  expect "{third}" == "~0.3333333333333333" and third.reasons() == [:size_limit]

  largest = long_power(2, 64).sub(int(1))
  expect percent(1000).round(largest, max_bits: 64) == largest
  expect digits(19).round(largest, max_bits: 64).reasons() == [:size_limit]
}

test "a format's round fails if rounding up leaves a float's range" {
  largest = Number.parse("~5.1e347063955532709836")
  expect Format(:significant_digits(1), :up).round(largest) fails :too_large
}

type Places = Int where 0 <= it <= 1000

test "a format's places round as round_to does, and percent keeps two more" (
  n: Int,
  d: Int,
  places: Places,
  rounding: Round,
) {
  if d == 0 { return }
  for x in [over(n, d), nearest_float(over(n, d))] {
    expect Format(:places(places), rounding).round(x) == x.round_to(places, rounding)
    expect Format(:places(places), rounding, is_percent: true).round(x)
      == x.round_to(places + 2, rounding)
  }
}

type Exponent = Int where -400 <= it <= 400

test "a format rounds a float as the exact number that it prints as" (
  format: Format,
  n: Int,
  exponent: Exponent,
) {
  x = Number.parse("~{n}e{exponent}")
  expect format.round(x) == nearest_float(format.round(as_printed(x)))
}
