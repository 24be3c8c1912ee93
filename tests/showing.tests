import number { Format, Number }
import ./samples { digits, euro, int, long_power, money, over, percent, scientific }

fn shown(format: Format, text: Str) -> Text { format.show(Number.parse(text)) }

test shown {
  money(), "-1234567.5"                                 => "-1,234,567.50"
  money(), "100/3"                                      => "~33.33"
  money(), "999.995"                                    => "~1,000.00"
  money(), "-123456"                                    => "-123,456.00"
  money(), "-0.001"                                     => "~0.00"
  Format(:places(2), :floor, group_mark: :comma), "-0.001" => "~-0.01"
  euro(), "-1234567.5"                                  => "-1.234.567,50"
  Format(:places(0), :half_even), "2.5"                 => "~2"
  Format(:places(4), group_mark: :space), "1234.5678"   => "1 234.5678"
  Format(:places(0), group_mark: :apostrophe), "1234567" => "1'234'567"

  digits(3), "1234567"                                  => "~1,230,000"
  digits(3), "1/800"                                    => "0.00125"
  digits(3), "1/2"                                      => "0.500"
  digits(3), "9.995"                                    => "~10.0"
  digits(3), "0"                                        => "0.00"
  digits(1), "0"                                        => "0"

  scientific(2), "123000"                               => "1.23e+5"
  scientific(2), "-1/3000"                              => "~-3.33e-4"
  scientific(2), "9.995"                                => "~1.00e+1"
  scientific(2), "0"                                    => "0.00e+0"
  scientific(0), "7"                                    => "7e+0"
  scientific(2), "~1e25"                                => "~1.00e+25"
  Format(:significant_digits(3), :half_up, :comma, :point, is_scientific: true), "1200" => "1,20e+3"

  percent(1), "1/8"                                     => "12.5%"
  percent(1), "2/3"                                     => "~66.7%"
  Format(:places(1), :ceiling, is_percent: true), "~0.07" => "~7.0%"
  percent(0), "18446744073709551615"                    => "1844674407370955161500%"
  Format(:significant_digits(2), is_percent: true), "0" => "0.0%"
  Format(:places(1), is_percent: true, is_scientific: true), "1/8" => "~1.3e+1%"
  Format(:places(1), is_percent: true, is_scientific: true), "0" => "0.0e+0%"

  money(), "~2.675"                                     => "~2.68"
  money(), "~5"                                         => "~5.00"
  money(), "~1e-30"                                     => "~0.00"
  money(), "~1.2345e25"                                 => "~1.2345e+25"
  money(), "~5e347063955532709836"                      => "~5e+347063955532709836"
  money(), "1e21"                                       => "1,000,000,000,000,000,000,000.00"
  digits(3), "~1.2345e25"                               => "~1.23e+25"
  digits(3), "~1.2e-30"                                 => "~1.2e-30"
  digits(3), "~0"                                       => "~0.00"
  euro(), "~-1.5e25"                                    => "~-1,5e+25"
}

test "a sum of prices keeps its cents" {
  expect money().show(Number.parse("1.10").add(Number.parse("2.20"))) == "3.30"
}

test "a float is filled out with zeros, and not with its binary digits" {
  expect Format(:places(20)).show(int(2).sqrt()) == "~1.41421356237309510000"
}

test "it's the rounded figure that decides whether an approximate number gets an exponent" {
  expect shown(digits(3), "~9.994e20") == "~999,000,000,000,000,000,000"
  expect shown(digits(3), "~9.995e20") == "~1e+21"
  expect shown(digits(3), "~9.995e-22") == "~0.00000000000000000000100"
  expect shown(digits(3), "~9.994e-22") == "~9.99e-22"
  expect shown(percent(0), "~1e19") == "~1e+21%"
  expect shown(Format(:places(1000), :up), "~1e-347063955532709805") == "~1e-1000"
}

test "a figure past a float's range is still shown" {
  largest = "~5.1e347063955532709836"
  expect shown(Format(:significant_digits(1), :up), largest) == "~6e+347063955532709836"
  expect shown(percent(0), largest) == "~5.1e+347063955532709838%"
}

test "what's shown for a rounded number has no ~" {
  expect money().show(money().round(over(100, 3))) == "33.33"
}

type Tens = Int where -40 <= it <= 40

test "Show and Round agree" (format: Format, n: Int, d: Int, tens: Tens) {
  if d == 0 { return }
  x = over(n, d).mul(int(10).pow(int(tens)))
  (text, rounded) = (format.show(x), format.round(x))
  expect rounded.is_exact() and format.show(rounded) == text.trim_prefix("~")
  expect text.starts_with("~") == (rounded != x)
}
