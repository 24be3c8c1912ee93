import number { DecimalMark, Format, Number }
import ./samples {
  euro, float, french, int, long_power, money, nearest_float, over, percent, swiss,
}

fn reread(format: Format, text: Str) -> Text { "{format.read(text)}" }

test reread {
  money(), "1,234.50"          => "2469/2"
  money(), "1234.5"            => "2469/2"
  money(), "0.001"             => "1/1000"
  money(), "1,000/3"           => "1000/3"
  money(), " -3 / +12,000. "   => "-1/4000"
  money(), "123456E-3"         => "15432/125"
  money(), "15%"               => "3/20"
  money(), "12.5 %"            => "1/8"
  money(), " -1000e1\t% "      => "-100"
  euro(), "1.234,50"           => "2469/2"
  euro(), "1.500"              => "1500"
  euro(), ",5"                 => "1/2"
  french(), " 1000 / 3 000,0 " => "1/3"
  french(), "~ 1 000 %"        => "~10"
  Format(:places(0), group_mark: :apostrophe), "1'234'567" => "1234567"
  percent(0), "15"             => "15"
}

test "text with a ~ is a float, and a percentage is rounded to one only once" {
  expect money().read("~1.1%") == float(0.011) and money().read("~33.33") == float(33.33)
  expect reread(money(), "~5e347063955532709838%") == "~5e+347063955532709836"
}

test "read refuses a mark in the wrong place" {
  expect money().read(
    each(
      "1,5",
      "0,125",
      "012,345",
      "12,34,567",
      "1234,567",
      "1,2345",
      "1.234,5",
      "0.123,456",
      ",123",
      "-,123",
      "123,",
      "1,,234",
      "1,2,3",
      "1,23x",
      "1,½3",
      "1e1,000",
      "1 000",
      "1/1,5",
    )
  ) fails :not_a_number
  expect euro().read(each("1.5", "1,234.567", "1,2,3")) fails :not_a_number
  expect french()
    .read(each("1.5", "1 5", "- 100", "1  000", "1\t000", "1 000 ,5")) fails :not_a_number
  expect Format(:places(2)).read("1,000") fails :not_a_number
}

test "read refuses a percent sign that doesn't end a single decimal" {
  expect money()
    .read(each("1/2%", "1%/2", "1/0%", "%", "~%", "%5", "5%%", "5%e1")) fails :not_a_number
}

test "a figure with an exponent can't have group marks" {
  expect euro().read(each("1.234e+25", "~1.234e+25", "1.234,5e3", "1/1.000E3")) fails :not_a_number
  expect money().read(each("1,234e5", "123,456E-3", " -1,000e1\t% ")) fails :not_a_number
}

test "a figure can have group marks or an exponent, whichever the other side of a / has" {
  expect euro().read("1,234e+25") == int(1234).mul(long_power(10, 22))
  expect euro().read("1.125") == int(1125) and euro().read("1.000/1e3") == int(1)
}

test "the figure before a / can't have spaces as group marks" {
  expect french()
    .read(each("5 127/128", "5\u{a0}127/128", "1 100/200", " 1 000 / 3 000,0 ")) fails :not_a_number
}

test "a fraction can have spaces around its / and in its divisor, and commas before it" {
  expect french().read("5127 / 128") == over(5127, 128)
  expect french().read("1/1 000") == over(1, 1000) and money().read("1,000/3") == over(1000, 3)
}

test "apostrophes as group marks can go before a /, but neither they nor spaces with an exponent" {
  expect swiss().read("1’000/3") == over(1000, 3)
  expect swiss().read("1’000e3") fails :not_a_number
  expect french().read(each("1 000 / 3", "1 000e3")) fails :not_a_number
}

test "misplaced group marks are refused as not_a_number, even if the text has no value either" {
  expect french().read("5 127/0") fails :not_a_number
  expect money().read("1,000e99999999999999999999") fails :not_a_number
}

test "pasted text can have no-break spaces and curly apostrophes" {
  expect french().read(each("1\u{a0}234,50", "1\u{202f}234,50")) == over(2469, 2)
  expect french().read("1\u{a0}234 567") == int(1_234_567)
  expect french().read("1\u{a0}000") == int(1000) and french().read("12,5\u{202f}%") == over(1, 8)
  expect swiss().read("1’234.50") == over(2469, 2) and swiss().read("1’234'567") == int(1_234_567)
  expect money().read("\u{a0}15\u{a0}%") == over(3, 20)
}

test "no-break spaces and curly apostrophes are refused where plain ones are, and by parse" {
  expect french().read(each("12\u{a0}34,50", "1\u{a0}\u{a0}234")) fails :not_a_number
  expect money().read(each("1’234.50", "1\u{a0}234.50")) fails :not_a_number
  expect Number.parse("\u{a0}15") fails :not_a_number
}

test "read refuses look-alikes other than no-break spaces and the curly apostrophe" {
  expect french().read(each("1\u{2009}234", "\u{feff}1", "1\u{3000}")) fails :not_a_number
  expect swiss().read(each("1‘234", "1`234")) fails :not_a_number
}

test "show writes ASCII's space and apostrophe" {
  expect french().show(over(2469, 2)) == "1 234,50" and swiss().show(over(2469, 2)) == "1'234.50"
}

test "read fails as parse does for text with no value" {
  expect money().read("1,000/0") fails :division_by_zero
  expect money().read("1e99999999999999999999999%") fails :too_large
}

test "parse takes neither groups nor percent" {
  expect Number.parse(each("1,234.50", "15%")) fails :not_a_number
}

test "the size limit applies to the value of a percentage" {
  expect percent(0).read("1844674407370955161500%", max_bits: 64) == long_power(2, 64).sub(int(1))

  past = percent(0).read("1844674407370955161600%", max_bits: 64)
  expect "{past}" == "~18446744073709552000" and past.reasons() == [:size_limit]
  expect percent(0).read("1e-19%", max_bits: 64).reasons() == [:size_limit]
}

type Tens = Int where -40 <= it <= 40

test "shown text with no ~ reads back as the very number, and text with one as a float" (
  format: Format,
  n: Int,
  d: Int,
  tens: Tens,
) {
  if d == 0 { return }
  x = over(n, d).mul(int(10).pow(int(tens)))
  for number in [x, format.round(x), nearest_float(x)] {
    text = format.show(number)
    if text.starts_with("~") {
      expect format.read(text) == nearest_float(format.round(number))
    } else {
      expect format.read(text) == number
    }
  }
}

test "scientific text from one format is never read as another number in a second" (
  reader: Format,
  decimal_mark: DecimalMark,
  n: Int,
  tens: Tens,
) {
  writer = Format(:places(each(0..=7)), decimal_mark: decimal_mark, is_scientific: true)
  text = writer.show(int(n).mul(int(10).pow(int(tens))))
  if reader.decimal_mark == decimal_mark or writer.precision == :places(0) {
    expect reader.read(text) == writer.read(text)
  } else {
    expect reader.read(text) fails :not_a_number
  }
}

test "a whole number and then a fraction is never read as one fraction" (
  format: Format,
  bottom: u16,
) {
  whole = each("5", "-12", "~345", "6 789")
  expect format.read("{whole} {each(1, 27, 127, 1000)}/{bottom}") fails :not_a_number
}

fn outcome(format: Format, text: Str) -> Text {
  reread(format, text) catch problem { problem.name }
}

test "text that looks the same is read the same, wherever the look-alikes stand" (
  format: Format,
  n: Int,
  choices: [u8; 16],
) {
  figure = Format(:places(1), decimal_mark: format.decimal_mark, group_mark: format.group_mark)
    .show(over(n, 10))
  plain = each(figure, " ~ {figure} % ", " 1 / {figure} ", "{figure} /3", "'{figure}", "- {figure}")
  var pasted = ""
  for at, byte in plain.bytes {
    choice = choices[at % 16]
    match byte {
      ' ' => pasted.add([" ", "\u{a0}", "\u{202f}"][choice % 3])
      '\'' => pasted.add(["'", "’"][choice % 2])
      else => pasted.push_char(Char(byte))
    }
  }

  expect outcome(format, pasted) == outcome(format, plain)
}

test "README.md's price is read, taxed, rounded and shown" {
  price = money().read("1,234.50")
  with_tax = price.add(price.mul(money().read("8.25%")))
  expect money().show(with_tax) == "~1,336.35"
  expect money().show(money().round(with_tax)) == "1,336.35"
}
