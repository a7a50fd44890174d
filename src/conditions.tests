const amount = Subject.field("amount", ["amount", "paid"])

fn bounds_amount(condition: Str) -> Bool { amount.bearing_of(condition) == :bounds }

test "a comparison is a bound just if its other side is the same for every record" {
  (side, is_fixed) = each(
    ("limit", true),
    ("-limit * 2", true),
    ("1 << bits", true),
    ("caps().paid", true),
    ("limit_of(:paid, paid: 'é')", true),
    (`size_of("é \" paid {")"} or", ')')`, true),
    ("size_of(`\\`)", true),
    ("paid", false),
    ("limit - @paid", false),
    ("self.paid.abs()", false),
    ("limits[min(1, paid)]", false),
    ("size_of('(', paid)", false),
  )

  field = each("amount", "@amount", "self.amount", "(amount)", "i128(amount)", "amount.units")
  operator = each("<", "<=", " >= ", " == ")
  comparison = each("{field}{operator}{side}", "{side}{operator}{field}")
  expect bounds_amount(each(comparison, "paid > 0 and\n  ({comparison})")) == is_fixed
  expect not bounds_amount("paid > 0 or {comparison}")
}

test bounds_amount {
  "amount is 1..=5"                    => true
  "amount is some(1..=5)"              => true
  "amount is some(_)"                  => false
  "paid is 1..=5 and amount <= 5"      => true
  "paid is some(sum) and amount < sum" => false
  "amount != limit"                    => false
  "amounts <= limit"                   => false
  "check_digit(amount) == 0"           => false
  "amount - paid <= limit"             => false
}

test "a condition that sets no bound may still mention the field" {
  expect amount.bearing_of("is_even(@amount)") == :mentions
  expect amount.bearing_of("amounts <= limit") == :unrelated
  expect Subject.field_of_it("amount").bearing_of("it.amount != 7") == :mentions
  expect Subject.field_of_it("amount").bearing_of("is_balanced(it)") == :unrelated
  expect Subject.whole_value.bearing_of("is_rating(it)") == :mentions
}

test "text that isn't laid out as expected causes no panic" (pieces: List<u8>) {
  marks = ["(", ")", "\{", "\"", "'", "`", "\\", " ", "é", "<=", " is ", " and ", "amount", "u"]
  _ = bounds_amount(pieces.map(piece => marks[Int(piece) % marks.size]).join(""))
}
