// Prices, and the amounts that they come to.

pub type Money = Decimal(6)
pub type Price = Money where it > 0, "must be more than 0"

// A Decimal is too small for a trillion shares at a high price. Formats write this as its text,
// which has two decimals in every currency.
pub data Amount { hundredths: i128 }

pub const nothing: Amount = Amount { hundredths: 0 }

pub Amount is Shown, FromText {
  fn text(self) -> Text {
    sign = if @hundredths < 0 { "-" } else { "" }
    "{sign}{(@hundredths / 100).abs()}.{Int((@hundredths % 100).abs()).zero_pad(2)}"
  }

  fn read(text: Str) -> Amount? {
    (whole, fraction) = text.cut('.')
    if (try fraction).size != 2 { return none }
    Amount { hundredths: i128.parse("{whole}{try fraction}") catch _ { return none } }
  }
}

// Whether this many hundredths is `count * price`, rounded up. A price counts in millionths.
pub spec fn is_rounded_up(hundredths: Int, count: Int, price: Money) -> Bool {
  (hundredths - 1) * 10_000 < count * price.units <= hundredths * 10_000
}

// What this many shares or rights come to, rounded up to a hundredth.
pub fn cost_of(count: Int, price: Money) -> Amount {
  claim never panics
  claim is_rounded_up(result.hundredths, count, price)

  Amount { hundredths: (i128(count) * price.units).div_round(10_000, :ceiling) else never }
}

pub spec fn hundredths_in(amounts: [Amount]) -> Int { amounts.sum(amount => amount.hundredths) }

// In hundredths. It's far more than the largest register's rights would cost, at the highest price.
pub const max_total: i128 = 10_000_000_000_000_000_000_000_000_000_000_000_000

pub fn total(amounts: [Amount]) -> Amount {
  proved require every amount in amounts { amount.hundredths >= 0 }
  proved require hundredths_in(amounts) <= max_total
  claim never panics
  claim result.hundredths == hundredths_in(amounts)

  Amount { hundredths: amounts.sum(amount => amount.hundredths) }
}
