// How mail writes prices and amounts, in their issue's currency.
import ./issues { Issue }
import ./money { Amount, Money, Price }

pub fn price(issue: Issue, per_unit: Money) -> Text {
  "{per_unit.text().without_trailing_zeros()} {issue.currency}"
}

pub fn right_price(issue: Issue, paid: Price?) -> Text {
  price(issue, paid else return "none, since no rights were sold")
}

pub fn amount(issue: Issue, sum: Amount) -> Text { "{sum} {issue.currency}" }
