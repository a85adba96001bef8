// How figures are put into words, by the page and in the server's messages.

pub fn customers(count: Int) -> Text {
  if count == 1 { "1 customer" } else { "{count.with_commas()} customers" }
}

expect [0, 1, 12_400].map(customers) == ["0 customers", "1 customer", "12,400 customers"]
