test "a number of customers may have its thousands set off" {
  expect read_customers(each("12400", " 12,400 ", "12 400", "12\u{a0}400")) == 12_400
  expect read_customers("1,000,000,000") == 1_000_000_000
  expect read_customers(each("", " ", "0")) == 0
}

test "a number that could be misread is refused" {
  expect read_customers(each("1.200", "1,20", "1200,000", ",200", "1,", "-5", "12k")) is none
  expect read_customers(each("1,000,000,001", "99999999999999999999")) is none
}

test "saved figures read back as they're shown" (customers: Customers) {
  expect read_customers(customers.with_commas()) == customers
}
