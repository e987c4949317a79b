test "each refusal of a request says what's wrong" {
  expect "{BadRequest.duplicate_venue("IEX")}" == "the venue IEX is listed more than once"
  expect "{BadRequest.timeout_not_positive}" == "the timeout has to be more than zero"
  expect "{BadRequest.timeout_not_below_max_age}"
    == "the timeout has to be shorter than the staleness limit"
}

test "each refusal of a portfolio says what's wrong" {
  expect "{BadPortfolio.bad_request(:duplicate_venue("A"))}"
    == "the venue A is listed more than once"
  expect "{BadPortfolio.position_too_large("ACME")}"
    == "a position in ACME has more than 1000000000000 shares"
  expect "{BadPortfolio.too_many_requests(1_251, 16)}"
    == "1251 holdings times 16 venues is more than 20000 requests"
}
