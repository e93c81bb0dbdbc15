import runpack { CodeTooWide, NegativeCount, Refusal, TooLong, UnknownCode, WrongWidth }

test "each failure explains itself" {
  expect "{CodeTooWide { position: 4, code: 256, width: 1 }}"
    == "value 4 has the code 256, which doesn't fit in 1 byte"
  expect "{UnknownCode { position: 4, code: 9 }}"
    == "value 4 has the code 9, which stands for nothing"
  expect "{TooLong {}}" == "a packed sequence can't have more than 2^56 values"
  expect "{NegativeCount { count: -1 }}" == "can't write -1 values, since a count can't be negative"
  expect "{Refusal.damaged(3)}" == "the packed values are damaged at byte 3"
  expect "{Refusal.wrong_width(WrongWidth { found: 1, expected: 2 })}"
    == "the packed values have a width of 1, and not 2"
}
