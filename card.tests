test "a row's word has its outputs on top and its wait less one below" {
  expect Row { outputs: 0, wait: 1 }.word() == 0
  expect Row { outputs: 0b10001, wait: 256 }.word() == 0x8800_00ff
  expect Row { outputs: 31, wait: max_wait }.word() == 0xffff_ffff
}

test "every word is a row" (word: u32) { expect Row.from_word(word).word() == word }

test "each line has its own bit" {
  expect Line.all.filter(line => line.is_high(0b10010)) == [Line.first_shutter, :camera]
}
