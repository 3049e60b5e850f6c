fn texts(citation: Str) -> Text { split(citation).map(token => token.text).join("|") }

expect texts("No. 1:04cv1234 (S.D.N.Y.)") == "No|1|:|04|cv|1234|(|S|D|N|Y|)"
expect split("4cv 12.3").map(token => token.is_joined) == [false, true, false, false]

test "a word processor's characters read as plain ones" {
  expect texts("No.\u{a0}04\u{2013}cv\u{2011}12\u{ad}34") == "No|04|-|cv|-|1234"
}

test "a spelling matches whole tokens" {
  tokens = split("M.D.L. Nos.")
  var cursor = Cursor.new(tokens)
  expect cursor.eat("mdl") and not cursor.eat("no") and cursor.eat("nos")
  expect cursor.peek() is none
}
