fn read_back(text: Str) -> Text {
  set = parse_set(text) catch e { return e.reason }
  "{set}"
}

test read_back {
  "132"                  => "Av(132)"
  "4321,132"             => "Av(4321, 132)"
  " Av( 132 , 4321 ) "   => "Av(132, 4321)"
  "Av()"                 => "Av()"
  "1"                    => "Av(1)"
  "2.1.3"                => "Av(213)"
  "10.1.2.3.4.5.6.7.8.9" => "Av(10.1.2.3.4.5.6.7.8.9)"
  "122"                  => `"122" isn't a permutation of 1 to 3`
  "021"                  => `"021" isn't a permutation of 1 to 3`
  "1,3,2"                => `"3" isn't a permutation of 1 to 1`
  "Av(132"               => `"Av(132" doesn't end with )`
}

// Dashes would mean a vincular pattern to a mathematician, so they mustn't pass for separators.
test "other notations are refused" {
  text = each("", "132,", "1-32", "1-3-2", "12 21", "1..2", "+1.2", "1.99999999999999999999", "é")
  expect read_back(text).contains("isn't a pattern")
}

fn basis_of(text: Str) -> Text { "{PatternSet { patterns: parse_set(text).basis() }}" }

test basis_of {
  "321,123,321"    => "Av(123, 321)"
  "1243,123,4321"  => "Av(123, 4321)"
  "12345,1234,123" => "Av(123)"
  "21,1"           => "Av(1)"
  "Av()"           => "Av()"
}
