fn reread(text: Str) -> Text {
  if Ladder.read(text) is some(ladder) { "{ladder}" } else { "refused" }
}

test reread {
  "1.8,2.269,3"       => "1.800,2.269,3.000"
  "0.001,1000000"     => "0.001,1000000.000"
  ".5,1e0,+1.8000,2." => "0.500,1.000,1.800,2.000"
  ""                  => "refused"
  "2"                 => "refused"
  "1,2,"              => "refused"
  "1, 2"              => "refused"
  "1,2,2"             => "refused"
  "1,3,2"             => "refused"
  "0,1"               => "refused"
  "-1,1"              => "refused"
  "1,2.0001"          => "refused"
  "1,1000000.001"     => "refused"
}

test "a ladder reads back from its text" (temperatures: Set<Temperature>) {
  ladder = Ladder.of(temperatures.keys().sorted())
  expect (ladder is none) == (temperatures.size < 2)
  if ladder is some(listed) { expect Ladder.read("{listed}") == listed }
}
