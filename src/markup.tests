fn points_in(text: Str) -> Int? { (try Markup.read(text)).points }

test points_in {
  "0"      => 0
  "2.5"    => 250
  "0.01"   => 1
  "100.00" => 10_000
  "100.01" => none
  "-0.01"  => none
  "2.505"  => none
  "2.500"  => none
  "1e1"    => none
  "3%"     => none
  "2,5"    => none
  ""       => none
}
