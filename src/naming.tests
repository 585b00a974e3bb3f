test name_key {
  " a NN "         => "ann"
  "Ann\u{a0}\tB\n" => "annb"
  "ZOË"            => "zoë"
  "Zoe\u{308}"     => "zoë"
  "Ann B."         => "annb."
}

test machine_key {
  " WASHER 1 " => "washer 1"
  "Washer  1"  => "washer  1"
  "Zoe\u{308}" => "zoë"
}
