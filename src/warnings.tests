import ./outline { parse }

fn are_close(a: Str, b: Str) -> Bool {
  warnings = parse("T: any of\n {a}\n {b}").warnings.size
  expect warnings == parse("T: any of\n {b}\n {a}").warnings.size
  warnings == 1
}

test are_close {
  "O-ring splits", "O ring splits."       => true
  "Relay K101 welds", "Relay K-101 welds" => true
  "Pump won't start", "Pump wonʼt starts" => true
  "Pump jams", "Pump, jamms"              => true
  "Pump jams", "Pumb jams"                => true
  "Pump jams", "Upmp jams"                => true
  "Fuse blows", "Fuse\u{301} blows"       => true
  "IŞIK.", "Işık"                         => true
  "⟶", "?"                                => true
  "Pump A jams", "Pump B jams"            => false
  "Relay K101 welds", "Relay K102 welds"  => false
  "Valve1 sticks", "Vlave1 sticks"        => false
  "Valve sticks", "Valve2 sticks"         => false
  "Fan jams", "Fans jams"                 => false
  "Été sec", "Ête sec"                    => false
  "q\u{308}at", "q\u{308}it"              => false
  "Pump jams", "Pumb jamb"                => false
  "Pump jams", "Ppmu jams"                => false
  "Pump jams", "Pumped jams"              => false
  "Pump jams", "Jams pump"                => false
  "Pump jams", "Pump jams shut"           => false
  "Over flow", "Overflows"                => false
}
