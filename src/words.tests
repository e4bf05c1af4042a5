fn reading(line: Str) -> Text {
  words = split(line) catch e { return e.reason }
  words.map(word => "{word}").join(" ")
}

test reading {
  "G01 X10. Y-.5 Z+2"        => "G1 X10 Y-0.5 Z2"
  "n5g0x1y 2"                => "N5 G0 X1 Y2"
  "G1 (Ø6; slot) X1 ; (end"  => "G1 X1"
  "(down) Z-5 (and over) X1" => "Z-5 X1"
  "(a (b) X1)"               => "unexpected character )"
  " % "                      => ""
  ""                         => ""
  "X1e3"                     => "X1 E3"
  "G1 (oops"                 => "a comment isn't closed"
  "X1 ; down\rZ-50"          => "lines must end with LF or CR LF"
  "G1 X"                     => "X needs a number after it"
  "X1.2.3"                   => "X needs a number after it"
  "X1 0"                     => "unexpected character 0"
  "X1,5"                     => "unexpected character ,"
  "#1=5"                     => "unexpected character #"
  "X1 é"                     => "unexpected byte 0xc3"
  "X-1000000001"             => "the number after X is too large"
  "X1000000001"              => "the number after X is too large"
}
