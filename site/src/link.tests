test link_to {
  "https://luck.example/", 7                        => "https://luck.example/?week=7"
  "https://luck.example/?from=chat&week=3#diary", 7 => "https://luck.example/?week=7"
  "https://luck.example/#diary?week=3", 7           => "https://luck.example/?week=7"
  "http://luck.example:8080/dice/index.html?", 1    => "http://luck.example:8080/dice/index.html?week=1"
  "/", Int.max_value()                              => "/?week=9223372036854775807"
}

test read_link {
  "/?week=7"                                => :week(7)
  "/?week=007"                              => :week(7)
  "/?week=00000000000000000000000000000007" => :week(7)
  "/?week=%37"                              => :week(7)
  "/?week=7&week=9"                         => :week(7)
  "/?week=7&week=seven"                     => :week(7)
  "/?from=chat&week=7#diary"                => :week(7)
  "/?from=100%&next=/?week=9&week=7"        => :week(7)
  "/?week=9223372036854775807"              => :week(9223372036854775807)
  "/?week=9223372036854775808"              => :broken
  "/?week=18446744073709551623"             => :broken
  "/?week=0"                                => :broken
  "/?week=-3"                               => :broken
  "/?week=+7"                               => :broken
  "/?week=%2B7"                             => :broken
  "/?week=7%20"                             => :broken
  "/?week=7.5"                              => :broken
  "/?week=7.0"                              => :broken
  "/?week=1e3"                              => :broken
  "/?week=0x7"                              => :broken
  "/?week=７"                               => :broken
  "/?week=%FF"                              => :broken
  "/?week=seven"                            => :broken
  "/?week=seven&week=7"                     => :broken
  "/?week="                                 => :broken
  "/?week"                                  => :broken
  "/"                                       => :absent
  "/?"                                      => :absent
  "/?from=chat"                             => :absent
  "/?Week=7&weeks=7&midweek=7"              => :absent
  "/#diary?week=7"                          => :absent
  "/?from=chat#&week=7"                     => :absent
}
