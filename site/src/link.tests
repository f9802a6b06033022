test link_to {
  "https://luck.example/", 7                        => "https://luck.example/?week=7"
  "https://luck.example/?from=chat&week=3#diary", 7 => "https://luck.example/?week=7"
  "https://luck.example/#diary?week=3", 7           => "https://luck.example/?week=7"
  "http://luck.example:8080/dice/index.html?", 1    => "http://luck.example:8080/dice/index.html?week=1"
  "/", Int.max_value()                              => "/?week=9223372036854775807"
}
