// Where the dice get their random numbers. It's a port so that a test of the page can choose them.

pub port Luck {
  below(limit: Int) -> Int
    guarded claim 0 <= result < limit or limit <= 0
}

pub data RandomLuck {}

pub RandomLuck is Luck {
  fn below(self, limit: Int) -> Int {
    claim Random.below.calls.size == 1 and Random.below(limit) returned result

    Random.below(limit)
  }
}
