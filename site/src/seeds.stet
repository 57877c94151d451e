// Where each parade's luck comes from. It's behind a port so that a test can choose its parade.

pub port Seeds {
  fresh() -> Int
}

pub data RandomSeeds {}

pub RandomSeeds is Seeds {
  fn fresh(self) -> Int { Random.below(1 << 48) }
}
