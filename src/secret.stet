// What only a rabbit and its player know.
import ./ground { Ground }

pub data Secret { home: Ground, dread: Ground } where home != dread

pub spec fn Secret.is_all_new(self, before: Secret) -> Bool {
  @home != before.home and @dread != before.dread
}

// Picks a home that as few rabbits as possible have already, and another ground to dread.
pub fn deal(taken: [Ground], leaving: Secret? = none) -> Secret {
  claim if leaving is some(left) { result.is_all_new(left) }
  claim every ground: Ground {
    ground == leaving?.home
      or taken.count(home => home == result.home) <= taken.count(home => home == ground)
  }

  choices = Ground.all.filter(ground => ground != leaving?.home)
  fewest = choices.map(ground => crowd(taken, ground)).min() else panic("there are grounds")
  home = pick(choices.filter(ground => crowd(taken, ground) == fewest))
  dread = pick(Ground.all.filter(ground => ground != home and ground != leaving?.dread))
  Secret { home, dread }
}

fn crowd(taken: [Ground], ground: Ground) -> Int { taken.count(home => home == ground) }

fn pick(grounds: [Ground]) -> Ground { grounds[Random.below(grounds.size)] }

test "homes are shared only once every ground has been taken as often" {
  var taken = List<Ground>()
  for round in 1..=4 {
    for _ in Ground.all { taken.push(deal(taken).home) }
    for ground in Ground.all { expect taken.count(home => home == ground) == round }
  }
}

test "a rabbit that moves keeps neither its home nor its dread" (
  taken: List<Ground>,
  leaving: Secret,
) {
  dealt = deal(taken, leaving)
  expect dealt.home != leaving.home and dealt.dread != leaving.dread
}

test "a newcomer may be dealt any home, with any other ground to dread" {
  expect Set.of(List.filled_by(1000, _ => deal([])).map(dealt => (dealt.home, dealt.dread))).size
    == 30
}
