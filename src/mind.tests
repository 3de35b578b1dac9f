import ./story { Outcome }

fn tale(id: Int, rabbit: Str, manner: Manner, ground: Ground, outcome: Outcome) -> Story {
  Story { id, at: 0, witness: :tod, rabbit, manner, ground, outcome }
}

fn rumour(id: Int, rabbit: Str, manner: Manner, ground: Ground) -> Story {
  Story { ..tale(id, rabbit, manner, ground, :howled), witness: none }
}

// Every ground that the fox might choose.
fn Mind.choices(self, rabbit: Str, plea: Plea) -> Set<Ground> {
  Set.of(List.filled_by(roll_sides, roll => @choose(rabbit, @heeded(plea), roll)))
}

fn only(ground: Ground) -> Set<Ground> { Set.of([ground]) }

test "a fox with no stories follows its hunch" {
  plea = Plea { beg: :briars, boast: :bog, shrug: :gorse }
  expect Mind.new(:beg).choices("Hazel", plea) == only(:briars)
  expect Mind.new(:boast).choices("Hazel", plea) == only(:bog)
  expect Mind.new(:shrug).choices("Hazel", plea) == only(:gorse)
  expect Mind.new(:beg).choices("Hazel", Plea {}) == Set.of(Ground.all)
}

test "two rabbits who begged and bolted wear begging out for a third, until one howls" {
  var mind = Mind.new(:beg)
  plea = Plea { beg: :briars }
  mind.hear(tale(1, "Fiver", :beg, :bog, :bolted))
  expect mind.choices("Hazel", plea) == only(:briars)
  mind.hear(tale(2, "Bigwig", :beg, :gorse, :bolted))
  expect mind.trust(:beg) == 45
  expect not mind.choices("Hazel", plea).has(:briars)
  mind.hear(tale(3, "Fiver", :beg, :scree, :howled))
  expect mind.choices("Hazel", plea) == only(:briars)
}

test "a fox remembers where a rabbit bolted, and where it howled" {
  var mind = Mind.new(:beg)
  mind.hear(tale(1, "Hazel", :beg, :briars, :bolted))
  expect not mind.choices("Hazel", Plea { beg: :briars }).has(:briars)
  mind.hear(tale(2, "Hazel", :silence, :bog, :howled))
  expect mind.choices("Hazel", Plea {}) == only(:bog)
  expect mind.choices("Fiver", Plea {}) == Set.of(Ground.all)
}

test "a limp shows that the rabbit has moved, even if the howl is heard of afterward" {
  var mind = Mind.new(:beg)
  mind.hear(tale(2, "Hazel", :shrug, :bog, :limped))
  mind.hear(tale(1, "Hazel", :shrug, :bog, :howled))
  expect mind.guess("Hazel", Plea {}, :bog) == 50
  expect not mind.recalls_howl("Hazel", :bog)
  mind.hear(tale(3, "Hazel", :shrug, :bog, :howled))
  expect mind.guess("Hazel", Plea {}, :bog) == 66
  expect mind.recalls_howl("Hazel", :bog)
}

test "a story is forgotten after five minutes" {
  var mind = Mind.new(:beg)
  mind.hear(tale(1, "Hazel", :beg, :briars, :bolted))
  mind.hear(rumour(2, "Hazel", :shrug, :bog))
  mind.forget_stale(299)
  expect mind.trust(:beg) == 56
  mind.forget_stale(300)
  expect mind.trust(:beg) == 75
  expect mind == Mind.new(:beg)
}

type Teller = hazel | fiver
type Incident = (Teller, Manner, Ground, Outcome)

test "beliefs don't depend on how often, or in what order, stories are told" (
  incidents: List<Incident>,
  retellings: List<u8>,
  plea: Plea,
) {
  if incidents.is_empty() { return }
  var stories = List<Story>()
  for id, (teller, manner, ground, outcome) in incidents {
    stories.push(tale(id, teller.name, manner, ground, outcome))
  }

  var told_once = Mind.new(:beg), told_often = Mind.new(:beg)
  for story in stories { told_once.hear(story) }
  for pick in retellings { told_often.hear(stories[Int(pick) % stories.size]) }
  for story in stories.reversed() { told_often.hear(story) }
  for ground in Ground.all {
    expect told_often.guess("hazel", plea, ground) == told_once.guess("hazel", plea, ground)
  }
}

test "a rumour is exposed by a later bolt, taunt or limp there, whichever is heard first" {
  lie = rumour(5, "Hazel", :shrug, :bog)
  truth = tale(6, "Hazel", each(Manner.all), :bog, each(Outcome.bolted, :taunted, :limped))
  earlier = tale(4, "Hazel", :beg, :bog, :bolted)
  var mind = Mind.new(:beg)
  for story in each([lie, truth, earlier], [earlier, truth, lie]) { mind.hear(story) }
  expect not mind.believes(lie) and not mind.recalls_howl("Hazel", :bog)
  expect mind.believes(truth) and mind.believes(earlier)
}

test "no other story exposes a rumour" {
  lie = rumour(5, "Hazel", :shrug, :bog)
  var mind = Mind.new(:beg)
  mind.hear(lie)
  mind.hear(each([
    tale(4, "Hazel", :shrug, :bog, :bolted),
    tale(4, "Hazel", :shrug, :bog, :taunted),
    tale(4, "Hazel", :shrug, :bog, :limped),
    tale(6, "Hazel", :shrug, :bog, :howled),
    tale(6, "Hazel", :shrug, :gorse, :bolted),
    tale(6, "Fiver", :shrug, :bog, :taunted),
    rumour(6, "Hazel", :beg, :bog),
  ]))
  expect mind.believes(lie) and mind.recalls_howl("Hazel", :bog)
}

test "a rumour counts as one real howl until it's exposed, and then as nothing" (
  plots: List<(Teller, Manner, Bool, Outcome?)>,
  retellings: List<u8>,
  plea: Plea,
) {
  if plots.is_empty() { return }
  var stories = List<Story>()
  for id, (teller, manner, is_in_bog, seen) in plots {
    ground: Ground = if is_in_bog { :bog } else { :gorse }
    stories.push(match seen {
      some(outcome) => tale(id, teller.name, manner, ground, outcome)
      none => rumour(id, teller.name, manner, ground)
    })
  }

  var lied_to = Mind.new(:beg), plain = Mind.new(:beg)
  for pick in retellings { lied_to.hear(stories[Int(pick) % stories.size]) }
  for at, story in stories {
    lied_to.hear(story)
    there = stories[at..].filter(later => later.is_about(story.rabbit, story.ground))
    if story.witness is not none or there.all(later => later.outcome == :howled) {
      plain.hear(Story { ..story, witness: :tod })
    }
  }

  for manner in Manner.all { expect lied_to.trust(manner) == plain.trust(manner) }
  for ground in Ground.all {
    expect lied_to.guess("hazel", plea, ground) == plain.guess("hazel", plea, ground)
    expect lied_to.recalls_howl("hazel", ground) == plain.recalls_howl("hazel", ground)
  }
}

test "with every trick spoiled, a fox chooses as if the rabbit had kept silent" {
  var mind = Mind.new(:beg)
  for manner in Manner.all {
    mind.hear(tale(Int(manner), "Fiver", manner, :bog, :taunted))
  }

  plea = Plea { beg: :briars, boast: :bog, shrug: :gorse }
  expect mind.choices("Hazel", plea) == Set.of(Ground.all)
  mind.hear(tale(9, "Hazel", :beg, :briars, :howled))
  expect mind.choices("Hazel", plea) == only(:briars)
}

test "any grounds that tie are equally likely" {
  chosen = each(1..64)  // with a bit for each ground
  tied = Ground.all.filter(ground => ((chosen >> Int(ground)) & 1) == 1)
  var mind = Mind.new(:beg)
  for id, ground in tied { mind.hear(tale(id, "Hazel", :shrug, ground, :howled)) }
  throws = List.filled_by(roll_sides, roll => mind.choose("Hazel", Plea {}, roll))
  for ground in tied {
    expect throws.count(thrown => thrown == ground) * tied.size == roll_sides
  }
}
