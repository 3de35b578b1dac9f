// What one fox knows, and how it decides. Nothing here may be given a rabbit or its secret.
part exposure

import ./ground { Ground }
import ./plea { Manner, Plea, Trick }
import ./story { Story }

pub const memory_seconds = 300
const instinct_weight = 3  // A fox's instinct counts for as much as this many stories.

// Breaks ties. Any number of grounds divides it evenly.
pub const roll_sides = 60
pub type Roll = Int where 0 <= it < roll_sides

pub type Mind {
  pub readonly hunch: Manner,
  pub readonly stories: Map<Int, Story> = Map(),
  // Kept up as stories arrive, so that a throw needn't search them all for each rumour.
  believed_rumours: Set<Int> = Set(),
}
  // A story is filed under its id, so no incident or rumour has two entries.
  claim every id, story in @stories { story.id == id }
  claim every id in @believed_rumours { @stories.has(id) }
  claim every id, story in @stories {
    @believed_rumours.has(id) == (story.is_rumour() and not is_exposed(story, @stories))
  }

pub fn Mind.new(hunch: Manner) -> Mind { Mind { hunch } }

pub fn Mind.hear(edit self, story: Story) {
  // A retelling changes nothing at all.
  claim if (old @stories).has(story.id) {
    identical(self, old self)
  } else {
    @stories.get(story.id) == story
  }

  claim every other: Int {
    other == story.id or @stories.get(other) == (old @stories).get(other)
  }

  if @stories.has(story.id) { return }
  @stories[story.id] = story
  if not story.is_rumour() {
    @believed_rumours.retain(id => not story.exposes(@stories[id]))
  } else if not @stories.any((_, known) => known.exposes(story)) {
    @believed_rumours.add(story.id)
  }
}

// Hears every story that another fox knows, and returns the ones that were new.
pub fn Mind.listen_to(edit self, teller: Mind) -> List<Story> {
  claim every id: Int {
    @stories.get(id) == ((old @stories).get(id) else teller.stories.get(id))
  }

  var fresh = List<Story>()
  for id, story in teller.stories {
    if not @stories.has(id) { fresh.push(story) }
    @hear(story)
  }

  fresh
}

pub fn Mind.forget_stale(edit self, now: Int) {
  claim every id: Int {
    if (old @stories).get(id) is some(story) and now < story.at + memory_seconds {
      @stories.get(id) == story
    } else {
      not @stories.has(id)
    }
  }

  @stories.retain((_, story) => now < story.at + memory_seconds)
  @believed_rumours.retain(id => @stories.has(id))
  prove every id, story in @stories {
    (old @stories).get(id) == story and @believed_rumours.has(id) == (old @believed_rumours).has(id)
  }

  prove every _, story in @stories {
    is_exposed(story, @stories) == is_exposed(story, old @stories)
  }
}

// A fox believes every story that he knows, but for the rumours that he has seen through.
pub fn Mind.believes(self, story: Story) -> Bool {
  claim if @stories.get(story.id) == story { result == not is_exposed(story, @stories) }

  not story.is_rumour() or @believed_rumours.has(story.id)
}

// It's a rumour, and it's known that the rabbit later bolted, taunted or limped in that ground.
pub spec fn is_exposed(story: Story, known: Map<Int, Story>) -> Bool {
  story.witness is none and any _, later in known {
    (later.at > story.at or (later.at == story.at and later.id > story.id))
      and later.rabbit == story.rabbit
      and later.ground == story.ground
      and later.outcome is :bolted | :taunted | :limped
  }
}

// The time of the latest story that the fox knows of this rabbit, whether or not he believes it.
pub fn Mind.latest_story_at(self, rabbit: Str) -> Int? {
  claim every _, story in @stories {
    story.rabbit != rabbit or (result is some(latest) and story.at <= latest)
  }

  claim result is none or any _, story in @stories { story.rabbit == rabbit and story.at == result }

  @stories.filter_map((_, story) => if story.rabbit == rabbit { story.at } else { none }).max()
}

// A trick is spoiled for as long as the fox remembers a rabbit jeering about it.
pub fn Mind.is_spoiled(self, manner: Manner) -> Bool {
  manner != :silence
    and @stories.any((_, story) => story.outcome == :taunted and story.manner == manner)
}

// The two pleas are the same, but for tricks that the fox knows are spoiled.
pub spec fn Mind.differ_only_in_spoiled(self, one: Plea, other: Plea) -> Bool {
  (one.beg == other.beg or @is_spoiled(:beg))
    and (one.boast == other.boast or @is_spoiled(:boast))
    and (one.shrug == other.shrug or @is_spoiled(:shrug))
}

// The part of a plea that the fox goes by. A spoiled trick counts as unsaid.
pub fn Mind.heeded(self, plea: Plea) -> Plea {
  claim @differ_only_in_spoiled(plea, result)
  claim every ground: Ground { not @is_spoiled(result.manner(ground)) }
  claim (result.beg is none or not @is_spoiled(:beg))
    and (result.boast is none or not @is_spoiled(:boast))
    and (result.shrug is none or not @is_spoiled(:shrug))

  Plea {
    beg: if @is_spoiled(:beg) { none } else { plea.beg },
    boast: if @is_spoiled(:boast) { none } else { plea.boast },
    shrug: if @is_spoiled(:shrug) { none } else { plea.shrug },
  }
}

pub fn Mind.unheeded_trick(self, plea: Plea) -> Trick? {
  Trick.of(try Manner.all.first_where(manner => plea.uses(manner) and @is_spoiled(manner)))
}

// How miserable the fox expects any rabbit to be in a ground that it has spoken of in this manner.
// That's the average of the fox's instinct and the stories that it believes.
pub fn Mind.trust(self, manner: Manner) -> Int {
  spec known = @stories.values()
  spec inborn = if manner == @hunch { 75 } else if manner == :silence { 50 } else { 45 }
  claim result
    == (
      3 * inborn + known.sum(story => if @bears_on_trust(story, manner) { rated(story) } else { 0 })
    ) / (3 + known.count(story => @bears_on_trust(story, manner)))
  claim 0 <= result <= 100

  instinct = if manner == @hunch { 75 } else if manner == :silence { 50 } else { 45 }
  @average(instinct, instinct_weight, story => story.manner == manner and @believes(story))
}

spec fn Mind.bears_on_trust(self, story: Story, manner: Manner) -> Bool {
  story.manner == manner and not is_exposed(story, @stories)
}

// How miserable the fox expects this rabbit to be in this ground. Each story of that very rabbit
// in that very ground counts for as much as the plea does.
pub fn Mind.guess(self, rabbit: Str, plea: Plea, ground: Ground) -> Int {
  spec known = @stories.values()
  spec trust = @trust(plea.manner(ground))
  claim result
    == (trust + known.sum(story => if @bears_on(story, rabbit, ground) { rated(story) } else { 0 }))
      / (1 + known.count(story => @bears_on(story, rabbit, ground)))
  claim 0 <= result <= 100

  since = @last_limp(rabbit, ground)
  @average(
    @trust(plea.manner(ground)),
    1,
    story => story.is_about(rabbit, ground) and story.id >= since and @believes(story),
  )
}

// A story bears on a guess if it's of that rabbit in that ground, the fox hasn't seen through it,
// and no limp there came after it.
spec fn Mind.bears_on(self, story: Story, rabbit: Str, ground: Ground) -> Bool {
  story.rabbit == rabbit
    and story.ground == ground
    and not is_exposed(story, @stories)
    and every _, limp in @stories {
      if is_limp(limp, rabbit, ground) { limp.id <= story.id }
    }
}

spec fn is_limp(story: Story, rabbit: Str, ground: Ground) -> Bool {
  story.outcome == :limped and story.rabbit == rabbit and story.ground == ground
}

// The rules' own numbers, kept apart from the table that the code reads.
spec fn rated(story: Story) -> Int {
  match story.outcome {
    :howled => 100
    :limped => 50
    :bolted | :taunted => 0
  }
}

// Whether the fox has reason to think that this rabbit dreads this ground.
pub fn Mind.recalls_howl(self, rabbit: Str, ground: Ground) -> Bool {
  since = @last_limp(rabbit, ground)
  @stories.any((_, story) => {
    story.is_about(rabbit, ground)
      and story.id >= since
      and story.outcome == :howled
      and @believes(story)
  })
}

// Returns the id of the latest incident in which the rabbit only limped out of this ground, or 0.
// A limp can't be faked, so whatever it did there earlier belongs to a home that it has left.
fn Mind.last_limp(self, rabbit: Str, ground: Ground) -> Int {
  claim every id, story in @stories {
    if is_limp(story, rabbit, ground) { id <= result }
  }

  claim result == 0 or (@stories.get(result) is some(story) and is_limp(story, rabbit, ground))

  var latest = 0
  for id, story in @stories {
    if story.is_about(rabbit, ground) and story.outcome == :limped { latest = max(latest, id) }
  }

  latest
}

fn Mind.average(self, start: Int, weight: Int, applies: fn(Story) -> Bool) -> Int {
  // Each story that applies counts exactly once.
  spec known = @stories.values()
  claim result
    == (start * weight + known.sum(story => if applies(story) { story.outcome.misery } else { 0 }))
      / (weight + known.count(story => applies(story)))

  var total = start * weight, count = weight
  for _, story in @stories {
    if applies(story) {
      total += story.outcome.misery
      count += 1
    }
  }

  total / count
}

// `plea` is just the part that the fox has heeded.
pub fn Mind.choose(self, rabbit: Str, plea: Plea, roll: Roll) -> Ground {
  claim every ground: Ground { @guess(rabbit, plea, ground) <= @guess(rabbit, plea, result) }

  // The ratings and the roll settle it.
  claim is_picked(
    result,
    Ground.all.filter(ground => @guess(rabbit, plea, ground) == @guess(rabbit, plea, result)),
    roll,
  )

  var worst = List<Ground>(), highest = 0
  for at, ground in Ground.all {
    invariant every tied in worst { @guess(rabbit, plea, tied) == highest }
    invariant worst == Ground.all[..at].filter(seen => @guess(rabbit, plea, seen) == highest)
    invariant every seen in Ground.all[..at] {
      worst.size > 0 and @guess(rabbit, plea, seen) <= highest
    }

    guess = @guess(rabbit, plea, ground)
    if worst.is_empty() or guess > highest {
      worst = [ground]
      highest = guess
    } else if guess == highest {
      worst.push(ground)
    }
  }

  worst[roll % worst.size]
}

spec fn is_picked(ground: Ground, tied: [Ground], roll: Int) -> Bool {
  tied.size > 0 and tied.get(roll % tied.size) == ground
}
