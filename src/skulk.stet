// All of the foxes, and how stories reach them.
import ./fox { Fox }
import ./ground { Ground }
import ./mind { Mind, memory_seconds }
import ./plea { Manner, Trick }
import ./story { Outcome, Story }

// The minds are frozen because every change to the game copies the skulk, and few of them edit it.
// `story_count` is how many incidents and rumours there have ever been, and so the next story's id.
pub type Skulk { minds: [Frozen<Mind>; 4], pub readonly story_count: Int = 0 }
  // A new story is never mistaken for one that a fox already knows.
  claim every fox: Fox {
    every id, _ in @minds[Int(fox)].stories { id < @story_count }
  }
  // A story never changes in the telling. Its witness knows it for as long as any fox does, and
  // all four know of a taunt.
  claim every teller: Fox {
    every hearer: Fox {
      every id, story in @minds[Int(teller)].stories {
        if @minds[Int(hearer)].stories.get(id) is some(heard) {
          heard == story
        } else {
          hearer != story.witness and story.outcome != :taunted
        }
      }
    }
  }
  // Whatever the players do, every fox heeds at least two of the three tricks.
  claim every fox: Fox {
    [Manner.beg, :boast, :shrug].count(trick => not @minds[Int(fox)].is_spoiled(trick)) >= 2
  }
  // A taunt is about a trick, and a fox knows one at most, so none can prolong another's spoiling.
  claim every fox: Fox {
    every id, story in @minds[Int(fox)].stories {
      if story.outcome == :taunted {
        story.manner != :silence and every other_id, other in @minds[Int(fox)].stories {
          other.outcome != :taunted or other_id == id
        }
      }
    }
  }
  claim every fox: Fox { @minds[Int(fox)].hunch == fox.hunch }

pub fn Skulk.new() -> Skulk {
  Skulk { minds: [new_mind(:reynard), new_mind(:tod), new_mind(:vesper), new_mind(:rufus)] }
}

fn new_mind(fox: Fox) -> Frozen<Mind> { Frozen.of(Mind.new(fox.hunch)) }

pub fn Skulk.mind(self, fox: Fox) -> read Mind { @minds[Int(fox)].value }

// A trick is spoiled with all four foxes or with none, and only by a taunt about that trick.
pub proof fn foxes_agree_on_what_is_spoiled(skulk: Skulk, one: Fox, other: Fox, manner: Manner) {
  claim skulk.mind(one).is_spoiled(manner)
    == (manner != :silence and any _, story in skulk.mind(other).stories {
      story.outcome == :taunted and story.manner == manner
    })
}

// Every story that a fox knows is of the last five minutes.
pub spec fn Skulk.is_up_to_date(self, now: Int) -> Bool {
  every fox: Fox {
    every _, story in @mind(fox).stories { story.at <= now < story.at + 300 }
  }
}

// Any story that the foxes have gained is a new one, dated `now`, and they've lost none.
pub spec fn Skulk.has_only_added_stories(self, before: Skulk, now: Int) -> Bool {
  @story_count >= before.story_count and every fox: Fox {
    every id: Int {
      if id < before.story_count {
        @mind(fox).stories.get(id) == before.mind(fox).stories.get(id)
      } else if @mind(fox).stories.get(id) is some(story) {
        story.at == now
      }
    }
  }
}

pub proof fn adding_stories_loses_nothing(before: Skulk, after: Skulk, now: Int) {
  require before.is_up_to_date(now), after.has_only_added_stories(before, now)

  claim after.is_up_to_date(now)
  claim every fox: Fox {
    every id, story in before.mind(fox).stories {
      after.mind(fox).stories.get(id) == story
        and (before.mind(fox).believes(story) or not after.mind(fox).believes(story))
    }
  }
}

// The last story that any fox knows of this rabbit, believed or not, is forgotten in just so many
// seconds. With none, no fox knows anything of it.
pub spec fn Skulk.remembers_for(self, rabbit: Str, now: Int, seconds: Int?) -> Bool {
  spec is_long_enough = every fox: Fox {
    every _, story in @mind(fox).stories {
      story.rabbit != rabbit or (seconds is some(left) and story.at + 300 <= now + left)
    }
  }

  left = seconds else return is_long_enough
  is_long_enough and any fox: Fox {
    any _, story in @mind(fox).stories { story.rabbit == rabbit and story.at + 300 == now + left }
  }
}

pub fn Skulk.seconds_remembered(self, rabbit: Str, now: Int) -> Int? {
  claim @remembers_for(rabbit, now, result)

  latest = try Fox.all.filter_map(fox => @mind(fox).latest_story_at(rabbit)).max()
  memory_seconds - (now - latest)
}

pub data Spoiled { trick: Trick, since: Int }

pub fn Spoiled.seconds_left(self, now: Int) -> Int { memory_seconds - (now - @since) }

pub fn Skulk.spoiled(self) -> Spoiled? {
  claim every fox: Fox {
    every manner: Manner { @mind(fox).is_spoiled(manner) == (result?.trick == manner) }
  }

  // Every fox knows of a taunt, so any one of them will do.
  for _, story in @mind(:reynard).stories {
    if story.outcome == :taunted { return Spoiled { trick: story.manner, since: story.at } }
  }

  none
}

// A taunt needs a trick to spoil, and a warren in which none is spoiled already.
pub spec fn Skulk.allows_taunt(self, throw: Throw) -> Bool {
  throw.manner != :silence and every fox: Fox {
    every manner: Manner { not @mind(fox).is_spoiled(manner) }
  }
}

pub type TauntRefusal = no_trick | still_spoiled(Spoiled)

// Why the rabbit of this throw can't taunt, or none if it can.
pub fn Skulk.taunt_refusal(self, throw: Throw) -> TauntRefusal? {
  claim (result is none) == @allows_taunt(throw)

  if throw.manner == :silence { return :no_trick }
  :still_spoiled(try @spoiled())
}

// All that a fox knows of a rabbit that it has thrown, until it sees what the rabbit does next.
pub data Throw { fox: Fox, rabbit: Text, manner: Manner, ground: Ground }

// There's exactly one new story, which is of this throw. Its witness knows it, or all four foxes do
// if it's of a taunt, and nothing else has changed.
pub spec fn Skulk.has_recorded(
  self,
  before: Skulk,
  throw: Throw,
  outcome: Outcome,
  now: Int,
) -> Bool {
  @story_count == before.story_count + 1
    and @has_only_added_stories(before, now)
    and every fox: Fox {
      if @mind(fox).stories.get(before.story_count) is some(story) {
        (fox == throw.fox or outcome == :taunted)
          and story.witness == throw.fox
          and story.rabbit == throw.rabbit
          and story.manner == throw.manner
          and story.ground == throw.ground
          and story.outcome == outcome
      } else {
        fox != throw.fox and outcome != :taunted
      }
    }
}

// A fox that has been taunted runs to tell all the others. Any other story waits for a meeting.
pub fn Skulk.watch(edit self, throw: Throw, outcome: Outcome, now: Int) {
  proved require outcome != :taunted or @allows_taunt(throw)
  claim every hearer: Fox {
    if hearer == throw.fox or outcome == :taunted {
      @mind(hearer).stories.get(old @story_count) == Story {
        id: old @story_count,
        at: now,
        witness: throw.fox,
        rabbit: throw.rabbit,
        manner: throw.manner,
        ground: throw.ground,
        outcome,
      }
    } else {
      identical(@mind(hearer), (old self).mind(hearer))
    }
  }

  claim if outcome == :taunted and throw.manner != :silence {
    every hearer: Fox { @mind(hearer).is_spoiled(throw.manner) }
  }

  claim @has_recorded(old self, throw, outcome, now)

  Throw { fox, rabbit, manner, ground } = throw
  story = Story { id: @count_story(), at: now, witness: fox, rabbit, manner, ground, outcome }
  for at, hearer in Fox.all {
    invariant every other: Fox {
      spec knew = (old self).mind(other)
      spec knows = @minds[Int(other)].value
      if Int(other) < at and (other == fox or outcome == :taunted) {
        knows.hunch == knew.hunch and every id: Int {
          knows.stories.get(id) == if id == story.id { some(story) } else { knew.stories.get(id) }
        }
      } else {
        identical(knows, knew)
      }
    }

    if hearer == fox or outcome == :taunted {
      @minds[Int(hearer)].edit_value(mind => mind.hear(story))
    }
  }
}

// That this rabbit used this trick about this ground, was thrown there, and howled.
pub data Rumour { rabbit: Text, trick: Trick, ground: Ground }

pub spec fn Rumour.is_told_by(self, story: Story, now: Int) -> Bool {
  story.witness is none
    and story.at == now
    and story.rabbit == @rabbit
    and story.manner == @trick
    and story.ground == @ground
    and story.outcome == :howled
}

// Each rumour is a new story, even if it repeats one that the fox knows.
pub fn Skulk.plant(edit self, hearer: Fox, rumour: Rumour, now: Int) {
  claim @story_count == old @story_count + 1 and @spoiled()?.trick == (old self).spoiled()?.trick
  claim @mind(hearer).stories.get(old @story_count) is some(story) and rumour.is_told_by(story, now)
  claim every fox: Fox {
    every id: Int {
      (fox == hearer and id == old @story_count)
        or @mind(fox).stories.get(id) == (old self).mind(fox).stories.get(id)
    }
  }

  Rumour { rabbit, trick, ground } = rumour
  id = @count_story()
  story = Story { id, at: now, witness: none, rabbit, manner: trick, ground, outcome: :howled }
  @minds[Int(hearer)].edit_value(mind => mind.hear(story))
}

// Returns the new story's id.
fn Skulk.count_story(edit self) -> Size {
  @story_count += 1
  @story_count - 1
}

// Returns the stories that were new to one of the two.
pub fn Skulk.swap_stories(edit self, first: Fox, second: Fox) -> List<Story> {
  claim every id: Int {
    spec ours = (old self).mind(first).stories.get(id)
    spec theirs = (old self).mind(second).stories.get(id)
    @mind(first).stories.get(id) == (ours else theirs)
      and @mind(second).stories.get(id) == (theirs else ours)
  }

  claim every fox: Fox {
    fox == first or fox == second or identical(@mind(fox), (old self).mind(fox))
  }

  claim @story_count == old @story_count and @spoiled()?.trick == (old self).spoiled()?.trick

  @tell(first, second) + @tell(second, first)
}

fn Skulk.tell(edit self, teller: Fox, listener: Fox) -> List<Story> {
  told = @minds[Int(teller)]
  @minds[Int(listener)].edit_value(mind => mind.listen_to(told.value))
}

// The foxes all forget a story at once, so none can hear it again as news.
pub fn Skulk.forget_stale(edit self, now: Int) {
  claim @story_count == old @story_count
  claim every fox: Fox {
    every id: Int {
      if (old self).mind(fox).stories.get(id) is some(story) and now < story.at + 300 {
        @mind(fox).stories.get(id) == story
      } else {
        not @mind(fox).stories.has(id)
      }
    }
  }

  for edit frozen in @minds { frozen.edit_value(mind => mind.forget_stale(now)) }
}

expect Fox.all.all(fox => Skulk.new().mind(fox).hunch == fox.hunch)
