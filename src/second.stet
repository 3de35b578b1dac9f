// The terms in which `Warren.tick` and its helpers make their claims. None of this runs.
part of warren

// Of the stories from before this second, a fox learns just what the fox that he's meeting knows.
spec fn Warren.has_spread_stories_only_by_meeting(self, before: Warren) -> Bool {
  every fox: Fox {
    every id in 0..before.skulk.story_count {
      spec partner = gossip.next_meeting(before.now).partner(fox, @now)
      spec told =
        before.skulk.mind(fox).stories.get(id) else before.skulk.mind(partner).stories.get(id)
      if told is some(story) and @now < story.at + 300 {
        @skulk.mind(fox).stories.get(id) == story
      } else {
        not @skulk.mind(fox).stories.has(id)
      }
    }
  }
}

// Each capture that was open is still open, or has made one story, and each rumour makes one.
spec fn Warren.has_made_each_story_once(self, before: Warren) -> Bool {
  spec is_meeting = @now == gossip.next_meeting(before.now).at
  spec new_rumours = if is_meeting {
    count_rumours(before.rabbits, @skulk.spoiled()?.trick)
  } else {
    0
  }

  @skulk.story_count + stories_owed(@rabbits, @now)
    == before.skulk.story_count + stories_owed(before.rabbits, before.now + 1) + new_rumours
}

// Both foxes hear just what each whisperer was waiting to say, unless its trick is spoiled.
spec fn Warren.has_heard_each_whisper(self, before: Warren) -> Bool {
  spec meeting = gossip.next_meeting(before.now)
  every _, whisperer in before.rabbits {
    if @now == meeting.at and whisperer.doing is :whispering(trick, ground) {
      @skulk.spoiled()?.trick == trick
        or meeting.has_heard(@skulk, Rumour { rabbit: whisperer.name, trick, ground })
    }
  }
}

// Nothing happens to a rabbit before its time is up.
spec fn Warren.has_hurried_no_rabbit(self, before: Warren) -> Bool {
  every name, was in before.rabbits {
    if was.is_free() or @now < was.until { identical(@rabbits.get(name), some(was)) }
  }
}

// A rabbit that has just been caught may stall, and waiting gives no captive a second stall.
spec fn Warren.has_given_no_second_stall(self, before: Warren) -> Bool {
  every name, was in before.rabbits {
    @rabbits.get(name) is some(after) and keeps_count_of_stalls(was, after)
  }
}

// What a Warren claims of its rabbits. A tick breaks this as it moves the clock, and then mends it.
spec fn are_on_time(rabbits: Map<Text, Rabbit>, now: Int) -> Bool {
  every name, rabbit in rabbits {
    rabbit.name == name
      and (rabbit.is_free() or now < rabbit.until)
      and if rabbit.caught_at() is some(at) { at <= now < at + 60 }
  }
}

// Each rabbit is still there, and has been treated fairly. One whose time isn't up is left alone.
spec fn have_waited_fairly(before: Map<Text, Rabbit>, after: Map<Text, Rabbit>, now: Int) -> Bool {
  every name, was in before {
    after.get(name) is some(rabbit)
      and is_fair(was, rabbit)
      and keeps_count_of_stalls(was, rabbit)
      and if was.is_free() or now < was.until { identical(rabbit, was) }
  }
}

// The foxes have gained just the stories that captives owed them, and none of those is a taunt.
spec fn has_only_settled_captures(
  before: Map<Text, Rabbit>,
  after: Map<Text, Rabbit>,
  knew: Skulk,
  knows: Skulk,
  now: Int,
) -> Bool {
  knows.has_only_added_stories(knew, now)
    and knows.is_up_to_date(now)
    and knows.spoiled()?.trick == knew.spoiled()?.trick
    and knows.story_count + stories_owed(after, now) == knew.story_count + stories_owed(before, now)
}

// How many captures from before `now` have yet to make their stories.
spec fn stories_owed(rabbits: Map<Text, Rabbit>, now: Int) -> Int {
  rabbits.values().sum(rabbit => rabbit.stories_owed(now))
}

spec fn count_rumours(rabbits: Map<Text, Rabbit>, spoiled: Trick?) -> Int {
  rabbits.values().count(rabbit => rabbit.doing is :whispering(trick, _) and spoiled != trick)
}
