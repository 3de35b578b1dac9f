// When the foxes meet, and what a spy can overhear.
import ./fox { Fox }
import ./ground { Ground }
import ./plea { Manner }
import ./skulk { Rumour, Skulk }
import ./story { Outcome, Story }

const meeting_seconds = 20
const max_stories_overheard = 5

// Every pair meets in turn.
const rota: [(Fox, Fox); 6] = [
  (:reynard, :tod),
  (:vesper, :rufus),
  (:reynard, :vesper),
  (:tod, :rufus),
  (:reynard, :rufus),
  (:tod, :vesper),
]

pub data Meeting { first: Fox, second: Fox, at: Int }

// The fox that this one is meeting at `now`, or else itself.
pub spec fn Meeting.partner(self, fox: Fox, now: Int) -> Fox {
  if now != @at {
    fox
  } else if fox == @first {
    @second
  } else if fox == @second {
    @first
  } else {
    fox
  }
}

// Both foxes know the rumour, as a story that dates from this meeting.
pub spec fn Meeting.has_heard(self, skulk: Skulk, rumour: Rumour) -> Bool {
  any id, story in skulk.mind(@first).stories {
    rumour.is_told_by(story, @at) and skulk.mind(@second).stories.has(id)
  }
}

// The two foxes still know each rumour that they had heard at this meeting.
pub spec fn Meeting.stays_heard(self, before: Skulk, after: Skulk) -> Bool {
  every rumour: Rumour {
    if @has_heard(before, rumour) { @has_heard(after, rumour) }
  }
}

pub spec fn is_meeting_time(time: Int) -> Bool { time.floor_mod(20) == 0 }

// Returns the first meeting that comes after `now`.
pub fn next_meeting(now: Int) -> Meeting {
  claim now < result.at <= now + 20 and is_meeting_time(result.at)

  held = now.floor_div(meeting_seconds)
  (first, second) = rota[held.floor_mod(rota.size)]
  Meeting { first, second, at: (held + 1) * meeting_seconds }
}

// What every spy at a meeting hears.
pub data Gossip {
  meeting: Meeting,
  swapped: Int,          // how many stories were new to one of the two
  latest: List<Retold>,  // the last few of those
  opinions: List<Opinion>,
}

// Once they've swapped, the two foxes know the same stories, so both believe one or neither does.
pub data Retold { story: Story, is_believed: Bool }

// How far one fox trusts each manner, with the most trusted first.
pub data Opinion { fox: Fox, trusts: List<(Manner, Int)> }

pub fn hold(meeting: Meeting, rumours: [Rumour], edit skulk: Skulk) -> Gossip {
  claim skulk.story_count == old skulk.story_count + rumours.size
  claim every fox: Fox {
    every id in 0..old skulk.story_count {
      spec theirs = (old skulk).mind(meeting.partner(fox, meeting.at)).stories.get(id)
      skulk.mind(fox).stories.get(id) == ((old skulk).mind(fox).stories.get(id) else theirs)
    }
  }

  // Those two hear each rumour, and nobody hears anything else that's new.
  claim every fox: Fox {
    every at, rumour in rumours {
      spec is_present = fox == meeting.first or fox == meeting.second
      if skulk.mind(fox).stories.get(old skulk.story_count + at) is some(story) {
        is_present and rumour.is_told_by(story, meeting.at)
      } else {
        not is_present
      }
    }
  }

  claim every rumour in rumours { meeting.has_heard(skulk, rumour) }
  claim skulk.spoiled()?.trick == (old skulk).spoiled()?.trick
  claim if (old skulk).is_up_to_date(meeting.at) { skulk.is_up_to_date(meeting.at) }

  // One fox hears each rumour and tells the other, so it counts once among the new stories.
  for done, rumour in rumours {
    invariant skulk.story_count == old skulk.story_count + done
    invariant skulk.has_only_added_stories(old skulk, meeting.at)
    invariant skulk.spoiled()?.trick == (old skulk).spoiled()?.trick
    invariant every fox: Fox {
      every at in 0..done {
        if skulk.mind(fox).stories.get(old skulk.story_count + at) is some(story) {
          fox == meeting.first and rumours[at].is_told_by(story, meeting.at)
        } else {
          fox != meeting.first
        }
      }
    }

    skulk.plant(meeting.first, rumour, meeting.at)
  }

  prove if (old skulk).is_up_to_date(meeting.at) { skulk.is_up_to_date(meeting.at) }
  var swapped = skulk.swap_stories(meeting.first, meeting.second)
  swapped.sort_by_int(story => story.id)
  mind = skulk.mind(meeting.first)
  latest = swapped.last_items(max_stories_overheard)
  Gossip {
    meeting,
    swapped: swapped.size,
    latest: latest.map(story => Retold { story, is_believed: mind.believes(story) }),
    opinions: [opinion(skulk, meeting.first), opinion(skulk, meeting.second)],
  }
}

fn opinion(skulk: Skulk, fox: Fox) -> Opinion {
  mind = skulk.mind(fox)
  var trusts =
    Manner.all.map(manner => (manner, if mind.is_spoiled(manner) { 0 } else { mind.trust(manner) }))
  trusts.sort_by_int(((_, trust)) => -trust)
  Opinion { fox, trusts }
}

// Each different thing that a fox believes this rabbit to have done.
pub type Reputation = Set<(Outcome, Ground)>

pub fn reputation(skulk: Skulk, fox: Fox, rabbit: Str) -> Reputation {
  var known = Set<(Outcome, Ground)>()
  mind = skulk.mind(fox)
  for _, story in mind.stories {
    if story.rabbit == rabbit and mind.believes(story) { known.add((story.outcome, story.ground)) }
  }

  known
}
