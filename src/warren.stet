// The whole game. Its rules never wait, and they post news for the players in place of sending it.
part privacy, second

import ./command { Move }
import ./fox { Fox }
import ./gossip { Gossip, Meeting }
import ./ground { Ground }
import ./mind
import ./news { Post, Score, View }
import ./plea { Trick }
import ./rabbit { Rabbit, is_fair, keeps_count_of_stalls }
import ./secret
import ./skulk { Rumour, Skulk }
import ./turn

pub type Warren {
  pub readonly now: Int = 0,  // in seconds since the game began
  rabbits: Map<Text, Rabbit> = Map(),
  skulk: Skulk = Skulk.new(),
}
  claim every name, rabbit in @rabbits { rabbit.name == name }
  // Nothing that a rabbit is doing is ever overdue.
  claim every _, rabbit in @rabbits { rabbit.is_free() or @now < rabbit.until }
  // No rabbit has been a captive for as long as a minute.
  claim every _, rabbit in @rabbits {
    if rabbit.caught_at() is some(at) { at <= @now < at + 60 }
  }
  // No fox remembers a story for five minutes, and none forgets one sooner.
  claim @skulk.is_up_to_date(@now)
  claim every method {
    every fox: Fox {
      every id, story in (old @skulk).mind(fox).stories {
        if @now < story.at + 300 { @skulk.mind(fox).stories.get(id) == story }
      }
    }
  }
  // A fox never again believes a rumour that he has seen through.
  claim every method {
    every fox: Fox {
      every _, story in (old @skulk).mind(fox).stories {
        (old @skulk).mind(fox).believes(story) or not @skulk.mind(fox).believes(story)
      }
    }
  }
  // Only a tick moves the clock, so no player can hold it back or hurry it.
  claim every method except [tick] { @now == old @now }
  claim every method except [leave] {
    every name, before in old @rabbits {
      @rabbits.get(name) is some(after) and is_fair(before, after)
    }
  }

// Every rabbit but this one is just as it was, and none has come or gone.
spec fn Warren.has_left_alone(self, before: Warren, name: Str) -> Bool {
  every other: Text {
    other == name or identical(@rabbits.get(other), before.rabbits.get(other))
  }
}

pub fn Warren.new() -> Warren { Warren {} }

// Returns false if the name is taken.
pub fn Warren.join(edit self, edit post: Post, name: Str) -> Bool {
  claim result == not (old @rabbits).has(name) and @rabbits.has(name)
  claim @has_left_alone(old self, name) and identical(@skulk, old @skulk)

  // The newcomer alone is welcomed, and is told of any past that its name has.
  claim Post.tell.calls.size == if result { 1 } else { 0 }
  claim every Post.tell(_, to, told) returned _ {
    result
      and to == name
      and told is :welcomed(called, its_secret, seconds_remembered)
      and called == name
      and its_secret == @rabbits[name].secret
      and @skulk.remembers_for(name, @now, seconds_remembered)
  }

  if @rabbits.has(name) { return false }
  dealt = secret.deal(@homes())
  @rabbits[name] = Rabbit.new(name, dealt)
  post.tell(name, :welcomed(name, dealt, @skulk.seconds_remembered(name, @now)))
  true
}

pub fn Warren.leave(edit self, name: Str) {
  claim not @rabbits.has(name)
  claim @has_left_alone(old self, name) and identical(@skulk, old @skulk)

  @rabbits.swap_remove(name)
}

pub fn Warren.play(edit self, edit post: Post, name: Str, move: Move) {
  require @rabbits.has(name)
  claim @has_left_alone(old self, name)
  claim before Post.tell(_, to, _) { to == name }

  // The foxes go by the move that was made, and learn nothing from any but a plea or a reaction.
  spec before = (old @rabbits)[name]
  claim match move {
    :plead(plea) => turn.has_pleaded(before, @rabbits[name], old @skulk, @skulk, plea, @now)
    :react(reaction) => turn.has_reacted(before, @rabbits[name], old @skulk, @skulk, reaction, @now)
    :look | :who | :raid(_) | :dig | :spy | :whisper(_, _) | :stall => identical(@skulk, old @skulk)
  }

  // A rabbit that's free really is back in play, and a captive has no way out but through its
  // throw.
  claim if before.is_free() {
    match move {
      :raid(plan) => @rabbits[name].doing == :raiding(plan)
      :dig => @rabbits[name].doing is :digging and @rabbits[name].secret != before.secret
      :spy => @rabbits[name].doing is :spying
      :whisper(trick, _) if @skulk.spoiled()?.trick == trick => identical(@rabbits[name], before)
      :whisper(trick, ground) => {
        @rabbits[name].doing == :whispering(trick, ground) and @rabbits[name].until <= @now + 20
      }
      :look | :who | :stall | :plead(_) | :react(_) => @rabbits[name].is_free()
    }
  } else if move is not :stall | :plead(_) | :react(_) {
    identical(@rabbits[name], before)
  }

  // Only a stall uses up a captive's stall, and no move gives it back.
  claim if move is :stall {
    turn.has_played_for_time(before, @rabbits[name])
  } else {
    keeps_count_of_stalls(before, @rabbits[name])
  }

  match move {
    :look => post.tell(name, :looked(View {
      rabbit: @rabbits[name],
      now: @now,
      spoiled: @skulk.spoiled()?.trick,
    }))
    :who => post.tell(name, :scores(@scores()))
    :raid(plan) => turn.raid(edit @rabbits[name], edit post, plan, @now)
    :dig => {
      homes = @homes()
      turn.dig(edit @rabbits[name], edit post, homes, @now)
    }
    :spy => turn.spy(edit @rabbits[name], edit post, @now)
    :whisper(trick, ground) => {
      turn.whisper(edit @rabbits[name], @skulk, edit post, trick, ground, @now)
    }
    :stall => turn.stall(edit @rabbits[name], edit post, @now)
    :react(reaction) => turn.react(edit @rabbits[name], edit @skulk, edit post, reaction, @now)
    :plead(plea) => turn.plead(edit @rabbits[name], edit @skulk, edit post, plea, @now)
  }

  proof skulk.adding_stories_loses_nothing(old @skulk, @skulk, @now)
}

// Lets one second pass. The foxes forget, then any two that are due to meet do so, and then each
// rabbit whose time is up moves on. src/second.stet spells out the claims.
pub fn Warren.tick(edit self, edit post: Post) {
  claim @now == old @now + 1

  // All of its news comes from `pass_time`, which sees one rabbit, and tells only that one.
  claim never uses Post.tell except [turn.pass_time]

  // A panic here would end the server. Those that are let off could overflow a time or a count.
  claim never panics except [
    gossip.next_meeting,
    mind.Mind.forget_stale,
    Skulk.count_story,
    Rabbit.come_home,
    Rabbit.get_caught,
    Rabbit.land_home,
    Rabbit.lose_turns,
    turn.refuse,
  ]

  claim @has_spread_stories_only_by_meeting(old self)
  claim @has_made_each_story_once(old self)
  claim @has_heard_each_whisper(old self)
  claim @has_hurried_no_rabbit(old self)
  claim @has_given_no_second_stall(old self)

  meeting = gossip.next_meeting(@now)
  @now += 1
  @skulk.forget_stale(@now)
  heard = if meeting.at == @now {
    whispered = rumours(@rabbits, @skulk.spoiled()?.trick)
    some(gossip.hold(meeting, whispered, edit @skulk))
  } else {
    none
  }

  prove @has_spread_stories_only_by_meeting(old self)
  prove @has_heard_each_whisper(old self)
  pass_time_for_all(edit @rabbits, edit @skulk, edit post, heard, @now)
}

fn pass_time_for_all(
  edit rabbits: Map<Text, Rabbit>,
  edit skulk: Skulk,
  edit post: Post,
  heard: Gossip?,
  now: Int,
) {
  proved require are_on_time(rabbits, now - 1) and skulk.is_up_to_date(now)
  proved require heard is not none or not gossip.is_meeting_time(now)
  claim are_on_time(rabbits, now) and have_waited_fairly(old rabbits, rabbits, now)
  claim has_only_settled_captures(old rabbits, rabbits, old skulk, skulk, now)
  claim every meeting: Meeting { meeting.stays_heard(old skulk, skulk) }

  for _, edit rabbit in rabbits {
    invariant has_only_settled_captures(old rabbits, rabbits, old skulk, skulk, now)

    turn.pass_time(edit rabbit, edit skulk, edit post, heard, now)
  }
}

// What the rabbits at the old oak have to whisper, in the order of their names.
fn rumours(rabbits: Map<Text, Rabbit>, spoiled: Trick?) -> List<Rumour> {
  claim result.size == count_rumours(rabbits, spoiled)
  claim every _, rabbit in rabbits {
    if rabbit.rumour(spoiled) is some(rumour) { result.has(rumour) }
  }

  rabbits.filter_map((_, rabbit) => rabbit.rumour(spoiled)).sorted_by(rumour => rumour.rabbit[..])
}

fn Warren.homes(self) -> List<Ground> { @rabbits.map((_, rabbit) => rabbit.secret.home) }

fn Warren.scores(self) -> List<Score> {
  var scores = @rabbits.map((name, rabbit) => Score { name, carrots: rabbit.carrots })
  scores.sort_by(score => (-score.carrots, score.name[..]))
  scores
}
