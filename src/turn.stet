// What happens to one rabbit when its player moves, or when its time is up.
import ./command { Reaction }
import ./fox { Fox }
import ./gossip { Gossip }
import ./ground { Ground }
import ./mind { Roll, roll_sides }
import ./news { News, Post }
import ./plea { Plea, Trick }
import ./rabbit { Haul, Rabbit, Raid, is_fair, keeps_count_of_stalls, max_haul }
import ./secret
import ./skulk { Skulk, Throw }

pub fn raid(edit rabbit: Rabbit, edit post: Post, plan: Raid, now: Int) {
  if not rabbit.is_free() { return refuse(rabbit, edit post, now) }
  rabbit.start_raid(plan, now)
  post.tell(rabbit.name, :set_out(plan))
}

pub fn spy(edit rabbit: Rabbit, edit post: Post, now: Int) {
  if not rabbit.is_free() { return refuse(rabbit, edit post, now) }
  meeting = gossip.next_meeting(now)
  rabbit.start_spying(meeting.at)
  post.tell(rabbit.name, :hid(meeting, meeting.at - now))
}

pub fn whisper(
  edit rabbit: Rabbit,
  skulk: Skulk,
  edit post: Post,
  trick: Trick,
  ground: Ground,
  now: Int,
) {
  if not rabbit.is_free() { return refuse(rabbit, edit post, now) }
  if skulk.spoiled() is some(spoiled) and spoiled.trick == trick {
    return post.tell(rabbit.name, :whisper_refused(trick, spoiled.seconds_left(now)))
  }

  meeting = gossip.next_meeting(now)
  rabbit.start_whispering(trick, ground, meeting.at)
  post.tell(rabbit.name, :hid_to_whisper(meeting, meeting.at - now))
}

// The foxes aren't told, so what they know of this rabbit goes out of date.
pub fn dig(edit rabbit: Rabbit, edit post: Post, homes: [Ground], now: Int) {
  if not rabbit.is_free() { return refuse(rabbit, edit post, now) }
  rabbit.start_digging(secret.deal(homes, leaving: rabbit.secret), now)
  post.tell(rabbit.name, :began_digging(rabbit.until - now))
}

// A rabbit that was held, and hadn't stalled, has 15 more seconds and has paid nothing for them.
// Any other is left alone.
pub spec fn has_played_for_time(before: Rabbit, after: Rabbit) -> Bool {
  if before.doing is :held(_, _) and not before.has_stalled {
    after.has_stalled
      and after.until == before.until + 15
      and after.doing == before.doing
      and after.carrots == before.carrots
      and after.secret == before.secret
  } else {
    identical(after, before)
  }
}

pub fn stall(edit rabbit: Rabbit, edit post: Post, now: Int) {
  :held(raid, _) = rabbit.doing else return refuse(rabbit, edit post, now)
  if rabbit.has_stalled {
    return post.tell(rabbit.name, :already_stalled(rabbit.until - now))
  }

  rabbit.stall()
  post.tell(rabbit.name, :stalled(raid.fox, rabbit.until - now))
}

// A rabbit that was held has been thrown where its captor decided, on this plea and the latest roll
// of the dice. Any other is left alone.
pub spec fn has_pleaded(
  before: Rabbit,
  after: Rabbit,
  knew: Skulk,
  knows: Skulk,
  plea: Plea,
  now: Int,
) -> Bool {
  if before.doing is :held(raid, _) {
    last Random.below returned dice
      and has_landed(
        before,
        after,
        knew,
        knows,
        decide(knew, raid.fox, before.name, plea, dice),
        now,
      )
  } else {
    identical(after, before) and identical(knows, knew)
  }
}

// A throw makes its story at once, unless it's to the rabbit's home, where the fox waits to see
// more.
spec fn has_landed(
  before: Rabbit,
  after: Rabbit,
  knew: Skulk,
  knows: Skulk,
  throw: Throw,
  now: Int,
) -> Bool {
  if throw.ground == before.secret.home {
    after.doing is :landed_home(watched, _, _) and watched == throw and identical(knows, knew)
  } else if throw.ground == before.secret.dread {
    after.doing is :recovering(_) and knows.has_recorded(knew, throw, :howled, now)
  } else {
    after.doing is :recovering(_) and knows.has_recorded(knew, throw, :limped, now)
  }
}

// The story of a throw home ends as the rabbit chose. With no such throw, or a taunt that isn't
// allowed, nothing changes.
pub spec fn has_reacted(
  before: Rabbit,
  after: Rabbit,
  knew: Skulk,
  knows: Skulk,
  reaction: Reaction,
  now: Int,
) -> Bool {
  if before.doing is :landed_home(throw, _, _)
      and (reaction != :taunt or knew.allows_taunt(throw)) {
    match reaction {
      :bolt => after.is_free() and knows.has_recorded(knew, throw, :bolted, now)
      :taunt => after.is_free() and knows.has_recorded(knew, throw, :taunted, now)
      :howl => after.doing is :recovering(_) and knows.has_recorded(knew, throw, :howled, now)
    }
  } else {
    identical(after, before) and identical(knows, knew)
  }
}

pub fn plead(edit rabbit: Rabbit, edit skulk: Skulk, edit post: Post, plea: Plea, now: Int) {
  proved require rabbit.is_free() or now <= rabbit.until

  // Where the rabbit lands follows from the fox's mind, the name, the plea and the dice alone.
  claim before land(throw: chosen) {
    last Random.below returned dice
      and (old rabbit.doing) is :held(caught_in, _)
      and chosen == decide(old skulk, caught_in.fox, old rabbit.name, plea, dice)
      and chosen.fox == caught_in.fox
  }

  // He can't roll again until he likes the answer, or pick dice that suit him.
  claim before Random.below(sides) { sides == roll_sides and Random.below never called }
  claim has_pleaded(old rabbit, rabbit, old skulk, skulk, plea, now)
  claim rabbit.has_stalled == old rabbit.has_stalled
  claim skulk.has_only_added_stories(old skulk, now)
  claim is_fair(old rabbit, rabbit) and rabbit.name == old rabbit.name
  claim identical(rabbit, old rabbit) or rabbit.is_free() or now < rabbit.until

  :held(raid, _) = rabbit.doing else return refuse(rabbit, edit post, now)
  throw = decide(skulk, raid.fox, rabbit.name, plea, Random.below(roll_sides))
  captor = skulk.mind(raid.fox)
  post.tell(
    rabbit.name,
    :thrown(throw, captor.recalls_howl(rabbit.name, throw.ground), captor.unheeded_trick(plea)),
  )
  land(edit rabbit, edit skulk, edit post, throw, raid.haul, now)
}

fn decide(skulk: Skulk, fox: Fox, name: Str, plea: Plea, roll: Roll) -> Throw {
  spec captor = skulk.mind(fox)
  claim result.ground == captor.choose(name, captor.heeded(plea), roll)
  claim result.manner == captor.heeded(plea).manner(result.ground)
  claim not captor.is_spoiled(result.manner)
  claim result.fox == fox and result.rabbit == name

  heeded = skulk.mind(fox).heeded(plea)
  ground = skulk.mind(fox).choose(name, heeded, roll)
  Throw { fox, rabbit: name, manner: heeded.manner(ground), ground }
}

// Using a spoiled trick changes neither where a rabbit lands, nor the story that the fox will tell.
pub proof fn spoiled_tricks_make_no_difference(
  skulk: Skulk,
  fox: Fox,
  name: Str,
  one: Plea,
  other: Plea,
  roll: Roll,
) {
  require skulk.mind(fox).differ_only_in_spoiled(one, other)

  claim decide(skulk, fox, name, one, roll) == decide(skulk, fox, name, other, roll)
}

// The secret first matters here, once the fox has let go.
fn land(
  edit rabbit: Rabbit,
  edit skulk: Skulk,
  edit post: Post,
  throw: Throw,
  haul: Haul,
  now: Int,
) {
  proved require now <= rabbit.until and rabbit.doing is :held(_, _)
  claim has_landed(old rabbit, rabbit, old skulk, skulk, throw, now)
  claim now < rabbit.until

  if throw.ground == rabbit.secret.home {
    rabbit.land_home(throw, now)
    may_taunt = skulk.taunt_refusal(throw) is none
    post.tell(rabbit.name, :landed_home(throw, haul, may_taunt))
  } else if throw.ground == rabbit.secret.dread {
    rabbit.lose_turns(2, now)
    skulk.watch(throw, :howled, now)
    post.tell(rabbit.name, :howled(haul, rabbit.until - now))
  } else {
    rabbit.lose_turns(1, now)
    skulk.watch(throw, :limped, now)
    post.tell(rabbit.name, :limped(haul, rabbit.until - now))
  }
}

// A rabbit that has been thrown home chooses what the fox sees next.
pub fn react(
  edit rabbit: Rabbit,
  edit skulk: Skulk,
  edit post: Post,
  reaction: Reaction,
  now: Int,
) {
  // Once its time is up it can only bolt, so a howl always leaves some of the minute to lie low in.
  proved require rabbit.is_free()
    or now < rabbit.until
    or (now == rabbit.until and reaction == :bolt)
  proved require skulk.is_up_to_date(now)
  claim has_reacted(old rabbit, rabbit, old skulk, skulk, reaction, now)
  claim rabbit.has_stalled == old rabbit.has_stalled
  claim skulk.has_only_added_stories(old skulk, now)
  claim before Post.announce(_, told) {
    reaction == :taunt
      and (old rabbit.doing) is :landed_home(watched, _, _)
      and (old skulk).allows_taunt(watched)
      and told == :spoiled(watched.rabbit, watched.fox, watched.manner)
  }

  claim is_fair(old rabbit, rabbit) and rabbit.name == old rabbit.name
  claim identical(rabbit, old rabbit) or rabbit.is_free() or now < rabbit.until

  :landed_home(throw, haul, _) = copy rabbit.doing else return refuse(rabbit, edit post, now)
  match reaction {
    :bolt => {
      rabbit.come_home(haul)
      skulk.watch(throw, :bolted, now)
      post.tell(rabbit.name, :bolted(throw.fox, haul, rabbit.carrots))
    }
    :taunt if skulk.taunt_refusal(throw) is some(refusal) => post.tell(rabbit.name, match refusal {
      :no_trick => :nothing_to_reveal
      :still_spoiled(spoiled) => :still_spoiled(spoiled.trick, spoiled.seconds_left(now))
    })
    :taunt => {
      rabbit.come_home(2 * haul)
      skulk.watch(throw, :taunted, now)
      post.tell(rabbit.name, :taunted(throw, 2 * haul, rabbit.carrots))
      post.announce(:spoiled(throw.rabbit, throw.fox, throw.manner))
    }
    :howl => {
      rabbit.lose_turns(1, now)
      skulk.watch(throw, :howled, now)
      post.tell(rabbit.name, :pretended(throw, haul, rabbit.until - now))
    }
  }
}

// Ends whatever the rabbit is doing, if its time is up. `heard` is what was said at this second's
// meeting, if there was one.
pub fn pass_time(
  edit rabbit: Rabbit,
  edit skulk: Skulk,
  edit post: Post,
  heard: Gossip?,
  now: Int,
) {
  proved require rabbit.is_free() or now <= rabbit.until
  proved require skulk.is_up_to_date(now)
  proved require heard is not none or not gossip.is_meeting_time(now)
  claim rabbit.is_free() or now < rabbit.until
  claim is_fair(old rabbit, rabbit) and rabbit.name == old rabbit.name
  claim skulk.has_only_added_stories(old skulk, now)
  claim skulk.spoiled()?.trick == (old skulk).spoiled()?.trick
  claim before Post.tell(_, to, _) { to == old rabbit.name }
  claim keeps_count_of_stalls(old rabbit, rabbit)
  claim dates_any_new_capture(old rabbit, rabbit, now)
  claim keeps_count_of_stories(old rabbit, rabbit, old skulk, skulk, now)
  claim has_waited(old rabbit, rabbit, old skulk, skulk, now)

  if not rabbit.is_due(now) { return }
  match rabbit.doing {
    :nothing => {}
    :raiding(plan) => end_raid(edit rabbit, edit post, plan, now)
    :held(_, _) => plead(edit rabbit, edit skulk, edit post, Plea {}, now)
    :landed_home(_, _, _) => react(edit rabbit, edit skulk, edit post, :bolt, now)
    :recovering(_) => end_wait(edit rabbit, edit post, :recovered)
    :digging => end_wait(edit rabbit, edit post, :moved_in(rabbit.secret))
    :spying => end_wait(edit rabbit, edit post, spy_news(rabbit, skulk, heard))
    :whispering(trick, _) => {
      end_wait(edit rabbit, edit post, whisper_news(rabbit, skulk, trick, heard))
    }
  }
}

// A capture that has just begun dates from `now`, and begins with the rabbit held.
pub spec fn dates_any_new_capture(before: Rabbit, after: Rabbit, now: Int) -> Bool {
  if before.caught_at() is none and after.caught_at() is some(at) {
    at == now and after.doing is :held(_, _)
  }
}

// The foxes have gained a story only if the rabbit owed them one, and then it no longer does.
pub spec fn keeps_count_of_stories(
  before: Rabbit,
  after: Rabbit,
  knew: Skulk,
  knows: Skulk,
  now: Int,
) -> Bool {
  if before.caught_at() is none or (before.caught_at() is some(at) and at < now) {
    knows.story_count + after.stories_owed(now) == knew.story_count + before.stories_owed(now)
  }
}

// A rabbit whose time isn't up is left alone. A captive whose time is up keeps silent or bolts, and
// nothing else makes a story.
pub spec fn has_waited(before: Rabbit, after: Rabbit, knew: Skulk, knows: Skulk, now: Int) -> Bool {
  if before.is_free() or now < before.until {
    identical(after, before) and identical(knows, knew)
  } else if before.doing is :held(_, _) {
    has_pleaded(before, after, knew, knows, Plea {}, now)
  } else if before.doing is :landed_home(_, _, _) {
    has_reacted(before, after, knew, knows, :bolt, now)
  } else {
    identical(knows, knew)
  }
}

fn end_wait(edit rabbit: Rabbit, edit post: Post, take news: News) {
  rabbit.become_free()
  post.tell(rabbit.name, news)
}

fn spy_news(rabbit: Rabbit, skulk: Skulk, heard: Gossip?) -> News {
  said = heard else panic("a spy's wait ends at a meeting")
  :overheard(said, gossip.reputation(skulk, said.meeting.first, rabbit.name))
}

// The foxes heard the rabbit's rumour as they met, if it still had one to tell.
fn whisper_news(rabbit: Rabbit, skulk: Skulk, trick: Trick, heard: Gossip?) -> News {
  meeting = heard?.meeting else panic("a whisperer's wait ends at a meeting")
  match rabbit.rumour(skulk.spoiled()?.trick) {
    some(_) => :whispered(meeting)
    none => :whispered_in_vain(meeting, trick)
  }
}

// Half of all raids are caught, and more of the greedy ones. With less risk than this, sneaking
// pays better than any bluff does.
fn end_raid(edit rabbit: Rabbit, edit post: Post, plan: Raid, now: Int) {
  // The dice have 20 sides, so each is 5%.
  claim before Random.below(sides) { sides == 20 and Random.below never called }
  claim if rabbit.doing is :held(raid, _) {
    raid == plan
      and rabbit.carrots == old rabbit.carrots
      and (plan.haul == 0 or (last Random.below returned dice and 5 * dice < 50 + 5 * plan.haul))
  } else {
    rabbit.is_free()
      and rabbit.carrots == old rabbit.carrots + plan.haul
      and plan.haul > 0
      and last Random.below returned dice
      and 5 * dice >= 50 + 5 * plan.haul
  }

  if plan.haul == 0 or Random.below(2 * max_haul) < max_haul + plan.haul {
    rabbit.get_caught(plan, now)
    post.tell(rabbit.name, :caught(plan))
  } else {
    rabbit.come_home(plan.haul)
    post.tell(rabbit.name, :got_away(plan, rabbit.carrots))
  }
}

fn refuse(rabbit: Rabbit, edit post: Post, now: Int) {
  post.tell(rabbit.name, :not_now(rabbit.doing, rabbit.until - now))
}
