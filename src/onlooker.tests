// A plain model that follows a game by its news alone, as the players do, and works out what each
// fox must know and choose. It's written from README.md and NOTES.md, and calls none of the game's
// rules.
import ./fox { Fox }
import ./gossip { Gossip, Meeting, Reputation }
import ./ground { Ground }
import ./news { News, Post }
import ./plea { Manner, Plea, Trick }
import ./rabbit { Raid }
import ./secret { Secret }
import ./skulk { Throw }
import ./story { Outcome, Story }

pub data Onlooker {
  now: Int = 0,
  players: Map<Text, Onlooked> = Map(),
  missed_stories: Int = 0,       // how many there were before it began to watch
  outcomes: List<Outcome> = [],  // of every incident since
  rumours: Int = 0,              // how many have been started since
  tales: List<Tale> = [],        // the incidents and rumours of the last five minutes, in order
  swapped: List<Story> = [],     // what was new to either fox at the latest meeting
}

pub data Onlooked {
  secret: Secret,
  carrots: Int = 0,
  capture: Capture? = none,
  whisper: (Trick, Ground)? = none,
}

pub data Capture {
  raid: Raid,
  at: Int,
  throw: Throw? = none,
  stage_ends: Int,
  has_stalled: Bool = false,
}

pub data Tale { story: Story, known_to: Set<Fox> }

const pairs: List<List<Fox>> = [
  [:reynard, :tod],
  [:vesper, :rufus],
  [:reynard, :vesper],
  [:tod, :rufus],
  [:reynard, :rufus],
  [:tod, :vesper],
]

fn pair_at(time: Int) -> List<Fox> { pairs[(time / 20 - 1) % 6] }

pub fn Onlooker.known_to(self, fox: Fox) -> List<Story> {
  @tales.filter(tale => tale.known_to.has(fox)).map(tale => tale.story)
}

// Follows one second of the clock, in which any captive that's thrown has kept silent.
pub fn Onlooker.read_tick(edit self, post: Post) {
  @now += 1
  oldest = @now - 299
  @tales.retain(tale => tale.story.at >= oldest)
  if @now % 20 == 0 {
    pair = pair_at(@now)
    @swapped.clear()
    for edit tale in @tales {
      if pair.count(fox => tale.known_to.has(fox)) == 1 {
        @swapped.push(tale.story)
        tale.known_to.extend(pair)
      }
    }

    for name in @players.keys().sorted() { @end_whisper(name, post) }
  }

  for letter in post.letters {
    if letter.to is :player(name)
        and letter.news is :thrown(_, _, _) | :bolted(_, _, _) | :recovered {
      expect @players[name].capture?.stage_ends == @now
    }
  }

  @read(post, Plea {})
}

// The news doesn't repeat what a rabbit means to whisper, so the onlooker is told that too.
pub fn Onlooker.read_whisper(edit self, post: Post, name: Str, trick: Trick, ground: Ground) {
  [reply] = post.letters else panic("a whisper gets one reply")
  expect reply.to == :player(name)
  if reply.news is :not_now(doing, _) {
    expect doing != :nothing
  } else if @taunts().first_where(story => story.manner == trick) is some(taunt) {
    expect reply.news == :whisper_refused(trick, taunt.at + 300 - @now)
  } else {
    :hid_to_whisper(meeting, seconds) = reply.news else panic("the rabbit didn't hide")
    expect seconds == 20 - @now % 20
    check_meeting(meeting, @now + seconds)
    @players[name].whisper = (trick, ground)
  }
}

// Follows a stall, whose reply the onlooker works out from the capture so far.
pub fn Onlooker.read_stall(edit self, post: Post, name: Str) {
  [reply] = post.letters else panic("a stall gets one reply")
  expect reply.to == :player(name)
  if edit @players[name].capture is some(capture) and capture.throw is none {
    seconds_left = capture.at + 45 - @now
    if capture.has_stalled {
      expect reply.news == :already_stalled(seconds_left)
    } else {
      expect reply.news == :stalled(capture.raid.fox, seconds_left)
      capture.stage_ends += 15
      capture.has_stalled = true
    }
  } else {
    expect reply.news is :not_now(_, _)
  }
}

fn Onlooker.end_whisper(edit self, name: Str, post: Post) {
  (manner, ground) = @players[name].whisper.take() else return
  pair = pair_at(@now)
  meeting = Meeting { first: pair[0], second: pair[1], at: @now }
  told = post.letters.filter(letter => letter.to == :player(name)).map(letter => letter.news)
  if is_spoiled(@taunts(), manner) {
    expect told == [:whispered_in_vain(meeting, manner)]
    return
  }

  expect told == [:whispered(meeting)]
  story = Story {
    id: @next_id(),
    at: @now,
    witness: none,
    rabbit: name,
    manner,
    ground,
    outcome: :howled,
  }

  @tales.push(Tale { story, known_to: Set.of(pair) })
  @swapped.push(story)
  @rumours += 1
}

fn Onlooker.next_id(self) -> Int { @missed_stories + @outcomes.size + @rumours }

// Follows one change to the game, in which any captive that's thrown has made this plea.
pub fn Onlooker.read(edit self, post: Post, plea: Plea) {
  for letter in post.letters {
    if letter.to is :player(name) { @hear(name, letter.news, plea) }
  }

  for _, player in @players {
    capture = player.capture else continue
    expect @now < capture.stage_ends <= capture.at + 60
    expect capture.has_stalled or capture.stage_ends < capture.at + 60
  }
}

fn Onlooker.hear(edit self, name: Str, news: News, plea: Plea) {
  if news is :welcomed(_, secret, seconds_remembered) {
    latest = @tales.last_where(tale => tale.story.rabbit == name)
    expect seconds_remembered == latest.map(tale => tale.story.at + 300 - @now)
    @players[name] = Onlooked { secret }
  }

  var player = copy @players[name]
  match news {
    :moved_in(secret) => player.secret = secret
    :looked(view) => expect view.rabbit.name == name and view.rabbit.carrots == player.carrots
    :hid(meeting, seconds) => {
      expect seconds == 20 - @now % 20
      check_meeting(meeting, @now + seconds)
    }
    :overheard(heard, reputation) => @check_gossip(name, heard, reputation)
    :got_away(raid, total) => player.gain(raid.haul, total)
    :caught(raid) => {
      expect player.capture is none
      player.capture = Capture { raid, at: @now, stage_ends: @now + 30 }
    }
    else => if player.capture is not none { @follow_capture(name, edit player, news, plea) }
  }

  @players[name] = player
}

fn Onlooker.follow_capture(edit self, name: Str, edit player: Onlooked, news: News, plea: Plea) {
  var capture = copy (player.capture else panic("it's a captive"))
  Secret { home, dread } = copy player.secret
  match news {
    :thrown(throw, recalls_howl, _) => {
      expect capture.throw is none and throw.fox == capture.raid.fox and throw.rabbit == name
      @check_choice(throw, plea, recalls_howl)
      capture.throw = throw
    }
    :landed_home(_, _, may_taunt) => {
      expect capture.throw?.ground == home and may_taunt == @may_taunt(capture)
      capture.stage_ends = @now + 15
    }
    :limped(_, seconds) => {
      expect capture.throw?.ground != home and capture.throw?.ground != dread
      @record(capture, :limped)
      capture.lie_low(@now, 10, told: seconds)
    }
    :howled(_, seconds) => {
      expect capture.throw?.ground == dread
      @record(capture, :howled)
      capture.lie_low(@now, 20, told: seconds)
    }
    :pretended(_, _, seconds) => {
      @record(capture, :howled)
      capture.lie_low(@now, 10, told: seconds)
    }
    :bolted(_, _, total) => {
      @record(capture, :bolted)
      player.gain(capture.raid.haul, total)
    }
    :taunted(_, _, total) => {
      expect @may_taunt(capture)
      @record(capture, :taunted)
      player.gain(2 * capture.raid.haul, total)
    }
    :nothing_to_reveal => expect capture.throw?.manner == Manner.silence
    :still_spoiled(trick, seconds) => {
      expect capture.throw?.manner != Manner.silence
      expect @taunts().map(taunt => (taunt.manner, taunt.at + 300)) == [(trick, @now + seconds)]
    }
    else => {}
  }

  is_over = news is :recovered | :bolted(_, _, _) | :taunted(_, _, _)
  player.capture = if is_over { none } else { capture }
}

// Only a rabbit that has stalled is ever let off early.
fn Capture.lie_low(edit self, now: Int, seconds: Int, told: Int) {
  @stage_ends = if @has_stalled and now + seconds > @at + 60 { @at + 60 } else { now + seconds }
  expect told == @stage_ends - now
}

fn Onlooker.taunts(self) -> List<Story> {
  @tales.map(tale => tale.story).filter(story => story.outcome == :taunted)
}

fn Onlooker.may_taunt(self, capture: Capture) -> Bool {
  capture.throw?.manner != Manner.silence and @taunts().is_empty()
}

fn Onlooked.gain(edit self, carrots: Int, total: Int) {
  @carrots += carrots
  expect @carrots == total
}

fn Onlooker.record(edit self, capture: Capture, outcome: Outcome) {
  Throw { fox, rabbit, manner, ground } = capture.throw else panic("there was no throw")
  id = @next_id()
  @tales.push(Tale {
    story: Story { id, at: @now, witness: fox, rabbit, manner, ground, outcome },
    known_to: if outcome == :taunted { Set.of(Fox.all) } else { Set.of([fox]) },
  })

  @outcomes.push(outcome)
}

fn Onlooker.check_choice(self, throw: Throw, plea: Plea, recalls_howl: Bool) {
  known = believed(@known_to(throw.fox))
  ratings = Ground.all.map(ground => {
    rating(known, throw.fox, throw.rabbit, heard_as(known, plea, ground), ground)
  })

  expect ratings[Int(throw.ground)] == ratings.max()
  expect throw.manner == heard_as(known, plea, throw.ground)
  there = since_limp(known, throw.rabbit, throw.ground)
  expect recalls_howl == there.any(story => story.outcome == :howled)
}

fn check_meeting(meeting: Meeting, at: Int) {
  expect meeting.at == at and [meeting.first, meeting.second] == pair_at(at)
}

fn Onlooker.check_gossip(self, spy: Str, heard: Gossip, reputation: Reputation) {
  check_meeting(heard.meeting, @now)
  expect heard.swapped == @swapped.size
    and heard.latest.map(retold => retold.story) == @swapped.last_items(5)
  expect heard.opinions.map(opinion => opinion.fox) == pair_at(@now)
  for opinion in heard.opinions {
    // The foxes meet, and hear rumours, before anything else happens in that second.
    stories = @known_to(opinion.fox).filter(story => story.at < @now or story.witness is none)
    known = believed(stories)
    for retold in heard.latest { expect retold.is_believed == known.has(retold.story) }
    trusts = Manner.all.map(manner => {
      (manner, if is_spoiled(known, manner) { 0 } else { trust(known, opinion.fox, manner) })
    })

    expect opinion.trusts == trusts.sorted_by(((_, trusted)) => -trusted)
    about_spy = known.filter(story => story.rabbit == spy)
    expect reputation == Set.of(about_spy.map(story => (story.outcome, story.ground)))
  }
}

fn is_spoiled(known: [Story], manner: Manner) -> Bool {
  known.any(story => story.outcome == :taunted and story.manner == manner)
}

// `known` is in order, so what follows a rumour in it came later.
fn believed(known: [Story]) -> List<Story> {
  var kept = List<Story>()
  for at, story in known {
    is_exposed = story.witness is none and known[at..].any(later => {
      later.rabbit == story.rabbit
        and later.ground == story.ground
        and later.outcome is :bolted | :taunted | :limped
    })

    if not is_exposed { kept.push(story) }
  }

  kept
}

fn heard_as(known: [Story], plea: Plea, ground: Ground) -> Manner {
  for (trick, place) in [
    (Manner.beg, plea.beg),
    (Manner.boast, plea.boast),
    (Manner.shrug, plea.shrug),
  ] {
    if place == ground and not is_spoiled(known, trick) { return trick }
  }

  :silence
}

fn trust(known: [Story], fox: Fox, manner: Manner) -> Int {
  instinct = match (fox, manner) {
    (:reynard | :tod, :beg) | (:vesper, :boast) | (:rufus, :shrug) => 75
    (_, :silence) => 50
    else => 45
  }

  average(List.filled(3, instinct), known.filter(story => story.manner == manner))
}

fn rating(known: [Story], fox: Fox, rabbit: Str, manner: Manner, ground: Ground) -> Int {
  average([trust(known, fox, manner)], since_limp(known, rabbit, ground))
}

fn since_limp(known: [Story], rabbit: Str, ground: Ground) -> List<Story> {
  there = known.filter(story => story.rabbit == rabbit and story.ground == ground)
  since = there.find_last_where(story => story.outcome == :limped) else 0
  copy there[since..]
}

fn average(others: [Int], stories: [Story]) -> Int {
  howls = stories.count(story => story.outcome == :howled)
  limps = stories.count(story => story.outcome == :limped)
  (others.sum() + 100 * howls + 50 * limps) / (others.size + stories.size)
}
