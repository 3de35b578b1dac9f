# Notes

## Rules that must always hold
1. A fox never peeks at my secret. He chooses where to throw me from my plea and the stories that he
   knows, and which rumours to believe from those stories alone.
2. A fox throws me where he believes I'll be most miserable, with no exception.
3. An incident or a rumour counts once with a fox who believes it, however many foxes retell it.
4. Once a fox has seen through a rumour, it makes no difference to where he throws any rabbit, and
   he never believes it again.
5. If I'm caught, I'm back in play within 60 seconds of the capture, by the game's clock, whatever I
   or anyone else does.
6. A capture can cost me the haul in my paws, but never the carrots that I've already brought home.
7. No other player is told my secret. They can only work it out, from gossip or from the homes that
   they're dealt.
8. Once a trick is spoiled, no fox falls for it from any rabbit until the story is forgotten. It
   makes no difference to where I land, for better or worse.
9. Whatever other players do, at least two tricks are unspoiled.
10. A refused taunt changes nothing, for me, the foxes or anyone else.
11. I can stall once in every capture, and never twice in one.
12. My stall changes nothing for a fox or any other rabbit at the moment when I type it, and no other
    player is told of it. With the same stories and the same plea, the fox chooses as he would if I
    hadn't stalled.
13. No line that I send, except `quit`, takes my rabbit out of the game.
14. Time that passed before I typed a raid, surrender, dig, spy or whisper never counts against it,
    by the game's clock.

## Other rules, which neither SPEC.md nor README.md gives

### Homes
- A rabbit gets a ground that nobody lives in whenever there is one. Once all six are taken, homes
  are shared, and it gets one of the least crowded. That holds even though the deal can give a home
  away, to someone who reconnects many times and sees what's no longer dealt.
- A shared home lasts until a rabbit digs or leaves, even once another ground is empty.
- A dig is never refused for want of room, so the new home may have to be shared.

### Captures
- A surrender takes 5 seconds, like a raid.
- A rabbit that's lying low is told the seconds that it will really wait. They're cut short only if it
  lands in its dread over 40 seconds after the capture, or fakes a howl over 50 seconds after it.
- A second `stall` before the throw is refused with the seconds left to plead. Once the rabbit is
  thrown, or if it isn't caught, `stall` gets "Not now".
- A rabbit that leaves before the fox sees what it does leaves no story.

### How a fox rates the grounds
- A fox rates misery out of 100: a howl is 100, a limp 50, and a bolt or a taunt 0.
- Reynard's and Tod's hunch is begging, Vesper's is boasting and Rufus's is shrugging. A hunch is the
  same for every rabbit.
- His trust in a trick, or in silence, is the average of his stories about it and his instinct,
  which counts as three stories: 75 for his hunch, 50 for silence and 45 otherwise.
- He rates a ground by averaging that trust with his stories of that rabbit in that ground, from its
  latest limp there onward. So one story can bear on both averages. Each is rounded down, and ties
  are broken at random. Both leave out any rumour that he has seen through.
- Bolts by any rabbits, even ones that have left, can wear every trick down below silence. That's the
  foxes learning, and it isn't spoiling.

### Meetings and spies
- The foxes meet by a rota, and `look` shows the next meeting.
- A spy hears the latest five stories that were new to either fox, and hears a spoiled trick rated 0.
- A spy hears rumours among the new stories, and in the trusts, from the very meeting where they're
  whispered. `Neither believes it.` goes by what the two foxes know as soon as they've swapped. What
  they know of the spy includes a rumour's howl only if they believe it.

### Taunts and spoiled tricks
- A taunt is the only news that other players are sent, and they aren't told its ground.
- The refusal of a taunt names the spoiled trick, and gives the seconds until it's forgotten. A rabbit
  that used no trick, or isn't at home choosing, is told that instead.
- A rabbit that lands at home while a trick is spoiled is offered only `bolt` and `howl`. It may
  still taunt if that trick is forgotten within its 15 seconds, though it isn't told when that happens.
- What matters is whether a trick is spoiled at the moment when the fox chooses. The plea is still
  accepted, and its other tricks count as usual. If he picks the spoiled trick's ground anyway, the
  story says that the rabbit never mentioned it, and bears on his trust in silence.
- Wherever a rabbit that used a spoiled trick lands, the fox doesn't remark that the ground went
  unmentioned.

### Rumours
- The refusal to whisper a spoiled trick names it, and gives the seconds until it's forgotten. A rabbit
  that isn't free is told that instead. If the trick is spoiled during the wait there's no rumour,
  and the rabbit still waits for the meeting, where it's told why.
- A whisperer is told which two foxes heard it, and overhears nothing. Nothing is announced. One that
  leaves before the meeting starts no rumour.
- Each rumour is one new story, dated at its meeting, even if it repeats one that has been seen
  through. Those of one meeting are in the alphabetical order of their rabbits, ahead of any other
  story from that second.
- A rumour that a fox believes still counts as a howl if its trick is spoiled later. He passes on a
  rumour whether or not he believes it.
- It doesn't matter whether a fox hears a rumour before or after the incident that exposes it. A howl,
  real or faked, doesn't expose it, and nor does a dig. Whoever takes the rabbit's name can expose it.

### Names and lines
- A name is 1 to 16 letters in any case, and can't be a fox's, `help` or `quit`.
- The warning about a name's past is the second line of the welcome. A player who takes its own name
  back gets it too, and nobody else is told.
- In a command, a comma, full stop, semicolon or exclamation mark counts as a space. A line with one
  directly before a digit is refused. A raid's number may be followed by `carrot` or `carrots`.
- A blank line is a `look`.
- Any line that begins with `whisper` and isn't `whisper TRICK GROUND` is refused with an example,
  even `whispering` or `whisper anywhere but the bog`.
- A line that's too long gets its one refusal when its ending arrives. Whatever is typed before that
  ending is part of it, even `quit`.

### The clock and connections
- A wait can be up to a second short, since the clock moves in whole seconds.
- After a hold-up, a name is given only once the clock has caught up. A plea, a stall, a reaction or a
  `look` is played as soon as it's read.
- A flood that slows the clock, as a whole warren can at `--speed 100`, counts as holding the server up.
- A connection is closed after a minute's silence at the name prompt, 30 minutes' silence in play, or
  falling far behind in reading. When the warren is full, one that hasn't yet sent a whole line can
  lose its place to a newcomer after 5 seconds, or sooner in a rush.
- A connection whose first bytes are a browser's (HTTP, TLS or STUN) is closed, however long its first
  line is, so that a web page can't play through its visitor's machine.
