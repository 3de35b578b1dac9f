# Notes

## Open questions about the spec
None.

## Rules that must always hold
1. A fox never peeks at my secret. It chooses from my plea, and from what it has seen or been told.
2. A fox throws me where it believes I'll be most miserable, with no exception.
3. An incident counts once with a fox, however many foxes retell it.
4. If I'm caught, I'm back in play within 60 seconds of the capture, by the game's clock, whatever I
   or anyone else does.
5. A capture can cost me the haul in my paws, but never the carrots that I've already brought home.
6. Once a trick is spoiled, no fox falls for it from any rabbit until the story is forgotten. It
   makes no difference to where I land, for better or worse.
7. No other player is told my secret. They can only work it out, from gossip or from the homes that
   they're dealt.
8. Whatever other players do, at least two tricks are unspoiled.
9. A refused taunt changes nothing, for me, the foxes or anyone else.
10. Once a fox has seen through a rumour, it makes no difference to where he throws any rabbit, and
    he never believes it again.
11. A rumour counts once at most with a fox, however many foxes retell it.
12. Whether a fox believes a rumour depends only on the stories that he knows, never on my secret.
13. I can stall once in every capture, and never twice in one.
14. A fox never holds a stall against me. With the same stories and the same plea, he chooses as he
    would if I hadn't stalled.
15. My stall changes nothing for any other rabbit at the moment when I type it, and no other player
    is told of it.
16. No line that I send, except `quit`, takes my rabbit out of the game.
17. Time that passed before I typed a raid, surrender, dig, spy or whisper never counts against it,
    by the game's clock.

## Other rules that a player would notice
- A rabbit gets a ground that nobody lives in whenever there is one. Once all six are taken, homes
  are shared, and it gets one of the least crowded. That holds even though the deal can give a home
  away, to someone who reconnects many times and sees what's no longer dealt.
- A shared home lasts until a rabbit digs or leaves, even once another ground is empty.
- Nothing is saved. The game goes on as players come and go, but ends with its server.
- A turn is 10 seconds, and a raid or a surrender takes 5. A wait can be up to a second short, since
  the clock moves in whole seconds.
- A plea, a stall, a reaction or a `look` is played as soon as it's read, even if the clock has yet to
  catch up after the server was held up.
- A flood that slows the clock, as a whole warren can at `--speed 100`, counts as holding the server
  up. So the reply to a name, a raid, a surrender, a dig, a spy or a whisper waits for the clock.
- A raid is for 5 carrots unless you say otherwise. Its chance of capture is 50%, plus 5% a carrot.
- A captive that hasn't pleaded in 30 seconds, or 45 if it has stalled, keeps silent. One that's
  thrown home bolts after 15, whether or not it stalled.
- Lying low ends 60 seconds after the capture at the latest, and the rabbit is told the seconds that
  it will really wait. That shortens it only after a stall: for a rabbit that lands in its dread over
  40 seconds after the capture, or fakes a howl over 50 seconds after it.
- A second `stall` before the throw is refused with the seconds left to plead. Once the rabbit is
  thrown, or if it isn't caught, `stall` gets "Not now".
- A plea is one line, and is final. A line that isn't understood costs nothing, and a blank one is a
  `look`.
- A fox rates misery out of 100: a howl is 100, a limp 50, and a bolt or a taunt 0.
- Each fox has a hunch about one kind of plea, which is the same for every rabbit, and which stories
  soon outweigh.
- His trust in a trick, or in silence, is the average of his stories about it and his instinct,
  which counts as three stories: 75 for his hunch, 50 for silence and 45 otherwise. Reynard's and
  Tod's hunch is begging, Vesper's is boasting and Rufus's is shrugging.
- Bolts by any rabbits, even ones that have left, can wear every trick down below silence. That's the
  foxes learning, and it isn't spoiling.
- He rates a ground by averaging that trust with his stories of that rabbit in that ground, from its
  latest limp there onward. So one story can bear on both averages. Each is rounded down, and ties
  are broken at random. Both leave out any rumour that he has seen through.
- Two foxes meet every 20 seconds, by a rota that `look` shows the next of, and swap all that they
  know. A spy hears the latest five stories that were new to either.
- Every fox forgets a story five minutes after it happened.
- A taunt reaches every fox and every player at once. A rabbit that was thrown into a ground that it
  never mentioned has no trick to spoil, so it can't taunt.
- A taunt that's typed while any trick is spoiled is refused with that trick's name, and the seconds
  until it's forgotten. A rabbit that used no trick, or isn't at home choosing, is told that instead.
- A rabbit that lands at home while a trick is spoiled is offered only `bolt` and `howl`. It may
  still taunt if that trick is forgotten within its 15 seconds, though it isn't told when that happens.
- A trick that's spoiled at the moment when the fox chooses counts as unsaid. The plea is still
  accepted, and its other tricks count as usual. If he picks that ground anyway, the rabbit never
  mentioned it: the story says so, it bears on his trust in silence, and the rabbit can't taunt.
- A player who uses a spoiled trick is told, with the throw, that the fox paid it no heed. Wherever
  that rabbit lands, the fox doesn't remark that the ground went unmentioned.
- A spy hears a spoiled trick rated 0.
- Any line that begins with `whisper` and isn't `whisper TRICK GROUND` is refused with an example,
  even `whispering` or `whisper anywhere but the bog`.
- Whispering a spoiled trick is refused with its name, and the seconds until it's forgotten. A rabbit
  that isn't free is told that instead. If the trick is spoiled during the wait there's no rumour,
  and the rabbit still waits for the meeting, where it's told why.
- A whisperer is told which two foxes heard it, and overhears nothing. Nothing is announced. One that
  leaves before the meeting starts no rumour.
- Each rumour is one new story, dated at its meeting, even if it repeats one that has been seen
  through. Those of one meeting are in the alphabetical order of their rabbits, ahead of any other
  story from that second.
- A rumour that a fox believes still counts as a howl if its trick is spoiled later. He passes on a
  rumour whether or not he believes it.
- It doesn't matter whether a fox hears a rumour before or after the incident that exposes it. An
  incident from before the rumour doesn't expose it, and nor does a howl, real or faked, or a dig.
- A spy hears rumours among the new stories, and in the trusts, from the very meeting where they're
  whispered. `Neither believes it.` goes by what the two foxes know as soon as they've swapped. What
  they know of the spy includes a rumour's howl only if they believe it.
- Digging always changes both your home and your dread. It's never refused for want of room, so the
  new home may have to be shared.
- Foxes know a rabbit by its name, so whoever takes a name also takes its reputation, and can expose
  the rumours about it. A rabbit that leaves before the fox sees what it does leaves no story.
- The warning about a name's past is the second line of the welcome. A player who takes its own name
  back gets it too. If the server was held up, a name is given once the clock has caught up.
- In a command, a comma, full stop, semicolon or exclamation mark counts as a space. A line with one
  directly before a digit is refused. A raid's number may be followed by `carrot` or `carrots`.
- A name is 1 to 16 letters in any case, and can't be a fox's, `help` or `quit`.
- A line that's too long gets its one refusal when its ending arrives. Whatever is typed before that
  ending is part of it, even `quit`.
- A connection is closed after a minute's silence at the name prompt, 30 minutes' silence in play, or
  falling far behind in reading. When the warren is full, one that hasn't yet sent a whole line can
  lose its place to a newcomer after 5 seconds, or sooner in a rush.
- A connection whose first bytes are a browser's (HTTP, TLS or STUN) is closed, however long its first
  line is, so that a web page can't play through its visitor's machine.
