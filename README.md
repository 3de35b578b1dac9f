# Anywhere but the Briars

A bluffing game for up to 200 rabbits, played over TCP with a plain line-by-line client. Raid a
garden, get caught, and talk the fox into throwing you into the ground where you secretly live. The
four foxes learn from what happens next, and swap stories, so every trick wears out, unless you
plant some stories of your own.

## Running it

    stet build
    tmp/main --listen 127.0.0.1:7777

Connect with any line client, such as `nc 127.0.0.1 7777`, give a name, and type `help`. With
`--speed 2` the game's clock runs twice as fast. Nothing is saved.

One address can hold all 200 places if it's on the server's own machine or a private network, and up
to 150 if it's on the Internet. A connection keeps its place by sending a line now and then, even at
the name prompt.

If your connection drops, your rabbit leaves the game and its carrots are gone, just as if you'd quit.
Coming back under the same name doesn't restore them.

## Playing

You're told your home and the ground that you dread, out of briars, bog, nettles, scree, gorse and
thistles. Whoever has brought home the most carrots leads.

Foxes know you by your name. If any of them knows a story or a rumour about an earlier rabbit of that
name, they'll mistake you for it. Your welcome then says so, with the seconds until the last such story
is forgotten.

| When you're | Type | To |
|-|-|-|
| free | `raid manor 10` | go for 1 to 10 carrots at the manor, cottage, abbey or mill |
| | `spy` | overhear the next two foxes to meet: their stories, and which pleas they believe |
| | `whisper shrug bog` | start a rumour with the next two foxes to meet, about one trick and one ground |
| | `surrender tod` | get caught with nothing to lose, to plant a story |
| | `dig` | spend a turn moving to a new secret home, with a new dread |
| caught | `beg bog boast gorse shrug scree` | plead, with any of the three tricks, each on one ground |
| | `hush` | say nothing |
| | `stall` | get 15 more seconds to plead, once in each capture |
| thrown home | `bolt` | keep your haul, and let the fox see that he's been had |
| | `howl` | give up your haul and a turn, so that he trusts the plea and throws you there again |
| | `taunt` | double your haul, and spoil that trick for the whole warren for five minutes, if none is spoiled |
| doing anything | `look`, `who`, `help`, `quit` | see how things stand, the scores or the rules, or leave |

Any other ground costs you the haul and a turn, and the one that you dread costs two turns. A fox
remembers where you bolted and where you howled, so outrun the gossip, or dig.

You have 30 seconds to plead, and `stall` makes that 45, however early or late you type it. It works
after a surrender too. It's free, makes no story, and nobody else is told. The fox goes by what he
knows as he throws, including whatever he has heard or forgotten meanwhile. You're always back in play
within 60 seconds of a capture, by the game's clock, so after a long stall your lost turns may be cut
short.

One trick is spoiled at a time. Until it's forgotten every taunt is refused, even one about that same
trick. A refusal costs nothing, and you may still react in what's left of your 15 seconds.

A spoiled trick counts as unsaid, and you're told that the fox paid it no heed. He may still pick
that ground, from what he remembers or in a tie, and then you have nothing to taunt him about.

`whisper TRICK GROUND` takes `beg`, `boast` or `shrug`, unless it's spoiled, and any ground. You hide
until the next meeting, where both foxes hear that you used that trick about that ground, were thrown
there, and howled. The rumour is passed on and forgotten like any story. A fox who believes it counts
it as a real howl, so he trusts that trick more from any rabbit, and thinks that you hate that ground.

He sees through it, for good, once he knows that you've since bolted, taunted or limped in that
ground, whatever you pleaded. Each fox goes by his own stories, so one who hasn't heard of that can
still be fooled. A spy hears a rumour as "They say that...", and is told if neither fox believes it.

In a command, a comma, full stop, semicolon or exclamation mark counts as a space, so `Anywhere but
the briars!` is `beg briars`. A line with one directly before a digit is refused. A raid's number may
be followed by `carrot` or `carrots`.

A line of over 256 bytes, not counting its ending, is refused whole, at the name prompt too. It costs
nothing, and your news still arrives while it's unfinished.

If the server is held up, the game then catches up with the time that it lost. A raid, surrender, dig,
spy or whisper that you typed meanwhile begins after that, and has all of its time. Whether you're free,
and which meeting is next, go by that moment. But the lost time counts against a capture or a wait that
had already begun, so a captive can miss its chance to plead, stall or react.

## How far it's checked

### Proved
The rules below are proved. These parts of the game, which many of them rely on, are only tested:
- Understanding what you type, wording the reply, and sending it to the right player.
- The carrots that a bolt or a taunt pays, the time that a limp or a howl should cost, and the 15
  seconds to react. That goes for a capture with a stall too.

The fox's choice:
- Where a rabbit lands depends only on what its captor remembers, its name, its plea and one roll of
  the dice. Its secret has no part in the choice.
- The plea comes from the line that the rabbit's own player has just sent. With no plea in 30
  seconds, or 45 after a stall, the rabbit keeps silent.
- Of all six grounds, the fox picks one that he rates as the most miserable, by the formula in
  NOTES.md. That tied grounds are equally likely is tested, for every possible tie.
- A trick that's spoiled when he chooses makes no difference to where the rabbit lands, even in a
  tie, or to the story that he tells. He goes by the plea's other tricks as they were said.

The stories:
- A throw makes exactly one story, with the right fox, rabbit, trick, ground, outcome and time. After
  a throw home, the story waits until the rabbit reacts or runs out of time. If the rabbit leaves the
  game first, there's no story.
- What a fox knows changes only by a throw that he made, a taunt, a meeting or forgetting. Two foxes
  who meet end up with each other's stories and that meeting's rumours, and nothing else. Who meets
  when is only tested.
- An incident or a rumour counts once at most with a fox, however often he hears it. Every fox who
  knows a story knows the same version.
- Every fox who knows a story keeps it until five minutes after it happened, and then all forget it
  together. Only a taunt spoils a trick, and it does so with all four foxes for those five minutes.
- At least two tricks are always unspoiled.
- A rabbit that's been thrown home can taunt if the fox heeded its trick about that very ground, and
  no trick is spoiled. Any other taunt is refused, changes no rabbit and no fox, and isn't announced.
  Whether `taunt` is offered is only tested.

The rumours:
- A free rabbit may whisper any trick that isn't spoiled, and waits 20 seconds at most. Whispering a
  spoiled trick changes no rabbit and no fox.
- Each rabbit that's still waiting at the meeting starts exactly one rumour, unless its trick is
  spoiled by then. It has the right rabbit, trick, ground and time, and just those two foxes hear it.
  The order of a meeting's rumours, and what a whisperer or a spy is told, are only tested.
- A fox believes a rumour that he has heard, unless he knows of a later bolt, taunt or limp by that
  rabbit in that ground. No secret has a part in that. While he believes it, it counts as a howl in
  his trust and his ratings. His remark as he throws is only tested.
- Once he has seen through a rumour he never believes it again, and throws every rabbit just where he
  would if he'd never heard it, even in a tie.

Stalling:
- In every capture, a rabbit that hasn't been thrown may stall once. That adds exactly 15 seconds to
  plead, and takes nothing from its carrots or the haul in its paws. A second stall, or one at any
  other time, changes no rabbit and no fox.
- A stall changes no fox and no other rabbit, and only its own rabbit is told. The fox then chooses
  from his stories and the plea just as he would have without it. The seconds that the rabbit is
  told it has left are only tested.
- A lost turn is cut short only after a stall, and only to end the capture at 60 seconds.

The rabbits:
- A captive is free again within 60 seconds of its capture, by the game's clock, even if it stalls.
  No move changes that clock, and a free rabbit may always raid, dig or spy. That the clock keeps up
  with the real one is only tested.
- A rabbit never loses the carrots that it has brought home, unless it leaves. One rabbit's joining,
  moving or leaving changes no other rabbit.
- The roll for being caught has the odds in NOTES.md, if the dice are fair. That every raid is
  settled by that roll is only tested, at every haul.
- The reply to your move, even a refusal, doesn't depend on any other rabbit's secret. Your news is
  addressed to you alone. Only a taunt is announced, and without its ground. But a player can still
  work out secrets from gossip, or from the homes that it's dealt, which can give away another
  rabbit's home exactly (see NOTES.md).
- A newcomer is warned just when some fox knows a story or a rumour about its name, believed or not,
  and is given the exact seconds until the last is forgotten. Nobody else is told.
- A rabbit that digs keeps neither its home nor its dread.
- A home that's dealt is one of the least crowded on offer. Listing who lives where, and moving the
  rabbit into the very home that was dealt, are only tested.

### Only tested
- Random games, and eighteen long ones, are followed by a plain model that sees only the players'
  news. It checks each fox's stories and choices, the rota, the length of each stage of a capture,
  the rewards, the offer and refusal of taunts, what comes of each whisper and each stall, the
  warning about a name's past, and all that a spy hears.
- Half of those games begin a year into the clock, after a million incidents, with a million carrots
  for each rabbit. So do examples of a getaway, of each way that a silent captive can land, and of a
  story's spreading and being forgotten.
- test/captives.py holds four captures with no stall to 60 real seconds, in a full server where 150
  clients flood it and 46 stop reading, and which is frozen for 22 seconds. A stalled capture that
  takes its whole minute is timed on a simulated clock. test/crowd.py plays a full warren, has it
  whisper about 3,000 rumours, and then has every rabbit stall.
- Every command is tried with generated punctuation around its words.
- Generated lines, of any bytes and in any pieces, check that only `quit` takes a rabbit out of the
  game, and that a long line gets one refusal and isn't played. test/long_line.py sends lines of up to
  100 MB, and checks that the server's memory doesn't grow with them.
- Generated hold-ups check that a raid, surrender, dig, spy or whisper begins after the lost time, and
  examples that a name's warning allows for it. test/held_up.py freezes a full, flooded server while
  190 players type a raid.
- Examples cover the commands, the wording, a connection's limits, and that a bystander is sent none
  of another player's news.

### Checked at run time
It's proved that the rules don't panic as a second passes, except in the eight small functions that
`Warren.tick` lists. They're listed because a time or a count could overflow, far beyond any real
game, but the proof would overlook any other panic in them too, so the year-old games above test all
eight. They keep their checks at run time, as does the rest of the program. A failed check would end
the one connection, or the server if it came in the clock's step, which includes wording and
delivering that second's news.
