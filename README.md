# Anywhere but the Briars

This is a bluffing game for up to 200 players, each of whom is a rabbit with a secret home. You raid a
garden, get caught, and talk the fox into throwing you into the very ground where you live. Whoever has
brought home the most carrots leads. The four foxes learn from what happens after each throw, and they
swap stories, so every trick wears out unless you plant some stories of your own.

## Starting and connecting

Build the server and start it:

    stet build
    tmp/main --listen 127.0.0.1:7777

Each player then connects with any line-by-line TCP client:

    nc 127.0.0.1 7777

To make the game's clock run twice as fast, start the server with `--speed 2`. The speed can be 1 to 100.

## Your first capture

This is a session on a fresh server. You type the four lines that begin with `>`, leaving out that mark.
The fox catches you five seconds after you set out.

    ANYWHERE BUT THE BRIARS
    Steal carrots, get caught, and talk the fox into throwing you home.
    What's your name, rabbit?
    > Hazel
    Welcome, Hazel. You're at home in the briars, and you dread the nettles.
    Try: raid manor 10. Or type help.
    > raid manor 10
    You creep into the manor garden for 10 carrots...
    SNAP! Reynard has you by the ears. He always liked to hear a rabbit beg.
    "Now, where would you hate to be thrown?" He eyes the briars, bog, nettles, scree, gorse, thistles.
    You have 30s to beg, boast or shrug, as in: beg bog boast gorse
    Need longer? Type stall, once, for 15s more.
    > beg briars
    "Anywhere but there? Then there it is," says Reynard, and flings you into the briars.
    Home sweet home! But Reynard is watching. You have 15s to choose:
      bolt   keep 10 carrots, and let him see that he's been had
      howl   give up your haul and a turn, and he'll think that you hate it here
      taunt  make it 20 carrots, and spoil begging for the whole warren
    > bolt
    You bolt, and Reynard sees that he's been had. You bring home 10 carrots, and have 10.

Homes are dealt at random, so your welcome will probably name two other grounds in place of `briars` and
`nettles`. Type your own home after `beg`, and Reynard flings you there. Every other word will be the same.

He has now seen you bolt, so the same plea won't fool him next time, and he'll soon tell the others.

## How to play

| When you're | Type | To |
|-|-|-|
| free | `raid manor 10` | go for 1 to 10 carrots at the manor, cottage, abbey or mill |
| caught | `beg bog`, `boast bog` or `shrug bog` | plead, with one of the three tricks |
| | `hush` | say nothing |
| | `stall` | get 15 more seconds to plead |
| thrown home | `bolt` | keep your haul, and let the fox see that he's been had |
| | `howl` | give up your haul and a turn, so that he trusts the plea and throws you there again |
| | `taunt` | double your haul, and spoil that trick for the whole warren |
| free | `spy` | overhear the next two foxes to meet, and learn which pleas they believe |
| | `whisper shrug bog` | start a rumour with the next two foxes to meet |
| | `surrender tod` | get caught with nothing to lose, to plant a story |
| | `dig` | spend a turn moving to a new secret home, with a new dread |
| doing anything | `look`, `who`, `help` or `quit` | see how things stand, the scores or the rules, or leave |

### Raiding and pleading
A raid takes 5 seconds, and is for 5 carrots unless you say otherwise. Your chance of being caught is
50%, plus 5% for each carrot, so a raid for 10 always ends in a capture.

The fox then throws you wherever he thinks you'll be most miserable, out of the briars, bog, nettles,
scree, gorse and thistles. You have 30 seconds to plead, or you keep silent. A plea is one line, and is
final. It can use each trick on a different ground, as in `beg bog boast gorse shrug scree`.

If you land at home, you have 15 seconds to react, or you bolt. Any other ground makes you limp, which
costs the haul and a turn of 10 seconds. The one that you dread makes you howl, which costs the haul and
two turns.

Once in each capture, even after a surrender, `stall` makes your 30 seconds 45, however early or late
you type it. It's free, it makes no story, and nobody else is told. The fox goes by what he knows as he
throws, including whatever he has heard or forgotten meanwhile. You're always back in play within 60
seconds of a capture, by the game's clock, so after a long stall your lost turns may be cut short.

### What the foxes learn
Each fox starts with a hunch about one trick, and hints at it as he catches you. What he sees after each
throw becomes a story, which changes how far he trusts that trick from any rabbit, and what he thinks of
you in that ground. Two foxes meet every 20 seconds and swap all that they know, so outrun the gossip,
or dig. They all forget a story five minutes after it happened.

Foxes know you by your name. If any of them knows a story or a rumour about an earlier rabbit of that
name, they'll mistake you for it. Your welcome then says so, with the seconds until the last such story
is forgotten.

### Taunting
You can taunt only about a trick that got you home. Every fox and every player hears of it at once, and
the trick is spoiled for five minutes. One trick is spoiled at a time, so until it's forgotten every
taunt is refused, even one about that same trick. A refusal costs nothing, and you may still react in
what's left of your 15 seconds.

A spoiled trick counts as unsaid, and you're told that the fox paid it no heed. He may still pick that
ground, from what he remembers or in a tie, and then you have nothing to taunt him about.

### Whispering
`whisper TRICK GROUND` takes any trick that isn't spoiled, and any ground. You hide until the next
meeting, where both foxes hear that you used that trick about that ground, were thrown there, and
howled. The rumour is passed on and forgotten like any story. A fox who believes it counts it as a real
howl, so he trusts that trick more from any rabbit, and thinks that you hate that ground.

He sees through it, for good, once he knows that you've since bolted, taunted or limped in that ground,
whatever you pleaded. Each fox goes by his own stories, so one who hasn't heard of that can still be
fooled. A spy hears a rumour as "They say that...", and is told if neither fox believes it.

### Typing
You can type a command as a sentence, so `Anywhere but the briars!` is `beg briars`. A line that isn't
understood costs nothing, so just try again.

## Limits

- Nothing is saved. The game goes on as players come and go, but it ends with its server.
- If your connection drops, your rabbit leaves the game and its carrots are gone, just as if you'd quit.
  Coming back under the same name doesn't restore them.
- If the server is held up, the game then catches up with the time that it lost. A raid, surrender, dig,
  spy or whisper that you typed meanwhile begins after that, and has all of its time. Whether you're
  free, and which meeting is next, go by that moment. But the lost time counts against a capture or a
  wait that had already begun, so a captive can miss its chance to plead, stall or react.
- A line of over 256 bytes, not counting its ending, is refused whole, at the name prompt too. It costs
  nothing, and your news still arrives while it's unfinished.
- One address can hold all 200 places if it's on the server's own machine or a private network, and up
  to 150 if it's on the Internet. A connection keeps its place by sending a line now and then, even at
  the name prompt.

## How far it's checked

### Proved
The rules below are proved. These parts of the game, which many of them rely on, are only tested:
- Understanding what you type, wording the reply, and sending it to the right player.
- The carrots that a bolt or a taunt pays, the time that a limp or a howl should cost, and the 15
  seconds to react. That goes for a capture with a stall too.

The fox's choice:
- Where a rabbit lands depends only on what its captor remembers, its name, its plea and one roll of
  the dice. Its secret has no part in the choice.
- The plea comes from the line that the rabbit's own player has just sent. With no plea in 30
  seconds, or 45 after a stall, the rabbit keeps silent.
- Of all six grounds, the fox picks one that he rates as the most miserable, by the formula in
  NOTES.md. That tied grounds are equally likely is tested, for every possible tie.
- A trick that's spoiled when he chooses makes no difference to where the rabbit lands, even in a
  tie, or to the story that he tells. He goes by the plea's other tricks as they were said.

The stories:
- A throw makes exactly one story, with the right fox, rabbit, trick, ground, outcome and time. After
  a throw home, the story waits until the rabbit reacts or runs out of time. If the rabbit leaves the
  game first, there's no story.
- What a fox knows changes only by a throw that he made, a taunt, a meeting or forgetting. Two foxes
  who meet end up with each other's stories and that meeting's rumours, and nothing else. Who meets
  when is only tested.
- An incident or a rumour counts once at most with a fox, however often he hears it. Every fox who
  knows a story knows the same version.
- Every fox who knows a story keeps it until five minutes after it happened, and then all forget it
  together. Only a taunt spoils a trick, and it does so with all four foxes for those five minutes.
- At least two tricks are always unspoiled.
- A rabbit that's been thrown home can taunt if the fox heeded its trick about that very ground, and
  no trick is spoiled. Any other taunt is refused, changes no rabbit and no fox, and isn't announced.
  Whether `taunt` is offered is only tested.

The rumours:
- A free rabbit may whisper any trick that isn't spoiled, and waits 20 seconds at most. Whispering a
  spoiled trick changes no rabbit and no fox.
- Each rabbit that's still waiting at the meeting starts exactly one rumour, unless its trick is
  spoiled by then. It has the right rabbit, trick, ground and time, and just those two foxes hear it.
  The order of a meeting's rumours, and what a whisperer or a spy is told, are only tested.
- A fox believes a rumour that he has heard, unless he knows of a later bolt, taunt or limp by that
  rabbit in that ground. No secret has a part in that. While he believes it, it counts as a howl in
  his trust and his ratings. His remark as he throws is only tested.
- Once he has seen through a rumour he never believes it again, and throws every rabbit just where he
  would if he'd never heard it, even in a tie.

Stalling:
- In every capture, a rabbit that hasn't been thrown may stall once. That adds exactly 15 seconds to
  plead, and takes nothing from its carrots or the haul in its paws. A second stall, or one at any
  other time, changes no rabbit and no fox.
- A stall changes no fox and no other rabbit, and only its own rabbit is told. The fox then chooses
  from his stories and the plea just as he would have without it. The seconds that the rabbit is
  told it has left are only tested.
- A lost turn is cut short only after a stall, and only to end the capture at 60 seconds.

The rabbits:
- A captive is free again within 60 seconds of its capture, by the game's clock, even if it stalls.
  No move changes that clock, and a free rabbit may always raid, dig or spy. That the clock keeps up
  with the real one is only tested.
- A rabbit never loses the carrots that it has brought home, unless it leaves. One rabbit's joining,
  moving or leaving changes no other rabbit.
- The roll for being caught has the odds in NOTES.md, if the dice are fair. That every raid is
  settled by that roll is only tested, at every haul.
- The reply to your move, even a refusal, doesn't depend on any other rabbit's secret. Your news is
  addressed to you alone. Only a taunt is announced, and without its ground. But a player can still
  work out secrets from gossip, or from the homes that it's dealt, which can give away another
  rabbit's home exactly (see NOTES.md).
- A newcomer is warned just when some fox knows a story or a rumour about its name, believed or not,
  and is given the exact seconds until the last is forgotten. Nobody else is told.
- A rabbit that digs keeps neither its home nor its dread.
- A home that's dealt is one of the least crowded on offer. Listing who lives where, and moving the
  rabbit into the very home that was dealt, are only tested.

### Only tested
- Random games, and eighteen long ones, are followed by a plain model that sees only the players'
  news. It checks each fox's stories and choices, the rota, the length of each stage of a capture,
  the rewards, the offer and refusal of taunts, what comes of each whisper and each stall, the
  warning about a name's past, and all that a spy hears.
- Half of those games begin a year into the clock, after a million incidents, with a million carrots
  for each rabbit. So do examples of a getaway, of each way that a silent captive can land, and of a
  story's spreading and being forgotten.
- test/captives.py holds four captures with no stall to 60 real seconds, in a full server where 150
  clients flood it and 46 stop reading, and which is frozen for 22 seconds. A stalled capture that
  takes its whole minute is timed on a simulated clock. test/crowd.py plays a full warren, has it
  whisper about 3,000 rumours, and then has every rabbit stall.
- Every command is tried with generated punctuation around its words.
- Generated lines, of any bytes and in any pieces, check that only `quit` takes a rabbit out of the
  game, and that a long line gets one refusal and isn't played. test/long_line.py sends lines of up to
  100 MB, and checks that the server's memory doesn't grow with them.
- Generated hold-ups check that a raid, surrender, dig, spy or whisper begins after the lost time, and
  examples that a name's warning allows for it. test/held_up.py freezes a full, flooded server while
  190 players type a raid.
- Examples cover the commands, the wording, a connection's limits, and that a bystander is sent none
  of another player's news.

### Checked at run time
It's proved that the rules don't panic as a second passes, except in the eight small functions that
`Warren.tick` lists. They're listed because a time or a count could overflow, far beyond any real
game, but the proof would overlook any other panic in them too, so the year-old games above test all
eight. They keep their checks at run time, as does the rest of the program. A failed check would end
the one connection, or the server if it came in the clock's step, which includes wording and
delivering that second's news.
