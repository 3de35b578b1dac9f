# Anywhere but the Briars

This is a bluffing game for up to 200 players, each of whom is a rabbit with a secret home. You raid a
garden, get caught, and talk the fox into throwing you into the very ground where you live. Whoever has
brought home the most carrots leads. The four foxes learn from what happens after each throw, and they
swap stories, so every trick wears out unless you plant some stories of your own.

## Starting and connecting

Build the server and start it:

    stet build
    tmp/main --listen 127.0.0.1:7777

Each player then connects with any line-by-line TCP client:

    nc 127.0.0.1 7777

To make the game's clock run twice as fast, start the server with `--speed 2`. The speed can be 1 to 100.

## Your first capture

This is a session on a fresh server. You type the four lines that begin with `>`, leaving out that mark.
The fox catches you five seconds after you set out.

    ANYWHERE BUT THE BRIARS
    Steal carrots, get caught, and talk the fox into throwing you home.
    What's your name, rabbit?
    > Hazel
    Welcome, Hazel. You're at home in the briars, and you dread the nettles.
    Try: raid manor 10. Or type help.
    > raid manor 10
    You creep into the manor garden for 10 carrots...
    SNAP! Reynard has you by the ears. He always liked to hear a rabbit beg.
    "Now, where would you hate to be thrown?" He eyes the briars, bog, nettles, scree, gorse, thistles.
    You have 30s to beg, boast or shrug, as in: beg bog boast gorse
    Need longer? Type stall, once, for 15s more.
    > beg briars
    "Anywhere but there? Then there it is," says Reynard, and flings you into the briars.
    Home sweet home! But Reynard is watching. You have 15s to choose:
      bolt   keep 10 carrots, and let him see that he's been had
      howl   give up your haul and a turn, and he'll think that you hate it here
      taunt  make it 20 carrots, and spoil begging for the whole warren
    > bolt
    You bolt, and Reynard sees that he's been had. You bring home 10 carrots, and have 10.

Homes are dealt at random, so your welcome will probably name two other grounds in place of `briars` and
`nettles`. Type your own home after `beg`, and Reynard flings you there. Every other word will be the same.

He has now seen you bolt, so the same plea won't fool him next time, and he'll soon tell the others.

## How to play

| When you're | Type | To |
|-|-|-|
| free | `raid manor 10` | go for 1 to 10 carrots at the manor, cottage, abbey or mill |
| caught | `beg bog`, `boast bog` or `shrug bog` | plead, with one of the three tricks |
| | `hush` | say nothing |
| | `stall` | get 15 more seconds to plead |
| thrown home | `bolt` | keep your haul, and let the fox see that he's been had |
| | `howl` | give up your haul and a turn, so that he trusts the plea and throws you there again |
| | `taunt` | double your haul, and spoil that trick for the whole warren |
| free | `spy` | overhear the next two foxes to meet, and learn which pleas they believe |
| | `whisper shrug bog` | start a rumour with the next two foxes to meet |
| | `surrender tod` | get caught with nothing to lose, to plant a story |
| | `dig` | spend a turn moving to a new secret home, with a new dread |
| doing anything | `look`, `who`, `help` or `quit` | see how things stand, the scores or the rules, or leave |

### Raiding and pleading
A raid takes 5 seconds, and is for 5 carrots unless you say otherwise. Your chance of being caught is
50%, plus 5% for each carrot, so a raid for 10 always ends in a capture.

The fox then throws you wherever he thinks you'll be most miserable, out of the briars, bog, nettles,
scree, gorse and thistles. You have 30 seconds to plead, or you keep silent. A plea is one line, and is
final. It can use each trick on a different ground, as in `beg bog boast gorse shrug scree`.

If you land at home, you have 15 seconds to react, or you bolt. Any other ground makes you limp, which
costs the haul and a turn of 10 seconds. The one that you dread makes you howl, which costs the haul and
two turns.

Once in each capture, even after a surrender, `stall` makes your 30 seconds 45, however early or late
you type it. It's free, it makes no story, and nobody else is told. The fox goes by what he knows as he
throws, including whatever he has heard or forgotten meanwhile. You're always back in play within 60
seconds of a capture, by the game's clock, so after a long stall your lost turns may be cut short.

### What the foxes learn
Each fox starts with a hunch about one trick, and hints at it as he catches you. What he sees after each
throw becomes a story, which changes how far he trusts that trick from any rabbit, and what he thinks of
you in that ground. Two foxes meet every 20 seconds and swap all that they know, so outrun the gossip,
or dig. They all forget a story five minutes after it happened.

Foxes know you by your name. If any of them knows a story or a rumour about an earlier rabbit of that
name, they'll mistake you for it. Your welcome then says so, with the seconds until the last such story
is forgotten.

### Taunting
You can taunt only about a trick that got you home. Every fox and every player hears of it at once, and
the trick is spoiled for five minutes. One trick is spoiled at a time, so until it's forgotten every
taunt is refused, even one about that same trick. A refusal costs nothing, and you may still react in
what's left of your 15 seconds.

A spoiled trick counts as unsaid, and you're told that the fox paid it no heed. He may still pick that
ground, from what he remembers or in a tie, and then you have nothing to taunt him about.

### Whispering
`whisper TRICK GROUND` takes any trick that isn't spoiled, and any ground. You hide until the next
meeting, where both foxes hear that you used that trick about that ground, were thrown there, and
howled. The rumour is passed on and forgotten like any story. A fox who believes it counts it as a real
howl, so he trusts that trick more from any rabbit, and thinks that you hate that ground.

He sees through it, for good, once he knows that you've since bolted, taunted or limped in that ground,
whatever you pleaded. Each fox goes by his own stories, so one who hasn't heard of that can still be
fooled. A spy hears a rumour as "They say that...", and is told if neither fox believes it.

### Typing
You can type a command as a sentence, so `Anywhere but the briars!` is `beg briars`. A line that isn't
understood costs nothing, so just try again.

## Limits

- Nothing is saved. The game goes on as players come and go, but it ends with its server.
- If your connection drops, your rabbit leaves the game and its carrots are gone, just as if you'd quit.
  Coming back under the same name doesn't restore them.
- If the server is held up, the game then catches up with the time that it lost. A raid, surrender, dig,
  spy or whisper that you typed meanwhile begins after that, and has all of its time. Whether you're
  free, and which meeting is next, go by that moment. But the lost time counts against a capture or a
  wait that had already begun, so a captive can miss its chance to plead, stall or react.
- A line of over 256 bytes, not counting its ending, is refused whole, at the name prompt too. It costs
  nothing, and your news still arrives while it's unfinished.
- One address can hold all 200 places if it's on the server's own machine or a private network, and up
  to 150 if it's on the Internet. A connection keeps its place by sending a line now and then, even at
  the name prompt.

## What's proved

These rules are proved of every game:
- A fox throws a rabbit into a ground that he rates as the most miserable, by the formula in NOTES.md.
  He goes by his stories, its name, its player's plea and one roll of the dice, and never by its secret.
- A fox learns only from his own throws, from taunts and at meetings. An incident or a rumour counts
  once at most with him, never changes in the telling, and is forgotten five minutes after it happened.
- A spoiled trick makes no difference to where any rabbit lands, and two tricks are always unspoiled.
  A refused taunt changes no rabbit and no fox.
- A fox believes a rumour until he knows of a later bolt, taunt or limp by that rabbit in that ground.
  From then on it makes no difference to where he throws any rabbit.
- A captive can stall once in each capture, for 15 more seconds. Its stall changes no fox and no other
  rabbit.
- A captive is free again within 60 seconds of its capture, by the game's clock.
- A rabbit keeps the carrots that it has brought home until it leaves, and one rabbit's joining, moving
  or leaving changes no other rabbit.
- The reply to a move doesn't depend on any other rabbit's secret.
- A newcomer is warned just when some fox knows a story about its name, with the exact seconds left.

## What's only tested

The proofs are about the game's rules, and they rely on these parts, which are only tested:
- Tests check that what you type is understood, and that each reply has the right words and goes to the right
  player. That includes a fox's remark, whether `taunt` is offered, the seconds that a stall says are
  left, and what a whisperer or a spy is told.
- Tests check the carrots that a bolt or a taunt pays, the time that a limp or a howl should cost, and
  the 15 seconds to react, with or without a stall.
- Tests check that every raid is settled by the dice at its odds, that tied grounds are equally likely,
  and that homes are shared only when they have to be.
- Tests check which foxes meet when, and the order of a meeting's rumours.
- Tests check that the game's clock keeps up with the real one, and catches up after a hold-up.
- Tests check the limits on a connection, and that no line but `quit` takes a rabbit out of the game.

The limit on an Internet address hasn't been tried, since every test's clients are local.

The tests in src/rule_tests play the rules, and include random games that a plain model follows from
the players' news alone. Those in src/server_tests run the whole server on a simulated network and
clock. The scripts in test/ fill, flood and freeze the built server, and send it lines of 100 MB. They
time captures by the real clock too, but a stalled one that takes its whole minute is only simulated.

It's proved that the rules don't panic as a second passes, except in the eight small functions that
`Warren.tick` lists, where a time or a count could overflow far beyond any real game. Games that begin a
year into the clock test all eight. Those functions and the rest of the program keep their checks at
run time. A failed check would end the one connection, or the server if it came in the clock's step,
which includes wording and delivering that second's news.

To check all of this, run `stet prove --thorough` and then `stet test --thorough --scripts`.
