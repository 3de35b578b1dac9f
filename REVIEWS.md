# Reviews

## 2027-01-08, at 4541376: no bug found
This second review looked where the one below didn't, and left out the check of what's called proved.

### What was tried
All of it was on the built server, over TCP.
- Half an hour of real time. A silent player who was sent six taunts dozed off at 1,800 seconds, a
  blank line kept a place, and a command left half typed for 29 minutes still worked.
- Two rules in one second: a stall that outlasts a spoiled trick or a rumour, a plea, a taunt and a
  whisper just before and just as a trick is forgotten, and a stall as the time runs out.
- The dice: 12,000 raids over every haul, 2,400 throws of silent captives, the first deal of 300
  fresh servers, and 60 digs with one ground empty. All were as NOTES.md says.
- The clock at seven speeds from 1 to 100, under a flood from 199 clients, and in a frozen server.
- 100,000 players who each surrendered under a new name and dropped, which left it at 3 MB. Then 199
  captives who ran out of time together, after 9,751 surrenders. The slowest `look` took 0.14 s.
- Names that resemble HTTP, a half-closed connection, a client that read 3,000 replies late,
  half-typed lines in a full warren, bad options, IPv6, a port in use, signals and few file descriptors.

The limit on an Internet address still hasn't been tried, since every client was local.

### For the owner to decide
These add to the six below. The worst is first.
1. **One player can stop every trick from working, without a taunt.** Six throwaway rabbits
   surrendered together, two each to Reynard, Vesper and Rufus. Each used its captor's hunch on its
   own home, bolted and quit. From the first meetings on, all four foxes trusted every trick less
   than silence, at 45 or less against 50. Of 60 newcomers who then raided and used a trick on their
   homes, none landed there. It took 5 seconds and no carrots, `look` showed nothing spoiled, and
   the stories last five minutes. Whispering first still got a rabbit home. That's by the formula,
   and rule 8 holds, but it's much the harm that "one spoiled trick at a time" was meant to end.
2. **After the server is held up, a new raid can be lost at once.** It was frozen for 40 seconds, and
   Hazel typed `raid manor 10` in the last of them. In one burst, Hazel set out, was caught, was told
   "You have 30s", was thrown, and dropped 10 carrots. NOTES.md says that the lost time counts, but
   here 39 seconds of it came before the raid was typed.
3. **A stalled capture has no slack in its minute.** While 199 clients flooded the server with `who`,
   one lasted 60.04 real seconds. Rule 4 holds by the game's clock.
4. **A half-typed name doesn't hold a place.** In a full warren, a client that had sent `Haz` and no
   newline lost its place to a newcomer 6 seconds later. NOTES.md warns only one that "has sent
   nothing yet". This is the server library's way of making room, and the client had no rabbit yet.

## 2027-01-08, at c0c85d7: no bug found

### What was tried
All of it was on the built server, over TCP.
- Three random games of 40 game minutes, each with seven rabbits using every move, against a separate
  model of the rules in NOTES.md. It agreed on about 1,000 throws, 590 stalls, 490 rumours, 290 spies'
  reports and 12 taunts, and on every countdown and score.
- Odd names and commands (accents, invalid UTF-8, telnet and HTTP openings, signed and huge numbers,
  stray punctuation), 50,000 random lines, and a whole session piped in at once.
- A full warren, a latecomer, silence at the name prompt, and 20 rabbits who stall together, and then
  plead and howl in their last two seconds.
- 400 real seconds in which 170 clients surrendered, quit and rejoined 13,600 times and 20 whispered,
  with four more flooding it towards the end. The slowest `look` took 0.35 s, and it held 24 MB.
- A dropped connection, a restart, and quitting at home before the fox sees anything.

The limit on an Internet address wasn't tried, since every client was local.

### For the owner to decide
Each of these is as NOTES.md says, but could hurt a player. The worst is first.
1. **A dropped connection loses every carrot.** Hazel brought home 10, reconnected, and had 0. A
   line of 257 bytes, as from a stray paste, did the same, and so did a restart.
2. **The deal gives a home away.** With Hazel alone in the game, a stranger joined and quit 17 times,
   in 0.03 s. The one ground that it was never dealt was Hazel's home. An earlier ticket accepted this.
3. **A newcomer inherits its name's stories.** Hazel typed `whisper beg bog`, waited for the meeting
   and quit. A new Hazel, at home in the briars, kept silent at its first capture. Reynard said "I
   know what makes you howl," and threw it into the bog.
4. **One player can keep a trick spoiled for nothing.** `surrender reynard`, `beg HOME` and `taunt`,
   under a new name every five minutes, spoiled begging three times running. Nobody else can taunt
   while it's spoiled.
5. **One local client can hold all 200 places,** and a newcomer is then turned away. An earlier ticket
   accepted this too.
6. **A stall can all but cancel a lost turn,** which is the open question in NOTES.md. A fake howl 58
   seconds after the capture cost "a turn (2s)", and a landing in the dread at 44 cost "two turns
   (16s)". Such captures lasted up to 60.003 real seconds.

### What's called proved
README.md said that a stall costs no carrots, and that a lost turn is cut short only after a stall.
Both are true of the program, but are proved only in part. With these three slips made together in a
scratch copy, `stet prove` still passed:
- A rabbit that has stalled brings home nothing when it bolts.
- A rabbit that has stalled gets 1 second to react, and not 15.
- A landing in the dread costs one turn, and not two.
