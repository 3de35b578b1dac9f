# Reviews

## 2027-01-08, at c0c85d7: no bug found

### What was tried
All of it was on the built server, over TCP.
- Three random games of 40 game minutes, each with seven rabbits using every move, against a separate
  model of the rules in NOTES.md. It agreed on about 1,000 throws, 590 stalls, 490 rumours, 290 spies'
  reports and 12 taunts, and on every countdown and score.
- Odd names and commands (accents, invalid UTF-8, telnet and HTTP openings, signed and huge numbers,
  stray punctuation), 50,000 random lines, and a whole session piped in at once.
- A full warren, a latecomer, silence at the name prompt, and 20 rabbits who stall together, and then
  plead and howl in their last two seconds.
- 400 real seconds in which 170 clients surrendered, quit and rejoined 13,600 times and 20 whispered,
  with four more flooding it towards the end. The slowest `look` took 0.35 s, and it held 24 MB.
- A dropped connection, a restart, and quitting at home before the fox sees anything.

The limit on an Internet address wasn't tried, since every client was local.

### For the owner to decide
Each of these is as NOTES.md says, but could hurt a player. The worst is first.
1. **A dropped connection loses every carrot.** Hazel brought home 10, reconnected, and had 0. A
   line of 257 bytes, as from a stray paste, did the same, and so did a restart.
2. **The deal gives a home away.** With Hazel alone in the game, a stranger joined and quit 17 times,
   in 0.03 s. The one ground that it was never dealt was Hazel's home. An earlier ticket accepted this.
3. **A newcomer inherits its name's stories.** Hazel typed `whisper beg bog`, waited for the meeting
   and quit. A new Hazel, at home in the briars, kept silent at its first capture. Reynard said "I
   know what makes you howl," and threw it into the bog.
4. **One player can keep a trick spoiled for nothing.** `surrender reynard`, `beg HOME` and `taunt`,
   under a new name every five minutes, spoiled begging three times running. Nobody else can taunt
   while it's spoiled.
5. **One local client can hold all 200 places,** and a newcomer is then turned away. An earlier ticket
   accepted this too.
6. **A stall can all but cancel a lost turn,** which is the open question in NOTES.md. A fake howl 58
   seconds after the capture cost "a turn (2s)", and a landing in the dread at 44 cost "two turns
   (16s)". Such captures lasted up to 60.003 real seconds.

### What's called proved
README.md said that a stall costs no carrots, and that a lost turn is cut short only after a stall.
Both are true of the program, but are proved only in part. With these three slips made together in a
scratch copy, `stet prove` still passed:
- A rabbit that has stalled brings home nothing when it bolts.
- A rabbit that has stalled gets 1 second to react, and not 15.
- A landing in the dread costs one turn, and not two.
