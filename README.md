# Anywhere but the Briars

A bluffing game for up to 200 rabbits, played over TCP with a plain line-by-line client. Raid a
garden, get caught, and talk the fox into throwing you into the ground where you secretly live. The
four foxes learn from what happens next, and swap stories, so every trick wears out.

## Running it

    stet build
    tmp/main --listen 127.0.0.1:7777

Connect with any line client, such as `nc 127.0.0.1 7777`, give a name, and type `help`. With
`--speed 2` the game's clock runs twice as fast. Nothing is saved.

## Playing

You're told your home and the ground that you dread, out of briars, bog, nettles, scree, gorse and
thistles. Whoever has brought home the most carrots leads.

| When you're | Type | To |
|-|-|-|
| free | `raid manor 10` | go for 1 to 10 carrots at the manor, cottage, abbey or mill |
| | `spy` | overhear the next two foxes to meet: their stories, and which pleas they believe |
| | `surrender tod` | get caught with nothing to lose, to plant a story |
| | `dig` | spend a turn moving to a new secret home |
| caught | `beg bog boast gorse shrug scree` | plead, with any of the three tricks, each on one ground |
| | `hush` | say nothing |
| thrown home | `bolt` | keep your haul, and let the fox see that he's been had |
| | `howl` | give up your haul and a turn, so that he trusts the plea and throws you there again |
| | `taunt` | double your haul, and spoil that trick for the whole warren for five minutes |
| doing anything | `look`, `who`, `help`, `quit` | see how things stand, the scores or the rules, or leave |

Any other ground costs you the haul and a turn, and the one that you dread costs two turns. A fox
remembers where you bolted and where you howled, so outrun the gossip, or dig.

A spoiled trick counts as unsaid, and you're told that the fox paid it no heed. He may still pick
that ground, from what he remembers or in a tie, and then you have nothing to taunt him about.

## How far it's checked

Proved, of the game's rules:
- Where a rabbit lands depends only on what its captor remembers, its name, its plea and a random
  tie-break. Its secret has no part in the choice.
- Of all six grounds, the fox picks one that he rates as the most miserable. The formula for his
  ratings, and that tied grounds are equally likely, are only tested.
- A trick that he knows is spoiled makes no difference to where the rabbit lands, even in a tie, and
  the throw is never put down to it. He goes by the plea's other tricks as they were said. Recording
  a taunt spoils its trick with all four foxes. That nothing else spoils a trick, and when they
  forget it, are only tested.
- A fox keeps one entry for each incident, a retelling changes nothing, and his averages count each
  entry once. Two foxes who swap stories end up with each other's, and nothing else.
- No rabbit is a captive for 60 seconds of the game's clock, and its count never starts again
  before it's free.
- A rabbit never loses the carrots that it has brought home, unless it leaves.

Only tested: that each throw is recorded once and as the players saw it, that the game's clock keeps
up with the real one, who meets when, the dealing of homes, the odds and rewards, the commands and
wording, and connections, including a full server with a client that floods it.

It isn't proved that nothing panics. Checks at run time would end the one connection, or the server
if the clock's step failed one.
