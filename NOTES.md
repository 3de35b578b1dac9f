# Notes

## Open questions about the spec
- **Can two rabbits share a home?** The spec gives each "a different kind of rough ground", but
  there are six kinds and there may be more players. A rabbit gets a ground that nobody lives in
  whenever there is one, and otherwise one of the least crowded.
- **How long is "a fixed time"?** The spec doesn't say. It's 60 seconds from the capture.
- **What does a fox believe before it has seen anything?** Each has a hunch about one kind of plea,
  which is the same for every rabbit, and which stories soon outweigh.
- **Does a running game outlive its server, or a rabbit its connection?** No. The game goes on as
  players come and go, but nothing is saved, and a rabbit leaves with its carrots when its player does.

## Rules that must always hold
1. A fox never peeks at my secret. It chooses from my plea, and from what it has seen or been told.
2. A fox throws me where it believes I'll be most miserable.
3. An incident counts once with a fox, however many foxes retell it.
4. If I'm caught, I'm back in play within 60 seconds, whatever I or anyone else does.
5. A capture can cost me the haul in my paws, but never the carrots that I've already brought home.
6. Once a trick is spoiled, no fox falls for it from any rabbit until the story is forgotten.
