# Notes

## Open questions
- **Is an unwanted file finished if it lies wholly inside verified pieces?** We say no. It's a scrap until the member chooses it, and is then complete at once.
- **Does a wanted piece still need its scraps once it's verified?** We say yes, since it couldn't be checked again without them.
- **Should a `reuse` line outlast the next change of selection?** We say no, since a client has no way to say that it has moved the scrap. But if a client misses the reply to a `SELECT`, and the selection changes again before it has read the plan, it's never told to move that scrap, and the file may be called complete meanwhile. Nor is it told to move a scrap whose file it chose between that piece's `GET` and `VERIFY`. README.md tells clients how to avoid both. The alternative is a request that confirms each move, with the line kept until then.
- **Should a finished file be thrown away when it's dropped from the selection?** We say yes: it becomes scraps. So a member who finishes one talk, and then chooses only the next, is told to discard the first. The alternative is to leave finished files out of the advice.
- **Should each member have a limit on connections?** We say no, and trust members. Four who stall in long lines can get everyone's long lines refused, and thousands of large requests at once can run a small server out of memory, which resets some connections.

## Rules that must always hold
1. My file is called complete only when every piece that touches it has been verified.
2. A scrap of a file that I didn't choose is never shown to me as a finished file.
3. I'm never told or allowed to throw away a scrap while a piece that I want needs it.
4. I'm told to fetch every piece that I want and lack, once, even if two of my files share it, and no others.
5. A file that I prefer never waits for a piece that only my less preferred files need.
6. A piece counts as verified only if its bytes are the published ones.
7. What the server has confirmed to me survives a crash, and no other member can change it.

## Other rules
- No two files share a rank. A selection that names a file twice is rejected, and an empty one chooses nothing.
- A file's pieces are scheduled in ascending order, apart from any that it shares with a better file, which go ahead with that one. They may be fetched in any order.
- An empty file touches no piece, and is complete as soon as it's chosen.
- A file that's dropped from the selection becomes scraps, even if it was complete. They can be reused until the member discards them.
- A `reuse` line stays in the plan until the selection next changes, even if only in its order, or its piece fails a check.
- A wrong digest for a verified piece takes the verification back, and its files are incomplete again.
- The server never gives out a piece's digest.
- A member has one download, which all their connections share.
- A line may have 2 MiB. Those over 64 KiB take turns, 8 at a time and 2 for one member, and one that waits 20 s for either limit gets `ERR busy`. A turn ends before the reply is sent.
- A request waits up to 30 s for memory, and then gets `ERR busy`. It gets that at once if its client closes the sending side meanwhile.
- Hidden files are published too. Links are neither followed nor published.
