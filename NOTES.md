# Notes

## Rules that must always hold
1. My file is called complete only when every piece that touches it has been verified, and never while a part of it is apart.
2. A scrap of a file that I didn't choose is never shown to me as a finished file.
3. I'm never told or allowed to throw away a scrap while a piece that I want needs it.
4. I'm told to fetch every piece that I want and lack, once, even if two of my files share it, and no others.
5. A file that I prefer never waits for a piece that only my less preferred files need.
6. A piece counts as verified only if its bytes are the published ones.
7. What the server has confirmed to me survives a crash, and no other member can change it.
8. Whatever replies I miss, my plan tells me to move each verified scrap of a chosen file until I confirm it.
9. Confirming a move changes no other part, no selection and no verification.
10. An upgrade never counts a changed or unchecked byte as verified, and never has me fetch a piece whose bytes are all unchanged and verified.
11. Until I upgrade, no new edition or other member's upgrade changes my download, and my numbers are never applied to another edition. That has a limit: the server can't know where a connection that logs in after my upgrade got its numbers, or where someone who has never chosen a file did. So a client compares `INFO`'s fingerprint on each connection.
12. A `HAVE` that's refused changes nothing.
13. An accepted `HAVE` is saved whole before its reply, and repeating it straight away changes nothing more.
14. If I follow README.md, a file that's called complete holds exactly the published bytes.
15. A connection that logged in while I was behind changes nothing until it has sent an accepted `UPGRADE`.
16. Forgetting departed members changes nothing for anyone in `MEMBERS`, whichever edition they're on.

## Other rules
- No two files share a rank. A selection that names a file twice is rejected, and an empty one chooses nothing.
- A file's pieces are scheduled in ascending order, apart from any that it shares with a better file, which go ahead with that one. They may be fetched in any order.
- An empty file touches no piece, and is complete as soon as it's chosen.
- An unchosen file is a scrap even if it lies wholly inside verified pieces.
- A wanted piece still needs its scraps once it's verified, since it couldn't be checked again without them.
- A piece that was never verified and is no longer wanted isn't in the plan. Its awaited parts stay apart all the same, until a `DISCARD` names it.
- A wrong digest for a verified piece takes the verification back, and its files are incomplete again.
- `HAVE` with the right digest verifies the pieces that hold only that file's bytes, and confirms the move of all the file's parts, even one in a shared piece that's still to be fetched. With a wrong digest, it takes no verification back.
- The server never gives out a piece's digest.
- A member has one download, which all their connections share.
- A line may have 2 MiB. Those over 64 KiB take turns, 8 at a time and 2 for one member, and one that waits 20 s for either limit gets `ERR busy`. A turn ends before the reply is sent.
- A request waits up to 30 s for memory, and then gets `ERR busy`. It gets that at once if its client closes the sending side meanwhile.
- Hidden files are published too. Links are neither followed nor published.
- Only regular files count as a change to the folder during a start, so a link or an empty folder may come or go. A file that shrinks or goes before it's read fails the start with 1.
- Until someone has chosen a file, the files and the piece size may change without `--new-edition`, even with data from before editions.
- A forgotten member no longer counts as having chosen a file, from the next start on. One who never chose a file has nothing to forget, and isn't in the logged count.
- A start saves its edition, and forgets whoever it's going to, before it listens. One that then can't listen exits with 1, and has still done both.
- Going back to an earlier edition is a change like any other, and needs `--new-edition`.
- An empty folder with another piece size is a new edition, so it's refused even if the current one is empty.
- An empty `SELECT` doesn't put me on an edition. Once I've chosen a file, I stay on mine even if my selection becomes empty, by my choice or by an upgrade.
- A line that isn't a request, such as one with a malformed number, gets `ERR bad_request` even while I'm behind, or its connection has yet to upgrade.
