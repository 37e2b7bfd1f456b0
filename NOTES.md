# Notes

## Rules that must always hold
1. My file is called complete only when every piece that touches it has been verified and no part of it is apart. If I follow README.md, it then holds exactly the published bytes.
2. A scrap of a file that I didn't choose is never shown to me as a finished file, even if it's that whole file.
3. I'm never told or allowed to throw away a scrap while a piece that I want needs it. A verified piece still does, since it couldn't be checked again without it.
4. I'm told to fetch every piece that I want and lack, once, even if two of my files share it, and no others.
5. A file that I prefer never waits for a piece that only my less preferred files need.
6. A piece counts as verified only if its bytes are the published ones.
7. A change that the server accepts is saved whole before its reply, survives a crash, and changes nothing more if I repeat it straight away. One that's turned down as invalid changes nothing, except that a wrong digest of a piece takes its verification back.
8. Nothing that another member does changes my download. Nor does a new edition, until I upgrade, and nor does forgetting departed members, so long as I'm in `MEMBERS`.
9. Whatever replies I miss, my plan tells me to move each verified scrap of a chosen file until I confirm it. Confirming it changes no other part, no selection and no verification.
10. An upgrade never counts a changed or unchecked byte as verified, and never has me fetch a piece whose bytes are all unchanged and verified.
11. My numbers are never applied to another edition, so a connection that logged in while I was behind changes nothing until it has sent an accepted `UPGRADE`. The server can't know where a connection that logs in after my upgrade got its numbers, or where someone who has never chosen a file did, so there it's the client that compares `INFO`'s fingerprint.

## Other rules

Requests:
- No two files share a rank. A selection that names a file twice is refused, and an empty one chooses nothing.
- A plan's pieces may be fetched in any order.
- An empty file touches no piece, and is complete as soon as it's chosen.
- A piece that was never verified and is no longer wanted isn't in the plan.
- The server never gives out a piece's digest.
- A request that's waiting for memory gets `ERR busy` at once if its client closes the sending side.
- A line that isn't a request gets `ERR bad_request`, even where a request would get `ERR wrong_edition`.

Editions:
- An empty `SELECT` doesn't put me on an edition. Once I've chosen a file, I stay on mine even if my selection becomes empty, by my choice or by an upgrade.
- Going back to an earlier edition is a change like any other, and needs `--new-edition`.
- An empty folder with another piece size is a new edition, so it's refused even if the current one is empty.

Starts:
- Hidden files are published too. Links are neither followed nor published.
- Only regular files count as a change to the folder during a start, so a link or an empty folder may come or go. A file that shrinks or goes before it's read fails the start with 1.
- A forgotten member no longer counts as having chosen a file, from the next start on. So once everyone who chose one is forgotten, the files may change without `--new-edition`, or be empty.
- A member who never chose a file has nothing to forget, and isn't in the logged count.
- A start that can't listen, as when its port is in use, exits with 1, and takes back nothing that it has saved.
