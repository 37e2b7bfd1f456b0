# Reviews

Items 2, 3, 4, 9 and 10 below have since been dealt with, and the owner has accepted item 1.

## 2027-01-09, at e7dc3bb

**No bug found.** All of this was tried on the built server:

- 178,000 generated requests from three members, through kills and new editions, against a byte-by-byte model written for this review. Every reply matched. README.md's examples do too.
- Odd lines, lines cut off by a disconnect, lines at each size limit, and odd file names, links and pipes.
- A stranger with 300 wrong tokens and 500 silent connections, 16 connections checking at once through a kill or SIGTERM, and two servers on one `--data`.
- A published file changed, cut short or replaced while in use. `--data` cut short, replaced while in use, linked into the collection, and unable to grow. No damaged piece was served. The only confirmed change that was lost was one that I cut off the end of the journal, and the server logged that.
- 100,000 files in 261,250 pieces and in one, a 9 GiB file, and 2,000 `GET`s at once in 64 MB. The slowest request was a `GET` of the piece with 100,000 files, at 0.6 s, and eight of those at once held another member up for 5 s.

### For the owner to decide

These aren't counted as bugs, since README.md or NOTES.md allows or names each, but they could hurt a member. I saw each one. The worst is first.

1. **`HAVE` seldom completes a real file** (the open question in NOTES.md). With 1 MiB pieces, choose four files of 3, 0.5, 3 and 2.5 MB, and send a right `HAVE` for each. All four are `incomplete`, and 3 of the 9 pieces are still to fetch. For the 0.5 MB file it verifies nothing. The ticket asks for "complete without a fetch".
2. **A file that's still being copied in is published cut short, with no warning.** I appended to a file of 10 bytes while the server was hashing an earlier one. It had 22 bytes before the server listened, but `FILES` gave 10, and a member who fetched those was told `complete`.
3. **An edition published by mistake costs whoever upgrades to it their progress.** Start with `--new-edition` on an empty folder, such as a disk that isn't mounted, and there's no warning. `UPGRADE` is `OK 0`. After the real files are published again and the member upgrades back, they have no selection and no verified piece.
4. **Old numbers can be taken for a new edition's, though rule 11 says never.** Publish an edition that adds a file at the front. A member who had read `FILES` but not yet chosen sends `SELECT 0`, and gets the new file. And once one connection has upgraded, another's `SELECT 1`, meant for the file that they'd finished, chooses a different one and lists the finished one to `discard`.
5. **A late repeat of `MOVED` can complete a file whose part is among the scraps.** On README.md's four files, send `SELECT 0`, verify 1, `SELECT 0 1` and `MOVED 1 1`. Another connection sends `SELECT 0` and `SELECT 0 1`, which lists `reuse 1 1 0 1`. The first one's repeat then gets `complete 1`.
6. **A `HAVE` for each of very many files is slow,** as after a folder is renamed, since each reply is the whole plan. With 100,000 files chosen, one takes 0.09 s and lists 261,000 lines, so all of them would take about an hour.
7. **Four members can block everyone's long lines.** While each stalled in two, a fifth member's `SELECT` of 70 KB got `ERR busy` after 20 s. Short lines still worked.
8. **A token has to be one word, but the start doesn't check that.** With `bob:a long pass phrase with spaces` in `MEMBERS`, the server starts without a warning, and bob always gets `ERR denied`.

### What's called proved

In a scratch copy, `stet prove` still passed with these four slips, so README.md now says that they're left to the tests:

- `STATUS` is answered from an empty download.
- `PLAN` shows a member who is behind the plan that an upgrade would give them.
- A new edition is published without `--new-edition`.
- A member who empties their selection no longer counts as having chosen a file, so that their verified pieces could be taken for a new edition's.

## 2027-01-09, a second look, at 8516792

**No bug found.** I looked where the review above didn't, again on the built server:

- **Data that older servers really wrote.** I built 593d4a8, c91b494, df634a6 and bf8c65c, and had them save 4,000 generated histories. This server gave the same plan for each. The three from before editions then refused a folder that it had started on, but still opened one that it had refused.
- **A client that holds the bytes themselves** and follows README.md, through damaged pieces, `HAVE`, and missed, repeated and resized editions. Each of 9,500 `complete` lines was for a whole and right file, and it had every scrap that it was told to keep. Item 9 is the one way that I found to fool it. A whole download of 2.3 GB on one connection matched too.
- **A slow or failing disk.** With a sync delayed, another connection neither saw a `HAVE` nor had its repeat confirmed until it was saved. A failed sync got `ERR down`, and the server recovered by itself. 24 signals and kills during or just after publishing 100,000 files lost nothing.
- **Bursts and slow clients.** Up to 20,000 requests sent at once on 100,000 files held another member up for 0.01 s at most. I also tried readers at 20 KB/s, a client that closes its sending side, and 200 callers on 128 file descriptors.
- **Names and settings.** Paths of 5,000 bytes, look-alike and non-UTF-8 names through an upgrade, a file that becomes a folder, two that swap contents, a collection reached by a link or inside `--data`, and odd lists in `MEMBERS`.

### For the owner to decide

These add to the eight above. The documents allow each, but I saw each one, and it could hurt a member. The worst is first.

9. **A damaged scrap that was never checked can end up in a `complete` file.** On README.md's four files, send `SELECT 0` and `GET 1`, and store a damaged scrap of b, as after a crash before the `VERIFY`. Send `SELECT 1`, fetch piece 1 again into b, and verify it. That lists `reuse 1 1 0 1`, so a client that still has the old scrap moves it over the good byte, and `MOVED 1 1` gets `complete 1`. README.md says to delete scraps when their piece fails its check, but not when it's fetched again without one.
10. **Members who never come back keep their editions in memory for good, until nobody can be served.** That's so even once they're out of `MEMBERS`, and nothing lets the owner drop them. I published 100,000 files again and again in 256 MB, and one member chose one file in each edition. With 10 of them behind, `FILES` got `ERR busy`. With 13, everyone's `SELECT` got `ERR down`, and `UPGRADE`, the way out, got `ERR busy`. It took more memory and those members' tokens to recover, and most of the memory came back only after another edition was published.
11. **With the largest pieces, a few ordinary downloads fill a small server.** README.md warns of "thousands" of requests. But with 16 MiB pieces in 256 MB, eight members who each read one at 500 KB/s made a ninth wait 30 s, and 12 of 20 such members got `ERR busy`. In 64 MB the server starts without a warning, and even a lone `GET` waits 30 s and gets `ERR busy`.
