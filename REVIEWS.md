# Reviews

## 2027-01-09, at e7dc3bb

**No bug found.** All of this was tried on the built server:

- 178,000 generated requests from three members, through kills and new editions, against a byte-by-byte model written for this review. Every reply matched. README.md's examples do too.
- Odd lines, lines cut off by a disconnect, lines at each size limit, and odd file names, links and pipes.
- A stranger with 300 wrong tokens and 500 silent connections, 16 connections checking at once through a kill or SIGTERM, and two servers on one `--data`.
- A published file changed, cut short or replaced while in use. `--data` cut short, replaced while in use, linked into the collection, and unable to grow. No damaged piece was served. The only confirmed change that was lost was one that I cut off the end of the journal, and the server logged that.
- 100,000 files in 261,250 pieces and in one, a 9 GiB file, and 2,000 `GET`s at once in 64 MB. The slowest request was a `GET` of the piece with 100,000 files, at 0.6 s, and eight of those at once held another member up for 5 s.

### For the owner to decide

These aren't counted as bugs, since README.md or NOTES.md allows or names each, but they could hurt a member. I saw each one. The worst is first.

1. **`HAVE` seldom completes a real file** (the open question in NOTES.md). With 1 MiB pieces, choose four files of 3, 0.5, 3 and 2.5 MB, and send a right `HAVE` for each. All four are `incomplete`, and 3 of the 9 pieces are still to fetch. For the 0.5 MB file it verifies nothing. The ticket asks for "complete without a fetch".
2. **A file that's still being copied in is published cut short, with no warning.** I appended to a file of 10 bytes while the server was hashing an earlier one. It had 22 bytes before the server listened, but `FILES` gave 10, and a member who fetched those was told `complete`.
3. **An edition published by mistake costs whoever upgrades to it their progress.** Start with `--new-edition` on an empty folder, such as a disk that isn't mounted, and there's no warning. `UPGRADE` is `OK 0`. After the real files are published again and the member upgrades back, they have no selection and no verified piece.
4. **Old numbers can be taken for a new edition's, though rule 11 says never.** Publish an edition that adds a file at the front. A member who had read `FILES` but not yet chosen sends `SELECT 0`, and gets the new file. And once one connection has upgraded, another's `SELECT 1`, meant for the file that they'd finished, chooses a different one and lists the finished one to `discard`.
5. **A late repeat of `MOVED` can complete a file whose part is among the scraps.** On README.md's four files, send `SELECT 0`, verify 1, `SELECT 0 1` and `MOVED 1 1`. Another connection sends `SELECT 0` and `SELECT 0 1`, which lists `reuse 1 1 0 1`. The first one's repeat then gets `complete 1`.
6. **A `HAVE` for each of very many files is slow,** as after a folder is renamed, since each reply is the whole plan. With 100,000 files chosen, one takes 0.09 s and lists 261,000 lines, so all of them would take about an hour.
7. **Four members can block everyone's long lines.** While each stalled in two, a fifth member's `SELECT` of 70 KB got `ERR busy` after 20 s. Short lines still worked.
8. **A token has to be one word, but the start doesn't check that.** With `bob:a long pass phrase with spaces` in `MEMBERS`, the server starts without a warning, and bob always gets `ERR denied`.

### What's called proved

In a scratch copy, `stet prove` still passed with these four slips, so README.md now says that they're left to the tests:

- `STATUS` is answered from an empty download.
- `PLAN` shows a member who is behind the plan that an upgrade would give them.
- A new edition is published without `--new-edition`.
- A member who empties their selection no longer counts as having chosen a file, so that their verified pieces could be taken for a new edition's.
