# Some Files From the Set

This TCP server lets an association's members download just the files that they want from a large collection, such as a conference's talks.

The files are laid end to end, and checked in equal *pieces* that ignore their boundaries. So a piece may bring *scraps*, which are bytes of files that the member didn't choose. A member ranks the files that they want, and the server answers with a *plan*: which pieces to fetch, in what order, and what to do with each scrap. It keeps each member's progress on disk.

## Run it

This builds the server, and publishes four tiny files in pieces of four bytes:

    stet build
    mkdir -p tmp/set
    printf AAAAaa > tmp/set/a; printf B > tmp/set/b; printf cCCCCcc > tmp/set/c; printf ddD > tmp/set/d
    MEMBERS=ann:replace-with-a-random-token tmp/main --listen 127.0.0.1:7700 \
      --collection tmp/set --piece-size 4 --data tmp/data

In a second terminal, with bash, fetch file 0, and then choose file 2 in its place:

    sum() { printf "$1" | sha256sum | cut -c1-64; }
    exec 3<>/dev/tcp/127.0.0.1/7700
    printf '%s\n' 'LOGIN replace-with-a-random-token' 'SELECT 0' 'GET 0' 'GET 1' \
      "VERIFY 0 $(sum AAAA)" "VERIFY 1 $(sum aaBc)" 'SELECT 2' QUIT >&3
    cat <&3

The reply to `SELECT 2` is:

    OK 7
    fetch 2
    fetch 3
    discard 0 0 0 4
    keep 1 0 4 2
    keep 1 1 0 1
    reuse 1 2 0 1
    await 3 3 0 2

That says to fetch pieces 2 and 3, and that piece 0 can go. Piece 1 is still needed, since it has the first byte of file 2.

- `MEMBERS` is a list of `name:token` pairs, with commas between them.
- `--collection` is the folder to publish. Each start hashes every regular file in and below it, in the order of their paths.
- `--piece-size` is in bytes, and is 1 MiB by default.
- `--data` is the folder for members' progress.

**Let every copy into the collection finish before you start.** If a path or a size changes while a start reads the files, it names that file, publishes nothing and exits with 2.

### Publish a new edition

An *edition* is the files and the piece size. Once anyone has chosen a file, the server exits with 2 if either has changed, unless you start it with `--new-edition`. It then serves only the new edition, and each member [upgrades](#upgrading) to it. Later starts need no flag, and the flag does no harm when nothing has changed.

**Check the folder first, since a member's upgrade can't be undone,** even by publishing the old files again. The server recognizes just one mistake. Once anyone has chosen a file, it exits with 2 on a folder that has no regular files, such as a disk that isn't mounted, unless the current edition is that empty one.

### Forget members who have left

A member who is left out of `MEMBERS` loses nothing, and their edition stays in memory. A start with `--forget-departed` **forgets for good the download of everyone who isn't in `MEMBERS`,** so check that list first. It logs how many members it forgot, and one who returns is a new member. The flag doesn't change which starts are refused, and a refused start forgets nobody.

Publishing and forgetting both drop the old editions that nobody is on.

### Use an older server's data

A `--data` folder from an older version opens with the same plans. Older versions may refuse it afterward, so back it up first.

- If that version had no editions and anyone has chosen a file, start once on the same files before you publish others. Until then a change exits with 2, even with `--new-edition`.
- If it had no `MOVED` request, which [the protocol](#the-protocol) explains, each part that its plans gave advice for counts as apart.

## Limits

**Sizes**
- A collection may have 100,000 files and 262,144 pieces, and a piece may have 16 MiB.
- A request may have 2 MiB, so split a very long `MOVED` into several.
- A token with a space, or of over 1,018 bytes, is accepted at the start, but can't log in.

**Trust**
- Tokens travel in the clear, so put a TLS proxy or a tunnel in front of a public server.
- Members are trusted, and may open any number of connections.
- The server can't see a member's disk. It relies on the client to keep what it has verified, and to make the moves that it confirms.

**Speed and memory**
- Each `HAVE` lists the whole plan, so sending one for each of thousands of files is slow. With 10,000 chosen, 2,000 took 23 s.
- Lines over 64 KiB take turns, 8 at a time and 2 for one member, and get `ERR busy` after waiting 20 s for either limit. So four members who stall in long lines can get everyone's refused.
- A request waits up to 30 s for memory, and then gets `ERR busy`. Thousands of large requests at once can still run a small server out of memory, which resets some connections.
- With 16 MiB pieces, eight slow readers can fill a server that has 256 MB, and one with 64 MB serves no `GET`.
- Each edition that's kept takes about 130 bytes and the path for each file, in memory and in `--data`, and some 50 more while a member is behind on it. With 100,000 files, ten old editions fill a server that has 256 MB.
- Members who stay in `MEMBERS` and never upgrade keep their editions in memory, whatever the flags.

**Starts and editions**
- A copy that's paused, or that set its file's size first, can't be told from a finished file, so it's published as it stands.
- The first start on an edition reads its files twice.
- A start that can't listen has still published and forgotten.
- Only *unchanged* files carry over to a new edition, which are those with the same path and contents. No byte of a changed file does. A rename is a removal and an addition, though [`HAVE`](#files-that-you-already-have) saves fetching that file again.

## The protocol

A request is one line of words, and the first has to be `LOGIN`. Files and pieces count from 0. A *listing* is `OK n` and then n lines.

| Request | Reply |
|-|-|
| `LOGIN token` | `OK name` |
| `INFO` | `OK files pieces piece-size total-size fingerprint` |
| `FILES` | A listing of `file start size first-piece piece-count path`. `start` is the file's place in the collection, and the path is its bytes on disk, percent-encoded. |
| `SELECT file…` | Replaces the selection, best file first, and lists the plan. **Name everything that you want to hold:** a finished file that you leave out becomes scraps, which you may be told to discard. |
| `PLAN` | Lists the plan as it stands now. |
| `GET piece` | `OK size`, and then that many bytes. The piece has to be *wanted*, which means that it touches a chosen file. |
| `VERIFY piece sha256` | Checks your hex digest of a wanted piece, and lists the plan's `reuse` lines for it, and then `complete file` for each complete file that it touches. After `ERR mismatch`, the piece is scheduled again. |
| `HAVE file sha256` | Says that you have this chosen file, whole and in its place, and lists the plan. If your hex digest of the file is right, its parts count as moved and its pieces as verified, except any that it shares with a neighbor. The refusals, in order, are `no_such_file`, `not_wanted` and `mismatch`, and they change nothing. |
| `MOVED piece file…` | Confirms that you've moved these parts into their files, and lists `complete file` for each named file that's now complete, once and in rank order. A pair with no `reuse` line changes nothing. If any piece or file doesn't exist, it confirms none. |
| `STATUS` | A listing of `complete` or `incomplete`, then `file verified-pieces all-pieces`, for each chosen file. |
| `DISCARD piece…` | `OK`, and the server forgets that you have these pieces. If any is wanted, it forgets none. |
| `CHANGES` | A listing of `removed path` for each file that's gone, in your edition's order, and then `added path` or `changed path` for each that's new or different, in the current order. Paths are as in `FILES`. On the current edition, it's `OK 0`. |
| `UPGRADE fingerprint` | Moves you to the current edition, and lists the plan. Any word but `INFO`'s fingerprint gets `ERR wrong_edition`. If you're already on it, your download doesn't change. |
| `QUIT` | `OK`, and the connection closes. |

A plan begins with a `fetch piece` line for each piece to fetch, in order. Then comes `advice piece file offset size` for each scrap, where the offset counts from the start of the file:

| Advice | Meaning |
|-|-|
| `await` | It will come with a piece that you fetch. Store it apart from your files. |
| `keep` | You have it, and a wanted piece needs it. |
| `reuse` | You have it apart, its piece is verified and its file is chosen. Move it there, and then send `MOVED`. |
| `discard` | No wanted piece needs it. Send `DISCARD`, and delete it only after the `OK`. |

A *part* is one file's bytes in one piece. It's *apart* from the moment that your plan has `await`, `keep` or `discard` for it, whether or not you read that plan or fetched the piece. It stays apart until you confirm its move, an accepted `HAVE` names its file, or an accepted `DISCARD` names its piece. A chosen file is *complete* when all its pieces are verified and none of its parts is apart, so `STATUS` may say `incomplete 1 1 1`.

A refusal is `ERR word`. src/rejection.stet explains each word, and says which close the connection. After `ERR down`, `ERR busy` or a lost reply, connect again, [compare the fingerprint](#upgrading), and repeat the request before you send any other change. If the first try was saved, the repeat changes nothing more, and gets the reply that you missed.

A member's connections share one download, so a repeat that comes after another connection's change counts as a new change. It can undo that one, or confirm the move of a part that has gone back among your scraps. So have one connection at a time choose, move and discard, and have only one store and check any given piece.

### Storing pieces

The server can't see your disk. A complete file holds exactly the published bytes if you get each piece this way:

1. **Store only a piece that your plan still lists to `fetch`.** The server would go on counting a verified one, whatever you wrote over it. If you doubt one, `VERIFY` the bytes that you hold, and a mismatch puts it back in the plan.
2. **Delete your scraps of the piece before you fetch it,** whether they failed a check or never had one. Otherwise a later `reuse` has you move an old, damaged scrap over the good bytes.
3. Store its `await` parts as scraps, and the rest in their files.
4. Send `VERIFY` with the digest of the bytes that you stored, read back from there. If its reply is lost, repeat it before you touch them. After a mismatch, or a crash before you sent it, start again from the plan.

And keep to these:

- Keep each chosen file at the size that `FILES` gives. Create it even if it's empty, and cut off whatever an earlier edition or copy left past its end.
- Sync your writes and deletions before the `VERIFY`, `MOVED` or `HAVE` that reports them.
- When you move a part, sync the new copy before you delete the old one. Save a scrap whole or not at all, as by a rename, so that a crash can't leave half of one to reuse.
- `reuse` may name a part that's already in its file, so that you have no scrap of it. Then just confirm it.

### Files that you already have

1. Choose the file, and make the moves that the plan lists. Then **delete any other scraps that you have of it.**
2. Put your copy in its place, but **leave alone any of the file's bytes that are verified already,** which are those in pieces that the plan doesn't list to `fetch`. A refused `HAVE` takes no verification back, so a wrong copy of those would stay.
3. Send `HAVE` with the `sha256sum` of the file as it now stands. An empty file's digest is that of no bytes.

The pieces that it verifies are like any others from then on. For a file that a new edition has renamed, upgrade first, rename your copy too, and find its number in `FILES`.

**A piece that the file shares with a neighbor still needs a `VERIFY`,** unless it's verified already, since the file's digest says nothing about the neighbor's bytes. That's at most its first and last pieces, however long it is, and the file is incomplete until they're verified. If you have the neighbors too, you can take those pieces' bytes from your own copies, without a `GET`. The [four steps](#storing-pieces) still apply, so delete your old scraps of them first.

### Upgrading

You're on the edition in which you first chose a file, until you upgrade. If you've never chosen one, you're always on the current edition. While yours isn't the current one, `SELECT`, `PLAN`, `GET`, `VERIFY`, `HAVE`, `MOVED`, `STATUS` and `DISCARD` get `ERR wrong_edition`, which changes nothing and leaves the connection open. `INFO` and `FILES` always describe the current edition. You may miss any number of editions, since yours is compared straight with the current one, and if yours is published again you just carry on.

**Each connection upgrades for itself.** One that logged in while you were behind gets `ERR wrong_edition` for those eight requests until it has itself sent an accepted `UPGRADE`, even after another has upgraded you. If you've upgraded already, that just lists your plan.

The server can't know where any other connection got its numbers. If it logs in after your upgrade, or you've never chosen a file, they're taken for the current edition's. So **on each connection, compare `INFO`'s fingerprint with the one that your numbers came from,** before you send any. If it differs, drop them, and take the steps below, even if you may have upgraded already.

Files and pieces have other numbers in each edition, so **know your scraps by path and offset,** and not by number. To upgrade:

1. Stop your other connections. Afterward, each has to drop its old numbers, and then upgrade too or log in again.
2. Read `INFO`, `FILES` and `CHANGES`. **An upgrade can't be undone, and `CHANGES` shows what it will drop:** a removed file leaves your selection, and none of your bytes of a removed or changed file counts any more. If that looks like a mistake, wait. You lose nothing by staying behind.
3. Send `UPGRADE` with `INFO`'s fingerprint. It's saved whole before its reply, and is safe to repeat.
4. Repeat no request from the old edition, even one whose reply you missed.
5. Delete the scrap bytes that the new plan doesn't list under `keep`, `reuse` or `discard`, and give each chosen file its new size.
6. Follow the plan as usual. A part to `reuse` may now be partly in its file already, so move the rest, and then confirm it.

After an upgrade:

- Your selection has the same paths in the same order, less those that were removed. A changed file stays chosen, and an added one isn't chosen.
- A piece is verified exactly when each of its bytes is in an unchanged file, and lay in a piece that you had verified. So a complete, unchanged file may need a piece at its edge fetched again.
- A part is apart exactly when the new plan has `await`, `keep` or `discard` for it, or its file is unchanged and any of its bytes was apart.

## What's proved

`stet prove` shows these for every collection, selection and request. The proofs are about what's saved, and what's worked out from it. They assume that the store keeps what it accepts, though it may turn a change down, as when the disk is full.

**Pieces**
- A list of file sizes is accepted exactly when it's within the limits on files and pieces.
- A piece is read and hashed from the right place in the files, so long as they don't change meanwhile.

**Plans**
- A plan schedules every wanted piece that isn't verified, once, and no others. The pieces that the best n files need come before all the rest, and those that each file adds are in ascending order.
- It lists every scrap and every part to reuse once, in the collection's order, with the right bytes and the advice above. Nothing in a wanted piece is listed to discard.
- A file is reported complete exactly when it's chosen, all its pieces are verified and none of its parts is apart. Its counts of pieces are right too.

**Changes within an edition**
- A change is let through exactly when it's valid: a selection of files that exist, each once; a check of a wanted piece; a right `HAVE` of a chosen file; a discard of pieces that exist and aren't wanted; or moves whose pieces and files exist.
- A valid change does what was asked, is confirmed only once it's saved, and changes nothing more if it's repeated straight away. Any other changes nothing.
- A piece becomes verified only by a `VERIFY` with its published digest, or by a right `HAVE` of a file that it lies wholly in. It stops being verified only by a wrong `VERIFY`, or by a `DISCARD` when no chosen file needs it.
- Only `SELECT` changes the selection. A part comes to be apart, and stops being so, only as the protocol says.

**Editions**
- An upgrade is saved in one change, and follows the three rules at the end of [Upgrading](#upgrading), byte by byte. `CHANGES` names just the files that are removed, added or changed.
- A member who is behind can't change their download, except by upgrading. A connection that logged in while they were behind can't change it either, or get a `PLAN`, `STATUS` or `GET` answered, until it has itself upgraded.
- A start saves nothing unless the folder's paths and sizes are the same after it has been read, and then publishes and forgets in one change. Nobody is served until that's saved.
- Once anyone has chosen a file, a new edition is published only if it's allowed, it has a file, and the last one's files are on record.
- Nobody is forgotten without `--forget-departed`, or by a refused start, or while they're in `MEMBERS`. A start changes no other member's download, and leaves each who has chosen a file on their edition.

**Members and memory**
- A connection reads and changes only the download of the member that its token was found to belong to. One member's load can still slow another, or bring them `ERR busy` or `ERR down`.
- No request is carried out until the memory that's estimated for it has been reserved, and a reply that's read slowly never holds a long line's turn.

A piece's digest is also checked each time it's read for a member, so one that has changed on disk is refused.

## What's only tested

Everything else is only tested, including these jobs that the proofs rely on:

- Requests are read correctly, tokens are checked, and each reply reports the right results in the right lines and order.
- A start finds and hashes the right files, and works out their fingerprint. Each edition's list of paths and digests is saved and read back, and `FILES`, `GET`, `HAVE`, `CHANGES` and `UPGRADE` all use it.
- It takes `--new-edition` to allow a new edition, and `--forget-departed` forgets everyone who has left and drops their editions.
- A member whose selection becomes empty stays on their edition, and a connection is served once it has upgraded.
- Progress survives races, crashes and disk faults, and older servers' data can still be read.
- The memory estimates are high enough, and not far too high.

`stet test --scripts` runs the real server on a simulated network and disk, against examples, a slow model and two clients that follow this page. It also runs the built server at its largest sizes, with crowds and little memory. The clients' own disks never lose a write, so the advice on syncing isn't tested.

## The code

| Job | Files in src/ |
|-|-|
| Starting | main.stet reads the settings, and starting.stet has the steps of a start. |
| Requests | talk.stet handles a connection. protocol.stet reads a request, memory.stet estimates its memory, commands.stet carries it out, and replies.stet words the answer. |
| The files | scan.stet is the folder as a start finds it, and collection.stet is the edition that's served. pieces.stet reads pieces, layout.stet places them, and edition.stet compares editions. |
| Downloads | download.stet and change.stet have the rules, and upgrade.stet carries a download to a new edition. schedule.stet and scraps.stet make the plan. |
| Saving | state.stet is what's saved. publishing.stet changes it for a start, and progress.stet for requests. catalog.stet saves editions, and rows.stet has a download's saved form. |

AGENTS.md says where the tests are.
