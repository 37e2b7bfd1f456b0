# Some Files From the Set

A TCP server that delivers chosen files from a collection. The files are laid end to end, and checked in equal pieces that ignore their boundaries. A member ranks the files that they want, and the server says which pieces to fetch and in what order, and what to do with the *scraps*: the bytes of unchosen files that lie in those pieces. It keeps each member's progress on disk, and carries it over to new editions.

## Run it

Build it with `stet build`, which writes tmp/main. This publishes four tiny files, in pieces of four bytes:

    mkdir -p tmp/set
    printf AAAAaa > tmp/set/a; printf B > tmp/set/b; printf cCCCCcc > tmp/set/c; printf ddD > tmp/set/d
    MEMBERS=ann:replace-with-a-random-token tmp/main --listen 127.0.0.1:7700 \
      --collection tmp/set --piece-size 4 --data tmp/data

Then, from bash, fetch file 0 and change your mind:

    sum() { printf "$1" | sha256sum | cut -c1-64; }
    exec 3<>/dev/tcp/127.0.0.1/7700
    printf '%s\n' 'LOGIN replace-with-a-random-token' 'SELECT 0' 'GET 0' 'GET 1' \
      "VERIFY 0 $(sum AAAA)" "VERIFY 1 $(sum aaBc)" 'SELECT 2' QUIT >&3
    cat <&3

The reply to `SELECT 2` is:

    OK 7
    fetch 2
    fetch 3
    discard 0 0 0 4
    keep 1 0 4 2
    keep 1 1 0 1
    reuse 1 2 0 1
    await 3 3 0 2

- `MEMBERS` is a list of `name:token` pairs, with commas between them. Tokens travel in the clear, so put a TLS proxy or a tunnel in front of a public server.
- `--collection` publishes every regular file in and below a folder, in the order of their paths. They're all hashed at each start. Once anyone has chosen a file, the server exits with 2 if the files or the piece size have changed, unless you publish them as a new edition.
- **Let every copy into the folder finish before you start.** If the files' paths or sizes, once a start has read them, differ from those it began with, it exits with 2, names one of them, and publishes nothing. But a copy that's paused can't be told from a finished file, and nor can one that set the file's size first, so it's published as it stands.
- `--piece-size` is 1 MiB by default, and 16 MiB at most. A collection may have 100,000 files and 262,144 pieces.
- Members are trusted, and have no limit on connections. Four who stall in long lines can get everyone's long lines refused, and thousands of large requests at once can run a small server out of memory, which resets some connections.
- A `--data` folder from before `MOVED` opens with the same plans, and each part that they give advice for is apart. Once this server has started on a folder, older ones refuse it, so back it up first.

## Publish a new edition

An *edition* is the files and the piece size. Stop the server, change either, and start it with `--new-edition`:

    printf EE > tmp/set/e
    MEMBERS=ann:replace-with-a-random-token tmp/main --listen 127.0.0.1:7700 \
      --collection tmp/set --piece-size 4 --data tmp/data --new-edition

It then serves only that edition. Later starts on it need no flag, and the flag does no harm when nothing has changed.

**Check the folder before you publish it, since a member's upgrade can't be undone,** even by publishing the old files again. Once anyone has chosen a file, a folder with no regular files, such as a disk that isn't mounted, is refused with exit code 2, and nothing changes. An edition that's already empty still starts. The server can't recognize any other mistake.

A file is *unchanged* between two editions if it has the same path and contents in both, and only those files' bytes carry over. That sets two limits:

- **A rename is a removal and an addition.** The new path isn't chosen, and none of its bytes carries over, but [`HAVE`](#files-that-you-already-have) saves fetching it again.
- **No byte of a changed file carries over,** however small the change.

A `--data` folder from before editions needs one start on its own files first. Until then, a change is refused with exit code 2, even with the flag, and no progress is lost.

The first start on an edition reads its files twice, to hash each one as well as each piece. The server keeps a list of each edition's files in memory and in `--data`, which takes about 130 bytes and the path for each file, and some 50 more while a member is behind on it. Publishing forgets the editions that nobody is on.

## Forget members who have left

Being left out of `MEMBERS` loses a member nothing, so they keep their edition in memory too. With 100,000 files, ten such editions fill a server that has 256 MB. To drop them, start once with `--forget-departed`.

Before it serves, that **forgets for good the download of everyone who isn't in `MEMBERS`,** so check that list first. It also forgets every old edition that nobody is then on, and logs how many members it forgot. That's saved whole or not at all, and changes nothing for anyone in `MEMBERS`. A forgotten member who returns is a new member.

The flag works with or without `--new-edition`, and doesn't change which starts are refused. A refused start forgets nobody.

## The protocol

A request is one line of words, and the first has to be `LOGIN`. Files and pieces count from 0. A *listing* is `OK n` and then n lines.

| Request | Reply |
|-|-|
| `LOGIN token` | `OK name` |
| `INFO` | `OK files pieces piece-size total-size fingerprint` |
| `FILES` | A listing of `file start size first-piece piece-count path`. `start` is the file's place in the collection, and the path is its bytes on disk, percent-encoded. |
| `SELECT file…` | Replaces the selection, best file first, and lists the plan. **Name everything that you want to hold:** a finished file that you leave out becomes scraps, which you may be told to discard. |
| `PLAN` | Lists the plan as it stands now. |
| `GET piece` | `OK size`, and then that many bytes. The piece has to be *wanted*, which means that it touches a chosen file. |
| `VERIFY piece sha256` | Checks your hex digest of a wanted piece, and lists the plan's `reuse` lines for it, and then `complete file` for each complete file that it touches. After `ERR mismatch`, the piece is scheduled again. |
| `HAVE file sha256` | Says that you have this chosen file, whole and in its place, and lists the plan. If your hex digest of the file is right, its parts count as moved and its pieces as verified, except any that it shares with a neighbor. The refusals, in order, are `no_such_file`, `not_wanted` and `mismatch`, and they change nothing. |
| `MOVED piece file…` | Confirms that you've moved these parts into their files, and lists `complete file` for each named file that's now complete, once and in rank order. A pair with no `reuse` line changes nothing. If any piece or file doesn't exist, it confirms none. A line may have 2 MiB, so send very many pairs in several requests. |
| `STATUS` | A listing of `complete` or `incomplete`, then `file verified-pieces all-pieces`, for each chosen file. |
| `DISCARD piece…` | `OK`, and the server forgets that you have these pieces. If any is wanted, it forgets none. |
| `CHANGES` | A listing of `removed path` for each file that's gone, in your edition's order, and then `added path` or `changed path` for each that's new or different, in the current order. Paths are as in `FILES`. On the current edition, it's `OK 0`. |
| `UPGRADE fingerprint` | Moves you to the current edition, and lists the plan. Any word but `INFO`'s fingerprint gets `ERR wrong_edition`. If you're already on it, your download doesn't change. |
| `QUIT` | `OK` |

A plan begins with a `fetch piece` line for each piece to fetch, in order. Then comes `advice piece file offset size` for each scrap, where the offset counts from the start of the file:

| Advice | Meaning |
|-|-|
| `await` | It will come with a piece that you fetch. Store it apart from your files. |
| `keep` | You have it, and a wanted piece needs it. |
| `reuse` | You have it apart, its piece is verified and its file is chosen. Move it there, and then send `MOVED`. |
| `discard` | No wanted piece needs it. Send `DISCARD`, and delete it only after the `OK`. |

A *part* is one file's bytes in one piece. It's *apart* from the moment that your plan has `await`, `keep` or `discard` for it, whether or not you read that plan or fetched the piece. It stays apart until you confirm its move, an accepted `HAVE` names its file, or an accepted `DISCARD` names its piece. A chosen file is *complete* when all its pieces are verified and none of its parts is apart, so `STATUS` may say `incomplete 1 1 1`.

A refusal is `ERR word`, and src/rejection.stet explains each word. After `ERR down`, `ERR busy` or a lost reply, connect again, [compare the fingerprint](#upgrading), and repeat the request before you send any other change. If the first try was saved, the repeat changes nothing more, and gets the reply that you missed.

A member's connections share one download, so a repeat that comes after another connection's change counts as a new change. It can undo that one, or confirm the move of a part that has gone back among your scraps. So have one connection at a time choose, move and discard, and have only one store and check any given piece.

### Storing pieces

The server can't see your disk. A complete file holds exactly the published bytes if you get each piece this way:

1. **Store only a piece that your plan still lists to `fetch`.** The server would go on counting a verified one, whatever you wrote over it. If you doubt one, `VERIFY` the bytes that you hold, and a mismatch puts it back in the plan.
2. **Delete your scraps of the piece before you fetch it,** whether they failed a check or never had one. Otherwise a later `reuse` has you move an old, damaged scrap over the good bytes.
3. Store its `await` parts as scraps, and the rest in their files.
4. Send `VERIFY` with the digest of the bytes that you stored, read back from there. If its reply is lost, repeat it before you touch them. After a mismatch, or a crash before you sent it, start again from the plan.

And keep to these:

- Keep each chosen file at the size that `FILES` gives. Create it even if it's empty, and cut off whatever an earlier edition or copy left past its end.
- Sync your writes and deletions before the `VERIFY`, `MOVED` or `HAVE` that reports them.
- When you move a part, sync the new copy before you delete the old one. Save a scrap whole or not at all, as by a rename, so that a crash can't leave half of one to reuse.
- `reuse` may name a part that's already in its file, so that you have no scrap of it. Then just confirm it.

### Files that you already have

1. Choose the file, and make the moves that the plan lists. Then **delete any other scraps that you have of it.**
2. Put your copy in its place, but **leave alone any of the file's bytes that are verified already,** which are those in pieces that the plan doesn't list to `fetch`. A refused `HAVE` takes no verification back, so a wrong copy of those would stay.
3. Send `HAVE` with the `sha256sum` of the file as it now stands. An empty file's digest is that of no bytes.

The pieces that it verifies are like any others from then on.

This saves fetching a renamed file again. Say that `a` in the first example is renamed to `a2`, and published with `--new-edition`. [Upgrade](#upgrading), rename your copy too, and find its number in `FILES`, which is still 0 here. Then:

    exec 3<>/dev/tcp/127.0.0.1/7700
    printf '%s\n' 'LOGIN replace-with-a-random-token' 'SELECT 0' \
      "HAVE 0 $(sum AAAAaa)" QUIT >&3
    cat <&3

`SELECT 0` lists `fetch 0` and `fetch 1`, and the reply to `HAVE` is:

    OK 3
    fetch 1
    await 1 1 0 1
    await 1 2 0 1

**A piece that the file shares with a neighbor still needs a `VERIFY`,** unless it's verified already, since the file's digest says nothing about the neighbor's bytes. That's at most its first and last pieces, however long it is, and the file is incomplete until they're verified. If you have the neighbors too, you can take those pieces' bytes from your own copies, without a `GET`. The [four steps](#storing-pieces) still apply, so delete your old scraps of them first.

### Upgrading

You're on the edition in which you first chose a file, until you upgrade. If you've never chosen one, you're always on the current edition. While yours isn't the current one, `SELECT`, `PLAN`, `GET`, `VERIFY`, `HAVE`, `MOVED`, `STATUS` and `DISCARD` get `ERR wrong_edition`, which changes nothing and leaves the connection open. `INFO` and `FILES` always describe the current edition. You may miss any number of editions, since yours is compared straight with the current one, and if yours is published again you just carry on.

**Each connection upgrades for itself.** One that logged in while you were behind gets `ERR wrong_edition` for those eight requests until it has itself sent an accepted `UPGRADE`, even after another has upgraded you. If you've upgraded already, that just lists your plan.

The server can't know where any other connection got its numbers. If it logs in after your upgrade, or you've never chosen a file, they're taken for the current edition's. So **on each connection, compare `INFO`'s fingerprint with the one that your numbers came from,** before you send any. If it differs, drop them, and take the steps below, even if you may have upgraded already.

Files and pieces have other numbers in each edition, so **know your scraps by path and offset,** and not by number. To upgrade:

1. Stop your other connections. Afterward, each has to drop its old numbers, and then upgrade too or log in again.
2. Read `INFO`, `FILES` and `CHANGES`. **An upgrade can't be undone, and `CHANGES` shows what it will drop:** a removed file leaves your selection, and none of your bytes of a removed or changed file counts any more. If that looks like a mistake, wait. You lose nothing by staying behind.
3. Send `UPGRADE` with `INFO`'s fingerprint. It's saved whole before its reply, and is safe to repeat.
4. Repeat no request from the old edition, even one whose reply you missed.
5. Delete the scrap bytes that the new plan doesn't list under `keep`, `reuse` or `discard`, and give each chosen file its new size.
6. Follow the plan as usual. A part to `reuse` may now be partly in its file already, so move the rest, and then confirm it.

After an upgrade:

- Your selection has the same paths in the same order, less those that were removed. A changed file stays chosen, and an added one isn't chosen.
- A piece is verified exactly when each of its bytes is in an unchanged file, and lay in a piece that you had verified. So a complete, unchanged file may need a piece at its edge fetched again.
- A part is apart exactly when the new plan has `await`, `keep` or `discard` for it, or its file is unchanged and any of its bytes was apart.

## What's proved

`stet prove` shows these for every collection, selection and request. Two limits apply to them all:

- The proofs are about what's saved, and what's worked out from it. That each reply reports the right one of those results, in the right lines, is only tested.
- They assume that the store keeps what it accepts. It can still turn a valid change down, as when the disk is full.

**Pieces** (src/layout.stet, collection.stet and state.stet)
- A list of file sizes is accepted exactly when it's within the limits above.
- A piece's parts are exactly its bytes, in order.
- A piece is read and hashed from the right place in the files, so long as they don't change meanwhile. Finding the files and their sizes is only tested.
- A start saves nothing unless the folder, listed again once it has been read, has the same paths and sizes. Which path a refusal names is only tested.

**Plans and progress** (download.stet, part_set.stet, schedule.stet and scraps.stet)
- A file is reported complete exactly when it's chosen, every piece that touches it is verified and none of its parts is apart. So a scrap never is, even if it's a whole file. Its counts of pieces are right too. That `VERIFY` and `MOVED` list complete files once each and in rank order is only tested.
- The schedule has every wanted piece that isn't verified, once, and no others.
- For any n, the pieces that the best n files need come before all the rest. Those that each file adds are in ascending order.
- Every scrap is listed once, in the collection's order, with the right bytes and the advice above. Nothing in a wanted piece is listed to discard.
- A part is listed to reuse exactly when it's apart, its file is chosen and its piece is verified. `VERIFY` lists just those in its piece, in the plan's order.
- When data from before `MOVED` is opened, a part is apart exactly when the old plan listed it as a scrap or to reuse. Reading that data from disk is only tested.

**Editions** (edition.stet, upgrade.stet, state.stet, talk.stet and main.stet)
- A file counts as unchanged exactly when both editions have its path, size and digest. `CHANGES` names just the files that are removed, added or changed. That it names each once, and in order, is only tested.
- An upgrade's selection, verified pieces and parts apart follow the three rules at the end of [Upgrading](#upgrading), byte by byte. So it never counts a changed or unchecked byte as verified, and never schedules a piece whose bytes are all unchanged and verified.
- A member who is behind can't change their download, except by upgrading it. That their `PLAN`, `STATUS` and `GET` are refused too is only tested.
- A connection that logs in while its member is behind can't change their download, or get a `PLAN`, `STATUS` or `GET` answered, until it has itself sent an accepted `UPGRADE`. That it's served from then on is only tested.
- A new edition changes nobody's download, and leaves each member who has chosen a file on their own edition, unless that start forgets them. One member's requests never change another's download or edition.
- `UPGRADE` is let through exactly when it names the current edition. It's saved in one change, which leaves the member on that edition, and changes nothing if they already were.
- Nobody is served until the collection's fingerprint is saved as the current one.
- Once anyone has chosen a file, a new edition is published only if it's allowed, it has a file, and the last one's files are on record. That it takes `--new-edition` to allow it is only tested.
- Nobody is forgotten without `--forget-departed`, or by a start that's refused. Whoever is in `MEMBERS` keeps their download and stays on their edition. Forgetting is one change, and leaves nothing of a forgotten member's download. That the flag forgets everyone else, drops unused editions and logs the right count is only tested.

These rely on jobs that are only tested: working out the fingerprint, listing each file once and hashing it, saving each edition's list, and reading back the right two to compare. It's also only tested that a member whose selection becomes empty still counts as having chosen a file.

**What's saved** (change.stet, state.stet, commands.stet and main.stet)
- A connection makes only the change that its latest request asked for, and confirms it only once it's saved.
- Within an edition, a piece becomes verified only by a `VERIFY` with its published digest, or by a right `HAVE` of a file that the whole piece lies in. It stops being verified only by a `VERIFY` with a wrong digest, or by a `DISCARD` when no chosen file needs it. Only `SELECT` changes the selection.
- Within an edition, a part comes to be apart only by being a scrap in the plan. It stops being apart only by a `MOVED` that names it while it's listed to reuse, by an accepted `HAVE` of its file, or by a `DISCARD` of its piece.
- An accepted `HAVE` verifies every piece that lies within its file, and leaves none of that file's parts apart. It changes nothing about any other file's pieces or parts.
- For a member on the current edition, the rules let a change through exactly when it's valid: a selection of files that exist, each once; a check of a wanted piece; a `HAVE` of a chosen file with its published digest; a discard of pieces that exist and aren't wanted; or moves whose pieces and files exist. It then does what was asked, and otherwise nothing.
- Making a change again straight away is allowed, and changes nothing more.

`HAVE` is checked against the server's list of each file's digest. That this list is right for the current edition is only tested.

**Keeping members apart** (talk.stet and state.stet)
- A connection reads and changes only the download of the member that its token was found to belong to. Nobody else's download goes into what it reads, the outcome of its change or the reason for a refusal.
- That leaves out timing, and what members share: memory, turns and the disk. One member's load can bring another `ERR busy` or `ERR down`.

**Memory** (talk.stet)
- No request is carried out until the memory that's estimated for it has been reserved. That the estimate is enough, and not far too much, is only tested.
- A reply is never sent during one of the turns that lines over 64 KiB take, so a client that's slow to read it doesn't keep the turn.

## What's checked as it runs

A piece's digest is checked each time it's read for a member, so one that has changed on disk is refused.

## What's only tested

Reading requests, logging in, and surviving races and crashes are only tested too. The first ten of these run the real server on a simulated network and disk:

- src/members.tests compares two members' replies with a plain model (model.tests), on generated collections, through power failures, new editions and forgotten members, and with three connections at once.
- src/client.tests has a client follow its plans over two connections, through failed and late checks, files copied in from elsewhere, lost replies, missed plans, restarts and upgrades. It keeps track of where each byte is, and is never told that a file is complete before it's all in place.
- src/client_disk.tests has a client that holds the bytes themselves, and [stores them as above](#storing-pieces), through damaged and unchecked pieces, wrong copies, missed plans and upgrades. Each file that's called complete has to hold exactly the published bytes. Its own disk never loses or tears a write, so the advice on syncing isn't tested.
- src/main.tests has the protocol's examples, races, and crashes and disk faults in the middle of each kind of change.
- src/moves.tests has examples of parts that are apart, and races between moves.
- src/have.tests has examples of `HAVE`, with shared pieces, races, crashes and disk faults.
- src/editions.tests has examples of publishing and upgrading, with races, crashes and disk faults in the middle of them.
- src/starting.tests changes the folder at each stage of a start, and empties it.
- src/departed.tests has examples of `--forget-departed`, with crashes and disk faults in the middle of it.
- src/old_data.tests opens the three data folders in test/, which older servers wrote.
- src/commands.tests runs each kind of request in just the memory that it asks for.
- test/run.stet runs the built server at its largest counts and piece size. It sends crowds of up to 200 connections to one that has 256 MB, and small requests to one that has 64 MB.
- test/editions.stet has a crowd upgrade at the largest counts in 256 MB, and publishes an edition with over 64 MiB of paths.
- test/departed.stet fills 256 MB with departed members' editions, and forgets them.

The server can't see a member's disk, so it relies on the client to keep what it has verified, and to make the moves that it confirms.

## The rest of the code

src/main.stet starts the server, and talk.stet handles a connection. protocol.stet reads each request, commands.stet carries it out, and replies.stet words the answer. collection.stet reads the published files, change.stet has the rules for changing a download, and state.stet saves members' progress. edition.stet compares editions, catalog.stet saves them, and upgrade.stet carries a download from one to another.
