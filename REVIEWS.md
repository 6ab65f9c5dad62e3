# Reviews

## 2027-01-07, of f1e6e5c

### Bug: reimaging a brick that's damaged on disk resets the connection, with no reply
It takes a damaged file to see this. No wrong samples were served.

**Input.** Start with `--volume 3072,256,64 --brick 256,256,64 --border 0,0,0 --sample-bytes 1`.
1. Upload 4 MiB of random bytes as version 1 of each of `0,0,0` to `5,0,0`. Wait 2 s, and stop the
   server.
2. Change the byte at offset 1,000,000 of the one `store/*.table` file in the data folder, and start
   the server again. `FETCH 0,0,0` now gives `ERR down`, as it should.
3. Upload new samples as version 2 of `0,0,0`. Or send `WITHDRAW w 0,0,0 0,0,0`, and upload them
   with `auto`.

**Right answer.** `ERR down`, on a connection that stays open, unless the new images are stored.
README.md says that `ERR down` is the reply when the store fails, and that "samples that are damaged
on disk get `ERR down`".

**What it did.** It reset the connection with no reply, and logged a panic, `damaged_row`. It does
so on every try, and after a restart. README.md gives a reset as the sign that memory is short and
that the upload has to be sent again, and `SUGGEST` goes on listing the withdrawn brick. So a sender
that follows README.md would resend it without end, and never be told that the store has failed.

### For the owner to decide
README.md or NOTES.md gives each of these rules, or they follow from one. All were seen. The short
samples are for volume `12,1,1`, brick `4,1,1` and border `1,0,0`.
1. **A refused `auto` upload can end a later withdrawal.** For `0,0,0`, `abcd` gets `OK` and `wxyz`
   gets `ERR conflict`. After a `WITHDRAW`, a retry of `wxyz` gets `OK` and is served for analysis,
   though it was imaged before the withdrawal. The real new images then get `ERR conflict`. The
   ticket allows this, but README.md says that it's safe to send any request again.
2. **`auto` can bring back images that an older build replaced.** In test/data/before-auto.tar.gz,
   the brick is withdrawn at version 2, and `abcdefgh` with `auto` becomes version 3. Such a folder
   has no record of version 1, so its samples count as new, whatever they were.
3. **`auto` can't reimage a blank brick.** Upload zeros, withdraw the brick, and upload zeros with
   `auto`: that gets `ERR withdrawn`, and `SUGGEST` keeps listing it. The ticket would store it as
   the next version. This is the open question in NOTES.md.
4. **A withdrawal misses bad images that are still on their way.** A brick in its box that arrives
   just after it is stored as usual, and isn't held.
5. **Restoring an older copy of the data folder reuses delivery ids.** Delivery 1 was of `2,0,0`
   before the restoring, and of `0,0,0` after it. The first caller's `DONE 1` got `OK`, and finished
   a brick that it had never seen. README.md recommends a backup for damage, with no such warning.
6. **Damage is only found when it's read, and no upload mends it.** One changed byte stopped three
   padded bricks. A repeat of the damaged brick's upload got `OK`, and `FETCH` still got `ERR down`.
7. **Anyone who can reach the port can do anything,** including `WITHDRAW` and another caller's
   `DONE`. Sixty callers who fetched a 32 MiB brick and didn't read it took 2 GB of memory.
8. **The limit on open files stops uploads.** With a limit of 256, they got `ERR down` at 8 GiB in
   random order. README.md's advice on setting it was enough.

### What else was tried, with no bug found
- 120,000 random requests on 100 small layouts, with kills and restarts, against a separate model in
  Python. It covered retries, `auto`, overlapping withdrawals, suggestions and every byte served.
- Odd lines, numbers at their limits, line ends in samples, oversized bodies, callers who close
  early, and the last brick of the longest axis.
- 200 races of 16 senders with `auto`, 2,000 callers waiting in `NEXT`, and one wait of 32 minutes.
- 27 senders of 32 MiB bricks at once, and then 90 s of reimaging while the largest padded brick was
  being fetched. Nothing was refused, the slowest fetch took 22 s, and memory reached 1.1 GB.
- The largest grid with all 4,194,304 bricks uploaded, and 40 withdrawals of nearly 20,000 each.
  `SUGGEST` took 0.7 s and a restart 5 s, in 430 MB.
- Data files cut short, changed or removed, a folder replaced while in use, and a second server
  started through a link. Each was refused or reported, but for a log cut short after a kill. That
  lost its last upload with no warning, as the store can't tell it from an unfinished write.

Not tried: a real full disk or power failure, and the tool that `stet deploy backup` writes.

## 2027-01-07, of ae7c901
The code is the same as in the review above, so its bug is still open. This one looked elsewhere.

### Bug: a brick that `NEXT` couldn't send isn't offered again, if the disk fails at that moment
It takes a caller who hangs up during a disk fault. No samples were lost, and none were wrong.

**Input.** Start with `--volume 256,256,256 --brick 256,256,256 --border 0,0,0 --sample-bytes 2`.
1. Upload 32 MiB of random bytes as version 1 of `0,0,0`, and wait 3 s.
2. Send `NEXT 0 604800`, and read only the first line of the reply.
3. Make the disk seem full, with `strace -f -p PID -e inject=pwrite64,fallocate:error=ENOSPC`. One
   failed sync does as well, with `inject=fdatasync:error=EIO:when=1`.
4. Close that connection, wait 2 s, and stop strace, so that the disk works again.
5. Send `NEXT 60 600` on a new connection.

**Right answer.** A delivery of `0,0,0`, as there is without step 3. NOTES.md says: "If the server
finds that it can't send a brick that `NEXT` has leased, the brick is offered again within 10
seconds." Its one exception is a brick that's lost unnoticed, and the server noticed this one. So it
should be on offer once the disk works again, at the latest.

**What it did.** `NONE` after 60 s, and `NONE` again after a restart, while `STATUS` had
`unfinished=1`. The log said "delivery 1 wasn't sent, but stays leased until" a time a week later.
`FETCH 0,0,0` worked, but no reply tells an analyst which brick to ask for.

### For the owner to decide
All were seen.
1. **One damaged byte can later stop uploads of other bricks.** The layout was volume
   `5120,5120,640`, brick `256,256,64`, border `8,8,8` and 1-byte samples. After 40 uploads, one
   byte of a `store/*.table` file was changed. The next 3,055 uploads, about 12 GiB, got `OK`. From
   then on every new brick got `ERR down` after 10 s, even after a restart. Only the log had warned.
   README.md says just that the damaged samples get `ERR down`, and a backup from before the damage
   would lack those 3,055 bricks.
2. **A plain copy of a busy data folder is seldom a backup.** Of 9 copies made by `cp -a` during
   uploads, 7 wouldn't open, with exit code 4. The other 2 were right. README.md recommends
   `stet deploy backup`, but this toolchain lacks the tool for that, so it's still untried.
3. **Short memory resets more than uploads.** With `STET_MEMORY=64M` and 30 overlapping withdrawals
   of 20,000 bricks, `WITHDRAW` was reset with no reply. So were 29 of the 30 `RESTORE`s, even after
   a restart. README.md warns of this only for uploads. With no limit, 300 of them took 220 MB.
4. **A caller who asks ahead can lose its lease.** One who sent `NEXT` and left a large delivery
   unread was cut off after 60 s, or 2 s when memory was short, and the brick was offered again 10 s
   later. NOTES.md doesn't list that closing, nor the one after `ERR busy` in a wait for memory.

### What else was tried, with no other bug found
- Faults injected into the built server: a full disk, a full quota, failed reads, failed and slow
  syncs, and no more open files. It recovered by itself, and lost no confirmed upload.
- 100 kills while storing blank bricks, or the store's own log as samples. Changed bytes in that
  log, which were always refused. Odd `--data` paths, and one data folder inside another.
- Samples that look like requests, HTTP or TLS. Many requests sent at once with a bad one among
  them, and callers who close only their sending side.
- README.md's real volume for 20 minutes, with `SUGGEST`, `auto` and two analysts. It took
  39,800 bricks of mostly zeros, 21 GB on disk, and refused nothing. Memory was at 410 MB and still
  rising slowly. A restart after a kill took 0.4 s, and spot checks of the samples were right.
- 5,000 callers in `NEXT` during uploads, and 200 analysts of the largest bricks in 1 GB. Of 100
  `SUGGEST`s at once on the largest grid, 49 got `ERR busy` after a minute, as README.md says.
- An upload that trickled in for 28 minutes, half an upload behind a `NEXT` of 32 minutes, and a
  shutdown while busy.

Not tried: a real full disk or power failure, a change of the clock, and waits of an hour or more.
