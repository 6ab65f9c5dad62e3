# Reviews

## 2027-01-07, of f1e6e5c

### Bug: reimaging a brick that's damaged on disk resets the connection, with no reply
It takes a damaged file to see this. No wrong samples were served.

**Input.** Start with `--volume 3072,256,64 --brick 256,256,64 --border 0,0,0 --sample-bytes 1`.
1. Upload 4 MiB of random bytes as version 1 of each of `0,0,0` to `5,0,0`. Wait 2 s, and stop the
   server.
2. Change the byte at offset 1,000,000 of the one `store/*.table` file in the data folder, and start
   the server again. `FETCH 0,0,0` now gives `ERR down`, as it should.
3. Upload new samples as version 2 of `0,0,0`. Or send `WITHDRAW w 0,0,0 0,0,0`, and upload them
   with `auto`.

**Right answer.** `ERR down`, on a connection that stays open, unless the new images are stored.
README.md says that `ERR down` is the reply when the store fails, and that "samples that are damaged
on disk get `ERR down`".

**What it did.** It reset the connection with no reply, and logged a panic, `damaged_row`. It does
so on every try, and after a restart. README.md gives a reset as the sign that memory is short and
that the upload has to be sent again, and `SUGGEST` goes on listing the withdrawn brick. So a sender
that follows README.md would resend it without end, and never be told that the store has failed.

### For the owner to decide
README.md or NOTES.md gives each of these rules, or they follow from one. All were seen. The short
samples are for volume `12,1,1`, brick `4,1,1` and border `1,0,0`.
1. **A refused `auto` upload can end a later withdrawal.** For `0,0,0`, `abcd` gets `OK` and `wxyz`
   gets `ERR conflict`. After a `WITHDRAW`, a retry of `wxyz` gets `OK` and is served for analysis,
   though it was imaged before the withdrawal. The real new images then get `ERR conflict`. The
   ticket allows this, but README.md says that it's safe to send any request again.
2. **`auto` can bring back images that an older build replaced.** In test/data/before-auto.tar.gz,
   the brick is withdrawn at version 2, and `abcdefgh` with `auto` becomes version 3. Such a folder
   has no record of version 1, so its samples count as new, whatever they were.
3. **`auto` can't reimage a blank brick.** Upload zeros, withdraw the brick, and upload zeros with
   `auto`: that gets `ERR withdrawn`, and `SUGGEST` keeps listing it. The ticket would store it as
   the next version. This is the open question in NOTES.md.
4. **A withdrawal misses bad images that are still on their way.** A brick in its box that arrives
   just after it is stored as usual, and isn't held.
5. **Restoring an older copy of the data folder reuses delivery ids.** Delivery 1 was of `2,0,0`
   before the restoring, and of `0,0,0` after it. The first caller's `DONE 1` got `OK`, and finished
   a brick that it had never seen. README.md recommends a backup for damage, with no such warning.
6. **Damage is only found when it's read, and no upload mends it.** One changed byte stopped three
   padded bricks. A repeat of the damaged brick's upload got `OK`, and `FETCH` still got `ERR down`.
7. **Anyone who can reach the port can do anything,** including `WITHDRAW` and another caller's
   `DONE`. Sixty callers who fetched a 32 MiB brick and didn't read it took 2 GB of memory.
8. **The limit on open files stops uploads.** With a limit of 256, they got `ERR down` at 8 GiB in
   random order. README.md's advice on setting it was enough.

### What else was tried, with no bug found
- 120,000 random requests on 100 small layouts, with kills and restarts, against a separate model in
  Python. It covered retries, `auto`, overlapping withdrawals, suggestions and every byte served.
- Odd lines, numbers at their limits, line ends in samples, oversized bodies, callers who close
  early, and the last brick of the longest axis.
- 200 races of 16 senders with `auto`, 2,000 callers waiting in `NEXT`, and one wait of 32 minutes.
- 27 senders of 32 MiB bricks at once, and then 90 s of reimaging while the largest padded brick was
  being fetched. Nothing was refused, the slowest fetch took 22 s, and memory reached 1.1 GB.
- The largest grid with all 4,194,304 bricks uploaded, and 40 withdrawals of nearly 20,000 each.
  `SUGGEST` took 0.7 s and a restart 5 s, in 430 MB.
- Data files cut short, changed or removed, a folder replaced while in use, and a second server
  started through a link. Each was refused or reported, but for a log cut short after a kill. That
  lost its last upload with no warning, as the store can't tell it from an unfinished write.

Not tried: a real full disk or power failure, and the tool that `stet deploy backup` writes.
