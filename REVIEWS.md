# Reviews

## 2027-01-09, at de4b3ca
One small bug, in the allowance. I found no wrong plan, lost message or leak.

### Bug: adding someone who is already on the trip uses up the allowance
- **Input.** Start with `DAILY_ALLOWANCE=64000`. `museum` and `courier` join, and `museum` starts a trip and adds `courier`. It sends the same `PUT /trips/:trip/people/courier` 70 more times, with no `Idempotency-Key`. Then it uploads `museum:1`, as `{"saw": [], "set": {"truck": "A"}}`.
- **The right answer** is 204 each time, and then 201. The repeats add nobody. README.md charges for "a new trip or person", and says "Repeats and refusals use none of it". NOTES.md says "A repeat is free".
- **What it did.** Each repeat cost 1 KB. The first 62 got 204, the last 8 got 429, and the message got 429 with `Retry-After: 1445`. Adding the organizer's own name is charged too. A repeat under one `Idempotency-Key` is free.
- **How much it matters.** At the default allowance it took 31,999 repeats, as from an app that keeps sending its lists of people again. It only hurts the account that sends them.

### For the owner to decide
I saw each of these, and none breaks a written rule. Where there's a checkpoint, `museum:1` sets truck A and has `handover`, for the truck, with `courier` as its one signer.

1. **A dismissed signature can still clear a handover.** `courier:1` approves truck A, and is stuck behind `office:1`. `courier:2` says "Do not go", and dismisses it, so `waiting` is empty and `handover` is `needs_signing`. `office:1` arrives, and it's `clear`, signed in `courier:1`. The open question in NOTES.md only weighs the opposite case, which I saw too: it's `clear` with nothing waiting, and a dismissed change of truck then counts and undoes that. Should the plan still show dismissed messages somewhere, or ignore their approvals?
2. **A signer can't take a signature back, except by changing a detail.** `courier:1` approves truck A. `courier:2` cites it, approves truck B instead and dismisses it. It gets 201, and `handover` is still `clear`, signed in `courier:1`.
3. **`clear` is shown while a change is stuck.** `office:2` sets truck B and waits for `office:1`. The checkpoint says `clear`, and only `waiting` hints otherwise. README.md warns of this, but an app that shows just the status would miss it.
4. **Some stuck messages can never be dismissed.** Once `courier` is removed, their dismissal gets 404, and the organizer's gets 403. The organizer can add them again, but that's no help if they're gone for good, or at a limit on messages. So `waiting` is never empty again, which is what the ticket set out to stop.

The owner has already settled these two, before there were checkpoints or dismissals:

5. **At a limit on messages, a `clear` can't be stopped.** `courier` signs, and then uploads 999 stuck messages. Their change of truck gets 409 `share_used`, and so does a dismissal. Once `office` has filled the rest, the organizer's change gets 409 `trip_full`, and the plan says `clear` for good.
6. **A guessed id replaces an instruction unseen.** `office:1` sets truck B, and cites `courier:1` before it's written. `courier:1` then sets truck C. B is agreed, with no clash.

### What I tried, on the built server
- **The rules.** 600 drawn trips with clashes, approvals, checkpoints, circles, lost messages and dismissals. Each was uploaded in two orders, six at a time and with every message sent twice. The plan, thread and crossings matched a model that I wrote separately, and the plans were the same after a kill. README.md's examples run as shown.
- **Odd input.** Repeated JSON keys, nulls, bad UTF-8, control characters, leap seconds, the years 0 and 9999, names that look alike or begin with one another, and bad cursors.
- **Strangers, repeats and races.** An outsider's reads and uploads, four messages racing for one id, racing keyed retries, racing to both limits on messages and to 10,000 trips, and the 21st login.
- **The largest trips.** Five shapes of 2,000 messages with every field at its limit. A plan took at most 1.4 s, and a thread of 132 MB 0.5 s. With 24 readers at once, all got 200, and an upload to another trip took at most 0.11 s.
- **Restarts and damage.** Five stops and kills during uploads lost nothing that had been accepted. A second server on the same data won't start, and nor will one whose journal is altered, missing, or cut short after a clean stop. One that's cut short after a kill starts with what's left, and logs that.

## 2027-01-09, a second review, at c8dc9f5
I looked where the review above didn't, and found no new bug. Its bug is still there: 70 repeats of adding `courier` got 62 204s and 8 429s, and the next message got 429.

### For the owner to decide
I saw each of these. They follow from a written rule, or from how the server library works.

1. **A lost phone can go on signing.** `courier` logs in on a second phone and logs out there. The first phone's token still approves truck A, and `handover` is `clear`. It stays so once `courier` is removed. No route ends another token or changes a password. Logging in 20 more times did end the token, but README.md doesn't offer that as a cure, and it's no help against someone who has the password.
2. **A full server can also stop showing a plan.** README.md says only that messages get 507. With `STET_MEMORY=256M`, two people wrote a trip of 2,000 short messages, and six other accounts then filled the server within their allowances. That trip's plan and thread went from 200 to 503, "low on memory right now", and stayed so after a restart. A trip of 1,000 short messages could still be read, but not one of 1,000 with 4,000 bytes of text each. Raising `STET_MEMORY`, which README.md doesn't mention, cured it. On a full server of 1G, the trip of 2,000 could still be read.
3. **`/healthz` says `ok` while nothing can be saved.** It did on the full server. It also did after the data folder was removed or moved, or its journal was removed or replaced, when uploads were getting 503. So a monitor that watches it wouldn't notice.
4. **Swapping the data folder under a running server can strand accepted messages.** I moved it aside, put a copy in its place, and at once sent 499 uploads. Eight got 201, and the rest 503. After a restart those eight were only in the folder that had been moved aside. When I waited two seconds before uploading, all got 503. README.md says nothing of backups, or of stopping the server to restore one.

### What I tried, on the built server
- **Upgrades.** Data written by builds of 3f5ca16, 3fe269a, ce2948b and 7531776, and by all four in turn, after a stop and after a kill. Plans, threads, lists, tokens and keyed retries were as before, apart from the empty `checkpoints` and the times past 9999 that are now left out. Every repeat got 200, and narrowed lists found the old trips. Each old build refused newer data, and left it whole.
- **Files.** Data reached through a link, a second server on it by its real path, a dangling link, and six copies taken during uploads, which each had all that had been accepted. A journal that couldn't grow gave 507, and took uploads again once it could, with none lost.
- **The allowance.** It came out exact after 20,000 racing repeats and refusals, and after 12,800 uploads whose callers hung up. Bad `DAILY_ALLOWANCE` values stop the server before it makes any data. In four costly ways of spending one allowance, such as keyed adding and removing, memory grew by 51 MB at most. Leaving, removing, logging in and repeats still work on a full server.
- **Time,** in a simulated test that I didn't commit. Half of the allowance is back after 12 hours. A key holds for 23 hours and across a kill, and not for 25. A token ends at 30 days, and a restart doesn't bring it back.
- **Requests.** Misspelled fields, wrong JSON types, other content types, gzip, odd keys, escaped and malformed paths, 17 ways to write a time, and odd names and passwords. No password, token or value that I looked for was in the log.
- **Races.** 130 people for a trip's 99 free places, uploads racing their writer's removal, and paging through lists while trips come and go.
- **More of the largest trips.** Three shapes with indented bodies of 68,747 bytes, one all stuck. A plan of 59 MB took 0.5 s. Of 150 requests at once for one of 57 MB, 39 got 429 and the rest 200, and the server's memory peaked at 10 GB. Another trip's reads and uploads took 0.2 s at most meanwhile.
