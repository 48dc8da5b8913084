# Messages That Crossed in Transit

An HTTP messaging service for art couriers. Each message says which messages its writer had seen, and may set or approve details such as the truck or the receiver. The service works out which messages crossed, and shows everyone on the trip the agreed plan, the open clashes, the approvals that no longer hold and whether a handover may go ahead.

## Running it

    stet build
    tmp/main

It listens on 127.0.0.1:8080 and saves its data in data/. Set `HOST`, `PORT` and `DATA` to change those, and `DAILY_ALLOWANCE` (32MB) to change how much one account may add.

**Let only people you trust reach it,** as by a private network or a proxy that checks who they are. Anyone who can reach it may sign up, nothing is ever deleted, and all data stays in memory. The allowance stops one account from filling the server quickly, but not many accounts, or years of use. Once it's full, everyone's messages get 507. Any account can also add anyone to its trips, under a name that looks like a museum's.

### Backing up
1. Stop the service, with Ctrl-C or SIGTERM, and wait until it has exited.
2. Copy its data folder (`data`, or the one that `DATA` names) to a new one:
   ```sh
   mkdir backup && cp -a data/. backup
   ```
3. Start it again, and keep the copy on another machine. It has every message and each password's hash, so keep it private.

### Restoring
**The service has to be stopped for a restore.** If its folder is swapped while it runs, it can reply 201 to uploads that are gone after a restart.
1. Stop the service, and wait until it has exited.
2. Move its data folder aside, and put a copy of the backup in its place. If the folder is lost, just make the copy.
   ```sh
   mv data "data-replaced-$(date +%Y%m%d-%H%M%S)" && cp -a backup data
   ```
3. Start it again, as `DATA_THERE=1 tmp/main`, which refuses to start if the data is missing.
4. Tell everyone when the backup was made.

**Whatever was accepted after the copy is gone, password changes included.** So before any painting moves:
- Whoever changed their password since has to log in with the old one and change it again. Until then a lost phone's token works again.
- Everyone has to upload their later messages again, under the same ids. Until then a signature that they had taken back counts again, and a handover can be `clear` on it.
- Later accounts, trips and changes to a trip's people have to be made again. Anyone who was removed since is back on the trip.

## An example
The museum books a truck, which the courier approves before boarding. During the flight, both change it.

```sh
api=http://127.0.0.1:8080
call() { curl -s -w '\n' -H "Authorization: Bearer $1" -X "$2" "$api$3" ${4:+--json} ${4:+"$4"}; }
field() { sed "s/.*\"$1\":\"\([^\"]*\)\".*/\1/"; }

museum=$(curl -s $api/join --json '{"name": "museum", "password": "a long password"}' | field token)
courier=$(curl -s $api/join --json '{"name": "courier", "password": "another password"}' | field token)
trip=/trips/$(call $museum POST /trips '{"title": "Vermeer to Vienna"}' | field id)
call $museum PUT $trip/people/courier

call $museum PUT $trip/messages/museum:1 '{"saw": [], "set": {"truck": "A", "receiver": "Kim"}}'
call $courier PUT $trip/messages/courier:1 '{"saw": ["museum:1"], "approve": {"truck": "A"}}'
call $museum PUT $trip/messages/museum:2 '{"saw": ["courier:1"], "set": {"truck": "B"}}'
call $courier PUT $trip/messages/courier:2 '{"saw": ["courier:1"], "set": {"truck": "C"}, "text": "A is too low."}'
call $courier GET $trip/plan
```
```json
{"agreed": {"receiver": {"value": "Kim", "set_by": ["museum:1"]}},
 "clashes": {"truck": [{"value": "C", "set_by": "courier:2", "is_replaced": false},
                       {"value": "B", "set_by": "museum:2", "is_replaced": false}]},
 "approvals": [{"detail": "truck", "value": "A", "given_in": "courier:1", "status": "changed", "changed_by": "courier:2"}],
 "waiting": [],
 "latest": ["courier:2", "museum:2"],
 "checkpoints": {}}
```
To settle the clash, cite both sides, which `latest` always does, and set the detail:
```sh
call $museum PUT $trip/messages/museum:3 '{"saw": ["courier:2", "museum:2"], "set": {"truck": "C"}}'
```

### Clearing a handover
The organizer sets a checkpoint, which says who has to sign for which details. People sign by approving all of those in one message.
```sh
both='"approve": {"truck": "C", "receiver": "Kim"}'
call $museum PUT $trip/messages/museum:4 '{"saw": ["museum:3"], '"$both"',
  "checkpoint": {"name": "handover", "details": ["truck", "receiver"], "signers": ["museum", "courier"]}}'
call $museum GET $trip/plan
```
```json
"checkpoints": {"handover": {
  "status": "needs_signing",
  "terms": [{"details": ["receiver", "truck"], "signers": ["courier", "museum"], "set_by": "museum:4", "is_replaced": false}],
  "signers": {"courier": {"status": "unsigned", "unseen": ["truck"]},
              "museum": {"status": "signed", "signed_in": "museum:4", "unseen": []}}}}
```
The courier has yet to be told how the truck was settled. They land, catch up and sign:
```sh
call $courier PUT $trip/messages/courier:3 '{"saw": ["museum:4"], '"$both"'}'
call $museum GET $trip/plan
```
```json
"checkpoints": {"handover": {
  "status": "clear",
  "terms": [{"details": ["receiver", "truck"], "signers": ["courier", "museum"], "set_by": "museum:4", "is_replaced": false}],
  "signers": {"courier": {"status": "signed", "signed_in": "courier:3", "unseen": []},
              "museum": {"status": "signed", "signed_in": "museum:4", "unseen": []}}}}
```
**`clear` can't know of messages that are waiting or unsent.** A change that's still on someone's phone, or is stuck, can undo it once it counts, even if it has been dismissed. So before a painting changes hands, have everyone upload, read the plan again and look at `waiting`.

### Recovering from a stuck message
The courier's phone dies before `courier:4` has uploaded. `courier:5` cites it, and so is stuck:
```sh
call $courier PUT $trip/messages/courier:5 '{"saw": ["courier:4"], "set": {"time": "10:00"}}'
call $courier GET $trip/plan
```
```json
"waiting": [{"id": "courier:5", "waits_for": ["courier:4"]}],
"latest": ["courier:3"]
```
If the missing message can still be uploaded, that's all it takes. If not, the stuck one's writer reads the thread, sends the instruction again under a new id, and dismisses the dead copy. **Cite `latest`, and not the stuck message,** or the new one will be stuck too, and will dismiss nothing.
```sh
call $courier PUT $trip/messages/courier:6 '{"saw": ["courier:3"], "set": {"time": "10:00"}, "dismiss": ["courier:5"]}'
call $courier GET $trip/plan
```
```json
"waiting": [],
"latest": ["courier:6"]
```
Other messages that wait for a dismissed one are still listed, until their own writers do the same. Only its writer can dismiss a message, so do that before you leave the trip.

**Dismissing takes back a message's approvals, and nothing else in it.** If `courier:4` turns up after all, `courier:5` counts, and clashes with any instruction that crossed it and disagrees. So don't give a lost message's id to a new one.

### Taking a signature back
Dismiss the message that you signed in, which `signed_in` names, whether it counts or is stuck. Cite `latest`, since a dismissal does nothing while it's stuck itself.
```sh
call $courier PUT $trip/messages/courier:7 '{"saw": ["courier:6"], "text": "Do not go.", "dismiss": ["courier:3"]}'
call $courier GET $trip/plan
```
Each approval in `courier:3` is now `withdrawn`, for good, and the handover `needs_signing`. **Dismiss every message of yours that approves those details,** or another may become your signature, and then read the plan to be sure. To sign again, or to keep some of those approvals, give them in another message, which may be the one that dismisses.

### After losing a phone
Logging out ends only the token that you send. So log in on another phone, and change your password there:
```sh
courier=$(curl -s $api/login --json '{"name": "courier", "password": "another password"}' | field token)
courier=$(call $courier POST /password '{"old_password": "another password", "new_password": "a new password"}' | field token)
```
Every earlier token of your account then gets 401, so your other phones have to log in again. **What the lost phone sent before that still counts.** So on each of your trips:
1. Read the thread, and its `waiting`, for messages in your name that you didn't write.
2. Dismiss them all, which withdraws whatever they signed. Include those that are waiting, since they can count later.
3. Set again any detail or checkpoint that they changed, citing `latest`, since dismissing doesn't undo those.
4. If you organize the trip, check its people. If it's gone from your list, ask its organizer to add you again, so that you can do the rest.

## Routes
All but `/join`, `/login` and `/healthz` need `Authorization: Bearer TOKEN`. An error is `{"error": CODE, "message": WORDS}`, and a trip that you aren't on is a 404.

| Route | What it does |
|-|-|
| `POST /join`, `POST /login` | Take a `name` and a `password`, and return a `token` |
| `POST /logout` | Ends the token |
| `POST /password` | Takes your `old_password` and a `new_password`, ends all of your tokens, and replies as `/login` does, with a new one. A wrong old password gets 403 `bad_password`. After five, guesses are slowed, and after ten they get 429 but for one every 30 s. A new password that `/join` would refuse gets 400 |
| `POST /trips` | Starts a trip with this `title`. You're its organizer |
| `GET /trips`, `GET /trips/:trip` | Your trips, in pages (`?limit=`, and `?from=` the last page's `next`), or one of them |
| `GET /trips?organizer=NAME` | Just those of your trips that NAME organizes, in the same order and in pages of their own, so send `organizer` with each `from`. An unknown name gives an empty list, and what can't be a name is a 400 |
| `PUT`, `DELETE /trips/:trip/people/:name` | The organizer adds or removes someone, with no invitation. Anyone else on the trip may `DELETE` their own name, to leave, and otherwise gets 403 `not_organizer` |
| `PUT /trips/:trip/messages/:id` | Uploads a message: 201, or 200 for a repeat, or 409 if the id has another message. A checkpoint from anyone but the organizer gets 403 `not_organizer`, and dismissing someone else's message gets 403 `not_your_id`. The reply's `missing` lists those it cites that haven't been uploaded |
| `GET /trips/:trip/messages` | The whole thread, each message after those its writer had seen, with `waiting` and `latest` |
| `GET /trips/:trip/messages/:id/crossed` | The messages that crossed this one, and the details that each disagrees on, even if they've been settled since |
| `GET /trips/:trip/plan` | The plan, as above |

**A well-formed upload that breaks several rules** gets the first of these: 404 if you aren't on the trip, 400 `dismisses_itself`, 403 `not_organizer`, 403 `not_your_id` for its own id, 400 `cites_itself`, 403 `not_your_id` for an id that it dismisses, and then 409 `id_used`, `trip_full` or `share_used`.

**Leaving** is just like being removed. The trip goes from your list and is a 404 to you, but your messages still count. If the organizer adds you again, you see all of its past. The organizer can't leave (409 `is_organizer`).

**A message's id** is your name, a colon and a label of your choice, so you can make one offline. Names, labels and details' names are 1 to 40 of `a-z`, `0-9`, `_` and `-`.

**An app should make labels at random,** such as UUIDs. The example numbers them only to be easy to read. A citation is just an id, taken on trust. So whoever guesses an id and cites it before it's written is taken to have seen it, and if two desks on one account both write `museum:2`, whatever cites either is taken to have seen the one that was uploaded first. After a 409 `id_used`, give that message a new id, and change the citations of it before you upload the rest.

| A message's field | Meaning |
|-|-|
| `saw` | Required. Up to 100 ids. Citing a message also cites all that it had seen, so send the `latest` of your last download, or your own last message if you've written one since |
| `set` | Up to 10 details, each with a value of 1 to 200 bytes |
| `approve` | Up to 10 details, each with the value that you approve |
| `text` | Up to 4,000 bytes |
| `written_at` | An RFC 3339 time, which is only shown, in UTC. If that's outside the years 0 to 9999, it's left out |
| `checkpoint` | Only from the organizer. A `name`, its `details` and its `signers`, all required. Each list has 1 to 10 different names, in any order, and is shown sorted. Signers needn't be on the trip, or have accounts |
| `dismiss` | 1 to 100 different ids, in any order, which are shown sorted. Each has to have your own name, and none can be this message's. Once this message counts, `waiting` leaves them out, and their approvals are `withdrawn` |

**A message that arrives before one that it cites** is saved, and is listed in `waiting` unless it's dismissed. It's read and counted only once all that its writer had seen has arrived.

**A clash** lists the instructions that stand, and any replaced one that crossed one of those and disagrees with it (`is_replaced`).

**An approval's status** is `withdrawn`, `holds`, `changed` or `not_agreed`. It's `withdrawn`, for good, once a message that counts has dismissed the one that it's in, whichever arrived first. That comes before the other three, has no `changed_by`, and makes nobody `signed` or `lapsed`. Otherwise it's `changed` once the detail is given another value by a message that the approver hadn't seen. It's `not_agreed` if nothing has changed, but the plan doesn't give that value, as during a clash.

**A checkpoint's terms** are its two lists. They're replaced, agree, clash and are settled just as a detail's values are, and `terms` lists those that stand, or a clash's sides, in the thread's order. A checkpoint can't be removed. Its status, and each signer's, is the first that fits:

| A checkpoint is | If |
|-|-|
| `terms_clash` | Its terms have an open clash. `signers` is then `{}` |
| `not_agreed` | One of its details is unset, or in a clash |
| `needs_signing` | Some signer isn't `signed` |
| `clear` | None of those is so, and it may go ahead |

| A signer is | If |
|-|-|
| `signed` | One message of theirs approves all of its details, and each of those approvals `holds`. `signed_in` names the first in the thread |
| `lapsed` | One message of theirs approves all of its details, and one of those approvals is `changed` |
| `unsigned` | Neither is so. Approvals in separate messages don't add up, and setting a value isn't approving it |

A signer's `unseen` lists each of the checkpoint's details that has a standing instruction which they didn't write, and which none of their messages had seen. It's empty once they're `signed`.

**An account may add 32 MB at once,** and gets that back in the course of a day. A new trip or person counts as 1 KB, and a message as 1 KB more than its contents, so that's about 25,000 short messages or 900 of the largest. Past it, those three routes reply 429 with `Retry-After`. Repeats and refusals use none of it, and a restart gives it all back. Leaving, removing someone and changing your password are free, and work when it's spent. So is adding someone who is already on the trip, except under a new `Idempotency-Key`, which costs 1 KB because its reply is kept.

A trip has at most 100 people and 2,000 messages (409 `trip_full`), of which one person may write 1,000 (409 `share_used`). Past either limit on messages, even one that would settle a clash is refused, so the order of uploads decides which are accepted. A full trip's people have to start a new one. A member organizes at most 10,000 trips. Each read works the plan out afresh. On a full trip of the largest messages, with 1,000 checkpoints, that took 0.4 to 2 s, by how the messages crossed.

## Known limits
- **Someone who is off the trip, or at a limit on messages, can't take a signature back,** because a dismissal is a message too. The checkpoint stays `clear` until someone else acts. The organizer can add a person who is off the trip again. Anyone who can still write can give one of the checkpoint's details another value, which makes the signature lapse for good, and the organizer can name other signers. On a full trip nobody can write, so its people have to start a new one.
- **Whoever has a lost phone can hold up a change of password** by guessing at the old one. After ten wrong guesses the whole account gets one try every 30 s, and they can keep taking it. Meanwhile the account can be taken off any trip that it doesn't organize, so ask each organizer to remove you, which shuts the phone out of that trip.
- **A full server can refuse a long trip's plan and thread with 503,** even after a restart, until `STET_MEMORY` is raised.
- **`/healthz` says `ok` even while nothing can be saved,** as when memory is full or the data folder is gone. So watch for uploads that get 503 or 507 too.

## What's proved, and what's tested
An *instruction* is the value that one message sets for one detail, and it *stands* until it's replaced. Two messages *crossed* if neither's writer had seen the other.

**Proved of the plan,** for any messages. src/plan_rules.stet says what a plan has to show, with the other files named src/*_rules.stet.
- The plan is worked out from all of the trip's saved messages and no others, and no messages can make that work panic or run forever.
- A message *counts* once all that its writer had seen has arrived, and never before. Until then it's *stuck*. Messages that cite each other in a circle stay stuck.
- `waiting` lists each stuck message, with what it waits for, unless a message that counts has dismissed it. It lists nothing else.
- Dismissing takes back only approvals. If what a dismissed message waits for arrives, its instructions, checkpoint, citations and dismissals count, so it can still change whether a checkpoint is `clear`.
- A writer has seen just the messages that they cite, and whatever those had seen. An instruction is replaced just when the writer of another for that detail had seen it, so clocks play no part.
- A detail that has been set is among the clashes just when two instructions for it crossed and disagree, and none was written after seeing both. Otherwise it's agreed, `set_by` names just the instructions that stand, and whoever asked for a different value was seen by someone who asked for the agreed one. No other detail is shown.
- A clash lists just the sides described above, each once, with its own value and whether it's replaced. At least two of them differ, and whoever cites them all has seen every instruction that counts for that detail.
- Every approval in a message that counts is listed once, and no other. It's `withdrawn` just when a message that counts has dismissed its own, and then has no `changed_by`. Otherwise it's `changed` just when a different value came after it or crossed it, and `changed_by` names such a message. Otherwise it `holds` just when its value is the agreed one.
- A checkpoint is listed just when a message that counts has set it. Its terms clash by the same rule as a detail's values, and `terms` is just those that stand or are a clash's sides, in the thread's order.
- A checkpoint's status, and each signer's status, `signed_in` and `unseen`, are just as described above.
- So a checkpoint is `clear` just when its terms are agreed, and each signer has approved all of its agreed values in one message of their own, and those approvals hold. Each signer had then seen every other value that those details have been given, in the messages that count. No message that counts has dismissed any of those signatures.
- `latest` is just the messages that no other has seen, and to cite them is to cite all that count.
- The same messages, in any order, give the same plan, down to the order of its lists. The order can still decide which messages are saved: at a limit on messages, when two share an id, and when their writer is removed in between.

**Also proved:**
- Everyone on a trip can get its thread. It has just the messages that count, each after all that its writer had seen, with its citations, text, details, checkpoint and dismissals as they were sent. Its `waiting` and `latest` follow the plan's rules, and each time that it shows is in the years 0 to 9999.
- Everyone on a trip can get the crossings of a message that counts. They're just the messages that count and were written without knowledge either way, each with just the details that both set differently.
- A well-formed upload that the allowance lets through is accepted just when all of these are so. It's then saved as it was sent, and only its first upload gets 201.
  - Its writer is on the trip, and is the organizer if it has a checkpoint.
  - Its id has their name, and so does each id that it dismisses.
  - It doesn't cite or dismiss itself.
  - It's an exact repeat, or has a new id and is within both limits on messages.
- A receipt's `missing` is just the cited messages that haven't been uploaded.
- No route changes or removes a message, or adds one unless its writer is on the trip and its id has their name there.
- No route adds a message with a checkpoint for anyone but the trip's organizer.
- No route adds a message that dismisses an id with anyone's name but its writer's. So a saved message counts, is listed in `waiting`, or was dismissed by its own writer in a message that counts. And an approval is `withdrawn` only if its own writer dismissed it.
- No route lets one person write over half of a trip's 2,000 messages.
- No route removes a trip, replaces its organizer or takes them off it.
- Only its organizer can change a trip, except that anyone else may take themself off it, which changes nothing more of it.
- Anyone on a trip but its organizer can leave it, and is then off it, while everyone else stays. Leaving changes no message and no other trip, nor the plan, thread or crossings that anyone else gets.
- Each trip in your list is one that you're on, and in a narrowed list it has the organizer that you asked for. That none is left out is only tested.
- Everyone on a trip can get its plan. Anyone else is refused it just as if there were no such trip.
- Routes can open a saved trip or message only through the check that a member is on that trip. That doesn't cover messages' ids, or the indexes that find a person's trips.
- A trip's messages make no difference to the plan, thread, crossings or upload reply that anyone who isn't on it gets, for any trip, refusals included. That says nothing of how long a reply takes.

**Where the proofs stop.** They take each message's `saw` at its word, trust the library's store and sign-in, and don't cover running out of memory or time. Apart from the plan's own work, they say nothing of a call that panics. Those about replies are of the functions that the handlers call, so they leave out reading the request, passing on the caller and writing the JSON.

The rules on who may write, sign for or dismiss a message go by a person's name on the trip. That this is their account's name is only tested, and so is finding which messages are theirs for the limit of 1,000.

**Checked on every write:** a member organizes at most 10,000 trips. The compiler also refuses a `database.write` that skips the allowance, except in the account routes and in leaving or removing a person. What a write is charged, and when it gets 429, are only tested. It also refuses a `database.read` that skips checking the caller's token again, and that check is only tested.

**Only tested:**
- That the handlers pass on the right caller and inputs and send the answer, on drawn messages with shuffled and repeated uploads and a restart.
- That the thread shows the time that was sent, that an upload replies with its receipt, and that no id comes twice in `set_by`, `latest` or the crossings.
- That no byte of the plan changes with the clocks, or with the order of the citations and details inside a message.
- That a checkpoint's lists are read in any order and refused if they break the limits, that a checkpoint from anyone else is refused as `not_organizer`, and that the plan gives checkpoints and their signers in order of name.
- That `dismiss` is read in any order and refused if it breaks the limits, that its refusals have the right codes and order, and that the thread leaves it out of a message that has none.
- That the organizer's adding or removing someone puts just that person on the trip, or takes them off it.
- That the other routes tell an outsider nothing, and the other limits.
- A list's order and pages, and that its `next` tells nothing of a trip that you aren't on.
- That a write that's repeated under its `Idempotency-Key` is free and gets its first reply, whoever has been added, been removed or left since.
- That an account pays just for the new trips and adds that store something, on drawn steps with and without keys, and pays once when adds race.
- That changing a password ends every earlier token, even for a request that had already begun or a login that races it, and all else that's said of `/password`.
- That the steps for backing up and restoring work, on the built server.
- That an accepted message survives crashes, power losses and disk faults, and is saved once when uploads race or repeat.

The tests also compare the plan with a slow model, on drawn messages and on every way that four can cite each other and set one detail. They check `waiting` against it on every way that three messages can each cite at most one and dismiss the others. A second model checks the lists of trips, and who may add or remove whom, on drawn steps.
