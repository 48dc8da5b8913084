# Messages That Crossed in Transit

This is an HTTP messaging service for art couriers. A courier writes messages offline during a flight, while the museum and the shipping office keep changing the plan. The service finds the instructions that were written without knowledge of each other, and keeps any disagreement visible until someone settles it. It also shows whether everyone has signed for a handover.

## A first trip
Build the service and start it:

    stet build
    tmp/main

A *trip* is one journey of an artwork, and whoever starts it is its *organizer*. Each message on a trip *cites* the messages that its writer had seen, in `saw`. It may set or approve *details*, such as the truck. The service works out the trip's *plan* from those messages.

Run this in another terminal. The museum books a truck, which the courier approves before boarding. During the flight, both of them change it.

```sh
api=http://127.0.0.1:8080
call() { curl -s -w '\n' -H "Authorization: Bearer $1" -X "$2" "$api$3" ${4:+--json} ${4:+"$4"}; }
field() { sed "s/.*\"$1\":\"\([^\"]*\)\".*/\1/"; }

museum=$(curl -s $api/join --json '{"name": "museum", "password": "a long password"}' | field token)
courier=$(curl -s $api/join --json '{"name": "courier", "password": "another password"}' | field token)
trip=/trips/$(call $museum POST /trips '{"title": "Vermeer to Vienna"}' | field id)
call $museum PUT $trip/people/courier

call $museum PUT $trip/messages/museum:1 '{"saw": [], "set": {"truck": "A", "receiver": "Kim"}}'
call $courier PUT $trip/messages/courier:1 '{"saw": ["museum:1"], "approve": {"truck": "A"}}'
call $museum PUT $trip/messages/museum:2 '{"saw": ["courier:1"], "set": {"truck": "B"}}'
call $courier PUT $trip/messages/courier:2 '{"saw": ["courier:1"], "set": {"truck": "C"}, "text": "A is too low."}'
call $courier GET $trip/plan
```
The last call prints the plan, which is spaced out here:
```json
{"agreed": {"receiver": {"value": "Kim", "set_by": ["museum:1"]}},
 "clashes": {"truck": [{"value": "C", "set_by": "courier:2", "is_replaced": false},
                       {"value": "B", "set_by": "museum:2", "is_replaced": false}]},
 "approvals": [{"detail": "truck", "value": "A", "given_in": "courier:1", "status": "changed", "changed_by": "courier:2"}],
 "waiting": [],
 "latest": ["courier:2", "museum:2"],
 "checkpoints": {}}
```
The last two messages *crossed*, because neither writer had seen the other's. They disagree, so the truck is in a *clash*. To settle it, cite both sides and set the truck again. The plan then agrees on truck C.
```sh
call $museum PUT $trip/messages/museum:3 '{"saw": ["courier:2", "museum:2"], "set": {"truck": "C"}}'
call $courier GET $trip/plan
```

## Writing an app
The examples here carry on from the one above.

### Messages
A message's id is your name, a colon and a label of your choice, so you can make one offline. Names of all kinds, and labels, are 1 to 40 of `a-z`, `0-9`, `_` and `-`. **Make labels at random,** because a citation is taken on trust. Whoever guesses an id, or cites one that two desks both used, is taken to have seen the message that's saved under it.

| Field | What it holds |
|-|-|
| `saw` | It's required, and cites up to 100 ids. |
| `set` | It sets up to 10 details, each to a value of 1 to 200 bytes. |
| `approve` | It approves up to 10 details, each with the value that you approve. |
| `text` | It has up to 4,000 bytes. |
| `written_at` | It's an RFC 3339 time, which is shown in UTC and decides nothing. |
| `checkpoint`, `dismiss` | These have their own sections below. |

A writer has *seen* the messages that they cite, and all that those had seen. A message *counts* once all of those have arrived. Until then it's *stuck*, which means that it's saved but nobody can read it. The *thread* has the messages that count, each after all that its writer had seen.

Both the plan and the thread list the stuck messages in `waiting`, and those that no other has seen in `latest`. Cite the `latest` of your last download, or your own last message if you've written one since.

### The plan
An *instruction* is the value that one message sets for one detail. It *stands* until it's replaced by another whose writer had seen it. Two instructions that crossed and disagree are a clash, until a message that has seen both sets the detail. A clash lists the instructions that stand, and any replaced one that crossed one of those and disagrees with it (`is_replaced`). A detail that has been set, and isn't in a clash, is `agreed`.

An approval has the first status that fits:
- It's `withdrawn`, for good, if its writer has taken it back, as described under Dismissing a message.
- It's `changed`, for good, if a message that its writer hadn't seen gives the detail another value. `changed_by` names the first in the thread.
- It `holds` if its value is the agreed one.
- Otherwise it's `not_agreed`, as during a clash.

### Checkpoints
A *checkpoint* says who has to sign for which details before something, such as a handover, may go ahead. Only the organizer can set one, in a message's `checkpoint`. Its *terms* are its `details` and its `signers`, which each list 1 to 10 different names. Terms are replaced, agree and clash just as a detail's values do. A signer *signs* by approving all of those details in one message.
```sh
both='"approve": {"truck": "C", "receiver": "Kim"}'
call $museum PUT $trip/messages/museum:4 '{"saw": ["museum:3"], '"$both"',
  "checkpoint": {"name": "handover", "details": ["truck", "receiver"], "signers": ["museum", "courier"]}}'
call $courier PUT $trip/messages/courier:3 '{"saw": ["museum:4"], '"$both"'}'
call $museum GET $trip/plan
```
The plan's `checkpoints` is now:
```json
{"handover": {
  "status": "clear",
  "terms": [{"details": ["receiver", "truck"], "signers": ["courier", "museum"], "set_by": "museum:4", "is_replaced": false}],
  "signers": {"courier": {"status": "signed", "signed_in": "courier:3", "unseen": []},
              "museum": {"status": "signed", "signed_in": "museum:4", "unseen": []}}}}
```
A signer is `signed` if one of their messages approves all of the details and those approvals hold, and `signed_in` names the first in the thread. Otherwise they're `lapsed` if one approves them all but an approval in it has `changed`, and `unsigned` if not. Until they have signed, `unseen` lists each detail with a standing instruction that they neither wrote nor have seen.

A checkpoint has the first status that fits:
- It's `terms_clash` if its terms are in a clash. It then shows no signers.
- It's `not_agreed` if one of its details is unset or in a clash.
- It's `needs_signing` if some signer isn't `signed`.
- Otherwise it's `clear`, and may go ahead.

**`clear` can't know of messages that are stuck or unsent,** and one of those can undo it later. So before a painting changes hands, have everyone upload, read the plan again and look at `waiting`.

### Dismissing a message
A message can *dismiss* other messages of your own, by listing 1 to 100 different ids in `dismiss`. Once it counts, `waiting` leaves them out, and their approvals are `withdrawn`. **Cite `latest` when you dismiss,** because a dismissal does nothing while it's stuck itself.

**To recover from a stuck message,** upload the one that it waits for. If that's lost, send the instruction again under a new id, and dismiss the stuck copy. Here `courier:4` was lost:
```sh
call $courier PUT $trip/messages/courier:5 '{"saw": ["courier:4"], "set": {"time": "10:00"}}'
call $courier PUT $trip/messages/courier:6 '{"saw": ["courier:3"], "set": {"time": "10:00"}, "dismiss": ["courier:5"]}'
```
Dismissing takes back only approvals. If `courier:4` turns up after all, the rest of `courier:5` counts, and can change the plan. So never give a lost message's id to a new one.

**To take a signature back,** dismiss every message of yours that approves those details, or another may become your signature. After this, the handover is `needs_signing` until the courier signs again:
```sh
call $courier PUT $trip/messages/courier:7 '{"saw": ["courier:6"], "text": "Do not go.", "dismiss": ["courier:3"]}'
```

### Routes
Joining or logging in gives you a *token*, which lasts 30 days. Send it as `Authorization: Bearer TOKEN` to every other route here. An error is `{"error": CODE, "message": WORDS}`, and a trip that you aren't on gets 404.

| Route | What it does |
|-|-|
| `POST /join`, `POST /login` | These take a `name` and a `password`, and return a `token`. |
| `POST /logout` | It ends just the token that you send. |
| `POST /password` | It takes your `old_password` and a `new_password`, ends all of your tokens and returns a new one. |
| `POST /trips` | It starts a trip, with a `title` of 1 to 200 characters. |
| `GET /trips` | It lists your trips in pages, of 50 or a `limit` of 1 to 200. Send a page's `next` as `from` to get the one after. Add `organizer=NAME` to each request for just that organizer's. |
| `GET /trips/:trip` | It shows a trip and its people. |
| `PUT /trips/:trip/people/:name` | The organizer adds someone, with no invitation. They see all of the trip's past. |
| `DELETE /trips/:trip/people/:name` | The organizer removes someone, or anyone else leaves by their own name. Their messages still count. The organizer can't leave. |
| `PUT /trips/:trip/messages/:id` | It uploads a message, and replies 201, or 200 for a repeat. The reply's `missing` lists the cited messages that haven't arrived. |
| `GET /trips/:trip/messages` | It shows the whole thread. |
| `GET /trips/:trip/messages/:id/crossed` | It lists this message's *crossings*, which are the messages that crossed it, with the details that each disagrees on, even if those have been settled. |
| `GET /trips/:trip/plan` | It shows the plan. |

An upload is always safe to send again. To retry any other write to a trip, send an `Idempotency-Key` header with a value of your choice. For a day, a repeat under that key gets the first reply and does nothing.

A well-formed upload to one of your trips gets the first refusal that fits:
1. It gets 400 `dismisses_itself` if it dismisses its own id.
2. It gets 403 `not_organizer` if it has a checkpoint and you aren't the organizer.
3. It gets 403 `not_your_id` if its id has someone else's name.
4. It gets 400 `cites_itself` if it cites its own id.
5. It gets 403 `not_your_id` if it dismisses someone else's message.
6. It gets 409 `id_used` if another message has its id. Give it a new one, and change your citations of it before you upload the rest.
7. It gets 409 `trip_full` if it's new and the trip has 2,000 messages, or else 409 `share_used` if you wrote 1,000 of them.

### Limits
Past either limit on messages, even one that would settle a clash is refused, and a full trip's people have to start a new one. A trip has at most 100 people, and an account organizes at most 10,000 trips. An upload's body may be 72 KiB, and any other 64 KiB.

**Someone who is off the trip, or at a limit on messages, can't take a signature back,** because a dismissal is a message too. The organizer can add someone again who is off the trip. Otherwise, anyone who can still write can give one of the checkpoint's details another value, which makes the signature lapse, or the organizer can name other signers. On a full trip nobody can write, so a checkpoint that's `clear` stays so.

Each account has an *allowance* of 32 MB to add, and gets it back in the course of a day. A new trip or person costs 1 KB, and a message costs 1 KB more than its contents. When too little is left, those writes get 429 with `Retry-After`. The other routes are free, and work when it's spent. Repeats and refusals cost nothing, and nor does adding someone who is already on the trip, except under a new `Idempotency-Key`, whose reply has to be stored.

### After losing a phone
Log in on another phone, and change your password there, which ends the lost phone's token. **What it sent before that still counts.** So on each of your trips:
1. Look through the thread and `waiting` for messages in your name that you didn't write, and dismiss them all.
2. Set again any detail or checkpoint that they changed.
3. If you organize the trip, check its people. If it's gone from your list, ask its organizer to add you again.

**Whoever has the lost phone can hold up your change of password** by guessing at the old one. After ten wrong guesses, `/password` gets 429 but for one try every 30 s, and they can keep taking that try. Meanwhile your account can be taken off any trip that it doesn't organize, so ask each organizer to remove you until you have changed it.

## Operating it
| Variable | What it sets |
|-|-|
| `HOST`, `PORT` | The service listens here, by default on 127.0.0.1:8080. |
| `DATA` | It saves its data in this folder, by default `data`. |
| `DAILY_ALLOWANCE` | Each account has this allowance, by default `32MB`. A restart refills it. |
| `STET_MEMORY` | It may use this much memory, such as `2G`. By default, that's all that its machine or container has. |

**Let only people you trust reach it,** as by a private network. Anyone who can reach it may sign up, under a name that looks like a museum's, and add anyone to their trips.

Nothing is ever deleted, and all data stays in memory, so many accounts or years of use can fill the server. Everyone's messages then get 507. **A full server can also refuse a long trip's plan and thread with 503,** until you raise `STET_MEMORY`.

`GET /healthz` shows only that the service is running. **It says `ok` even while nothing can be saved,** so also watch for uploads that get 503 or 507.

### Backing up and restoring
For either job, stop the service with Ctrl-C or SIGTERM, and wait until it has exited. **If its folder is swapped while it runs, it can lose uploads that it has accepted.**

To back up, copy the data folder and start the service again. Keep the copy on another machine, and keep it private, since it has every message and each password's hash.
```sh
mkdir backup && cp -a data/. backup
```
To restore, move any data folder aside, and put a copy of the backup in its place. Then start the service as `DATA_THERE=1 tmp/main`, which refuses to start if the data is missing.
```sh
mv data "data-replaced-$(date +%Y%m%d-%H%M%S)" && cp -a backup data
```
**Whatever was accepted after the backup is gone,** so tell everyone when it was made. Before any painting moves:
- Whoever has changed their password since has to change it again, from the old one. Until then a lost phone's token works again.
- Later accounts, trips and changes to a trip's people have to be made again. Until then anyone who was removed is back on the trip.
- Everyone has to upload their later messages again, under the same ids. Until then a signature that they took back counts again.

## What's proved, and what's only tested
These follow the numbered rules in [NOTES.md](NOTES.md), which must always hold.

1. **Replacing.** It's proved that an instruction is replaced just when the writer of another for that detail had seen it, going by citations alone.
2. **Clashes.** It's proved that the agreed details, the clashes and a message's crossings are as described above. That no id comes twice in `set_by`, `latest` or the crossings is only tested.
3. **One plan.** It's proved that the plan comes from all of the trip's saved messages, is the same whatever order they arrived in, and can't panic or hang. The order can still decide which messages are saved, as at a limit. That the clocks, and the order inside a message, change no byte of it is only tested.
4. **Approvals.** It's proved that each approval in a message that counts is listed once, with the right status. That `changed_by` names the first change, and not just some change, is only tested.
5. **Checkpoints.** It's proved that each checkpoint and signer is shown as described above. So when one is `clear`, each signer has approved its agreed values in a message that they haven't dismissed, having seen every other value in the messages that count.
6. **Stuck messages.** It's proved that the thread has just the messages that count, and that `waiting` lists just the others that haven't been dismissed.
7. **Keeping messages.** It's proved that a well-formed upload to your trip, within your allowance, is accepted unless a refusal above fits, that it's saved as it was sent, and that no route changes or removes it. The order of refusals is only tested, and so is surviving crashes, disk faults, races and a restore.
8. **Privacy.** It's proved that just the people on a trip get its plan and thread or can write to it, and that its messages change no plan, thread, crossings or upload reply for anyone else. It's also proved that your list has only your trips. That it leaves none out, and that outsiders learn nothing in other ways, are only tested.
9. **Names.** It's proved that nobody writes, signs or dismisses under another person's name on the trip. That this is their account's name is only tested.
10. **Organizers.** It's proved that only the organizer sets a checkpoint or changes a trip, except that anyone else can leave, which changes no plan or thread for the others. That adding or removing someone affects just that person is only tested.
11. **Room.** It's proved that one person can't write over half of a trip's messages, but finding which are theirs is only tested. The limit of 10,000 trips is checked on every write, and the limits on people and bodies are only tested.
12. **The allowance.** The compiler refuses a write that skips it, except to an account or to take someone off a trip. What each write costs, and repeats under a key, are only tested.
13. **Passwords.** The compiler refuses a read that doesn't check its token again. That check, and all that `/password` does, are only tested.

The proofs take each `saw` at its word, and trust the library's store and sign-in. They don't cover running out of memory or time, how long a reply takes, or a panic outside the plan's own work. Reading a request, passing on its caller and writing the reply's JSON are only tested. The tests also compare plans and lists of trips with slow models.

To check it all, run `stet prove --thorough`, and then `stet test --thorough --scripts`.
