# Notes

## What must always hold
1. My instruction is replaced only by one whose writer had seen it, whatever the clocks say. "Seen" means cited, directly or through other messages.
2. Instructions that crossed and disagree show as a clash, until someone who has seen both sides sets that detail.
3. The same accepted messages give the same plan, checkpoints included, whatever the clocks and the order of uploads.
4. My approval never counts for a value that I didn't approve, after a change that I hadn't seen, or once I've dismissed it in a message that counts.
5. A checkpoint is clear just when its terms are agreed, and each signer has approved all of its agreed values in one message, and those approvals still hold.
6. A stuck message is listed in `waiting` just when no message that counts has dismissed it.
7. Once my message is accepted, it's never lost, changed or counted twice.
8. Only the people on a trip can read it or write to it. My list of trips, even narrowed to one organizer, tells me nothing of a trip that I'm not on.
9. Nobody else can write or sign in my name, or dismiss my message and so withdraw my signature.
10. Only the organizer changes a trip, or decides who has to sign for what. But anyone else on it may leave, which changes nothing more, not even the plan or the thread that the others see.
11. No one person can take over half of a trip's room.
12. No account can add data faster than its allowance, or use up another's. A request that saves nothing costs none of it.
13. Once I've changed my password, no earlier token can read or write as me.

## Other rules
These are the ones that neither SPEC.md nor README.md gives.

### Messages and the plan
- Everyone on a trip may set, settle and approve details.
- Values are compared exactly, so "10:00" and "10.00" clash. A detail can't be unset, but can be given a value such as "none".
- A clash stays open when its sides come to agree by chance, as when the courier writes "truck A" and then "truck B" offline, while the museum writes "truck B". Approving one side doesn't end it either.
- Your own earlier messages count as seen only if you cite them, since two desks may share an account.
- If `latest` has over 100 ids, cite them through several messages, each of which also cites the one before.
- Messages that cite each other in a circle are stuck for good. A stuck message's crossings get 409 `waiting`.
- An approval that has changed stays in the list, beside any newer one.
- A `written_at` outside the years 0 to 9999 is accepted, and left out of the thread.
- A null `written_at`, `checkpoint` or `dismiss` is the same as none. The lists in the last two may be sent in any order, and are compared and shown sorted.

### Checkpoints and dismissals
- A checkpoint can't be removed, and has nothing to do with a detail of the same name. Its `terms` lists those that stand, or a clash's sides, in the thread's order.
- Setting a value isn't approving it. A signature needn't have seen the terms, so one message can sign several checkpoints, even later ones.
- A signer needn't be on the trip, or have an account.
- A dismissal may name a message that hasn't arrived, but isn't a citation, so it's never `missing`. It can't be undone, even by dismissing the message that it's in.
- A dismissed message keeps its id and its place in the limits on messages. Those that wait for it are listed until their own writers dismiss them.

### Trips and accounts
- Someone who is added to a trip again gets no new share of its messages.
- Anyone on a trip but its organizer gets 403 `not_organizer` for adding or removing someone else. The organizer can't be replaced, and gets 409 `is_organizer` for leaving.
- A list that's narrowed to one organizer has the same order as the whole one, and every page but the last is full. A name that nobody has gives an empty list, and what can't be a name gets 400.
- While too little allowance is left for a write, it gets 429 even if it would be a repeat or be refused. Only adding someone who is on the trip, with no `Idempotency-Key`, gets its 204 then.
- An upload ignores `Idempotency-Key`. A keyed retry of another write gets its first reply whoever has been added or removed since, so one of leaving gets 204 and not 404.
- An account's 21st login ends its least recently used token.
- A wrong old password gets 403 `bad_password`, and guesses are slowed after five. A new one that `/join` would refuse gets 400.
- A new password may be the same as the old one, which still ends every earlier token. If the reply is lost, a retry gets 401, so log in with the new password.
- Names never change, and a forgotten password can't be reset.
- The server's log has the id of each upload, so a label shouldn't hold anything private.
