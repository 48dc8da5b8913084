# Notes

## What must always hold
1. My instruction is replaced only by one whose writer had seen it, whatever the clocks say. "Seen" means cited, directly or through other messages.
2. Instructions that crossed and disagree show as a clash, until someone who has seen both sides sets that detail.
3. The same accepted messages give the same plan, in whatever order they were uploaded.
4. My approval never counts for a value that I didn't approve, or after a change that I hadn't seen.
5. Once my message is accepted, it's never lost, changed or counted twice.
6. Only the people on a trip can read it or write to it, and nobody can write in my name.
7. No one person can take over half of a trip's room.
8. No account can add data faster than its allowance, or use up another's.
9. Only the organizer changes a trip, except that anyone else on it may take themself off it, which changes nothing more.
10. Leaving never changes the plan or the thread that the others see.
11. My list, narrowed or not, tells me nothing of a trip that I'm not on.
12. A checkpoint is clear just when its terms are agreed, and each signer has approved all of its agreed values in one message, and those approvals still hold.
13. Only the organizer decides who has to sign for what, and nobody can sign for me.
14. The same accepted messages give the same checkpoints, whatever the clocks and the order of uploads.
15. Nobody else can dismiss my message.
16. A stuck message is listed in `waiting` just when no message that counts has dismissed it.
17. No checkpoint is clear on a signature that I've dismissed in a message that counts, and nobody else can withdraw mine.
18. Once I've changed my password, no earlier token can read or write as me.
19. A request that saves nothing costs no allowance.

## Other rules
- A citation is a plain id, taken on trust, so apps are to make labels at random.
- Everyone on a trip may set, settle and approve details.
- Values are compared exactly, so "10:00" and "10.00" clash. A detail can't be unset, but can be given a value such as "none".
- Crossed messages that give a detail the same value agree.
- A clash stays open when its sides come to agree by chance, as when the courier writes "truck A" and then "truck B" offline, while the museum writes "truck B". Anyone who has seen both sides can end it by setting the truck again.
- A message that cites both sides but doesn't set the detail leaves the clash open, even if it approves one side.
- Your own earlier messages count as seen only if you cite them, since two desks may share an account.
- A message that cites itself is refused. One that cites an id that never arrives, or is in a circle of citations, waits for good. Its writer can send it again under a new id, and dismiss the stuck copy.
- A dismissal may name a message that already counts, or one that hasn't arrived, which is then never listed in `waiting`. Either way it withdraws all of that message's approvals. It isn't a citation, so it's never `missing`, and it can't be undone, even by dismissing the message that it's in.
- A dismissed message is still saved. It keeps its id and its place in the limits on messages, and its crossings get 409 `waiting` for as long as it's stuck.
- A dismissal is a message, so someone who has left, or has reached a limit on messages, can't dismiss anything, and nobody can do it for them.
- On a trip that you're on, dismissing the message itself gets 400 `dismisses_itself` before any 403. Dismissing someone else's gets its 403 after `not_organizer` and `cites_itself`, and before any 409.
- If `latest` has over 100 ids, cite them through several messages, each of which also cites the one before.
- An approval doesn't come back when its detail does. If the truck goes from A to B and back to A, whoever approved A without knowing of B has to approve it again.
- An approval that has changed stays in the list, beside any newer one. If several messages changed it, `changed_by` names the first in the thread.
- A checkpoint's terms are replaced, agree, clash and are settled as a detail's values are. Two terms are the same if they have the same details and signers, in any order.
- A checkpoint can't be removed, and has nothing to do with a detail of the same name.
- Approvals in separate messages don't add up to a signature, and setting a value isn't approving it. A signature needn't have seen the terms, so one message can sign several checkpoints, even later ones.
- Who is on the trip makes no difference to a checkpoint. A signer needn't have an account, and a signature outlasts leaving.
- A checkpoint from anyone else on the trip gets 403 `not_organizer` whatever its id, even one that's used or isn't theirs. One that's malformed gets its 400 first.
- `"checkpoint": null` is a message with no checkpoint, as `"written_at": null` is one with no time.
- An organizer can add anyone, with no invitation, even someone who has left. They see all of the trip's past, and their earlier messages still count toward their 1,000.
- Leaving is just like being removed. The trip goes from their list and is a 404 to them, but their messages still count, including any that are waiting, once what those cite arrives.
- Leaving, removing and changing a password use no allowance, and work when it's spent.
- The organizer can't leave or be replaced.
- A list that's narrowed to one organizer has the same form and order as the whole list, and every page but the last is full. A name that nobody has gives the same empty list as one whose trips I'm not on.
- A trip has at most 2,000 messages, and one person may write 1,000 of them. Past either limit a message is refused, even one that would settle a clash, so there the order of uploads decides which are accepted.
- An account may add 32 MB a day. A repeat is free, but like any other write it gets 429 while there's too little left for it. Adding someone who is on the trip, with no `Idempotency-Key`, gets its 204 even then.
- An upload's body may be 72 KiB, which has room for the largest message. Any other body may be 64 KiB. A larger one gets 413.
- An upload ignores the `Idempotency-Key` header, since its id does that job. The other writes to trips honor it: for a day, a repeat gets the first reply and does nothing, whoever has been added or removed since. So a keyed retry of leaving gets its 204 again, and not a 404.
- A token lasts 30 days, and an account's 21st login ends its least recently used token.
- A new password may be the same as the old one, which still ends every earlier token. If the reply is lost, a retry gets 401, so log in with the new password.
- The server's log has the id of each upload, so a label shouldn't hold anything private.
- Anyone who can reach the service may sign up. Trips, messages and accounts are never deleted, and names never change. A forgotten password can't be reset.
