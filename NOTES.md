# Notes

## Open questions
- **Should a citation have to prove what was seen?** Today it's just an id, and the service takes the writer's word. So an instruction is replaced unseen, with no clash, if someone cites its id before it's written, or if two desks on one account pick the same label. Random labels prevent both, but nothing makes an app use them. Ids that are a hash of the message would rule both out, and would change the API for every app.
- **Should a clash end when the two sides come to agree by chance?** The courier writes "truck A" and then "truck B", both offline, while the museum writes "truck B". Nobody saw both sides, so the spec's words keep the clash open, and that's what the service does. Anyone can end it by setting the truck again.
- **Should an approval come back when its detail does?** Here it doesn't. If the truck goes from A to B and back to A, whoever approved A without knowing of B has to approve it again.
- **Who may set, settle or approve a detail?** The spec gives no roles, so everyone on a trip may do all three.
- **Should people have to agree to join a trip?** Any account can add any other to its trips, and they can't leave. So a stranger can clutter a courier's list, or pose as a museum with a similar name. Invitations would stop the first.
- **Are 2,000 messages enough for a trip, and 1,000 for one person on it?** The spec gives no size. Past either limit a message is refused, even one that would settle a clash, so there the order of uploads decides which messages get in, against the spec. A full trip's people have to start a new trip. Much higher limits would need the thread in pages, and a plan that isn't worked out afresh for each read.
- **Who may sign up, and when may old trips go?** Anyone who can reach the service may join, 600 an hour from one address, and all data stays in memory for good. The daily allowance stops one account from filling the server quickly, but not many accounts, or years of use. Once it's full, everyone's messages get 507. Invitations, and archiving finished trips, would close that.

## What must always hold
1. My instruction is replaced only by one whose writer had seen it, whatever the clocks say.
2. Instructions that crossed and disagree show as a clash, until someone who has seen both sides sets that detail.
3. The same messages give the same plan, in whatever order they were uploaded.
4. My approval never counts for a value that I didn't approve, or after a change that I hadn't seen.
5. Once my message is accepted, it's never lost, changed or counted twice.
6. Only the people on a trip can read it or write to it, and nobody can write in my name.
7. No one person can take over half of a trip's room.
8. No account can add data faster than its allowance, or use up another's.

## Other rules
- Values are compared exactly, so "10:00" and "10.00" clash. A detail can't be unset, but can be given a value such as "none".
- Crossed messages that give a detail the same value agree.
- A message that cites both sides but doesn't set the detail leaves the clash open, even if it approves one side.
- Your own earlier messages count as seen only if you cite them, since two desks may share an account.
- A message that cites itself is refused. One that cites an id that never arrives, or is in a circle of citations, waits for good. Its writer can send it again under a new id.
- If `latest` has over 100 ids, cite them through several messages, each of which also cites the one before.
- An approval that has changed stays in the list, beside any newer one. If several messages changed it, `changed_by` names the first in the thread.
- Someone who is added to a trip sees all of its past. Someone who is removed can't read or upload any more, but their messages still count.
- The organizer can't leave or be replaced.
- An upload ignores the `Idempotency-Key` header, since its id does that job. The other writes to trips honor it: for a day, a repeat gets the first reply and does nothing, whoever has been added or removed since.
- A token lasts 30 days, and an account's 21st login ends its least recently used token.
- The server's log has the id of each upload, so a label shouldn't hold anything private.
- Trips and accounts are never deleted, and names and passwords never change.
