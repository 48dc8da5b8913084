# Notes

## Open questions
- **Should a clash end when the two sides come to agree by chance?** The courier writes "truck A" and then "truck B", both offline, while the museum writes "truck B". Nobody saw both sides, so the spec's words keep the clash open, and that's what the service does. Anyone can end it by setting the truck again.
- **Should an approval come back when its detail does?** Here it doesn't. If the truck goes from A to B and back to A, whoever approved A without knowing of B has to approve it again.
- **Who may set, settle or approve a detail?** The spec gives no roles, so everyone on a trip may do all three.

## What must always hold
1. My instruction is replaced only by one whose writer had seen it, whatever the clocks say.
2. Instructions that crossed and disagree show as a clash, until someone who has seen both sides sets that detail.
3. The same messages give the same plan, in whatever order they were uploaded.
4. My approval never counts for a value that I didn't approve, or after a change that I hadn't seen.
5. Once my message is accepted, it's never lost, changed or counted twice.
6. Only the people on a trip can read it or write to it, and nobody can write in my name.
