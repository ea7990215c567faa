# Notes

## Open questions
SPEC.md is a brief, so these were decided here. The owner may want them otherwise.
- **How few strips are too few?** Fewer than five with searched ground, in any zone of the block.
- **What is a large herd?** More than ten animals, the usual limit of what an observer can count
  exactly from a plane.
- **Whose photographs correct a guess?** The same observer's, of the same species, in the same
  block. With fewer than three, the guess stands and the report says so.
- **What is "where" for another flight?** One of the zones that the caller divides the block into.
- **Who may call?** Anyone who can reach the port. The brief has no accounts.

## What must always hold
1. A strip where we saw nothing still counts as ground that we searched.
2. Time when an observer couldn't see adds no ground on that side, and no animals either.
3. A photographed count replaces my guess. It's never added to it, and never corrected again.
4. A block with too few strips gets no error range, and the report tells me why.
5. An error range doesn't claim more certainty than the strips and photographs give.
6. A half-entered strip never gets into an estimate, and a closed block stays as it is until
   someone reopens it.
7. Nothing that the server has confirmed is lost.
