# Notes

## Open questions
- **Which branch keeps the old identity?** Neither. The histories don't show which copy is the real
  laptop, and two peers may find the same fork without having met. So each branch is named after its
  own first change, and they agree anyway.
- **Which value wins when two edits change one setting?** The later by the clock, except that an
  edit always beats the value that its laptop was showing. The loser stays in the history.
- **Does a clone copy memory too?** No: a backup or a clone copies the disk, and the copy boots and
  draws its own session mark. Marks are 64 random bits, and are assumed never to repeat. A resumed
  snapshot of a running machine would have to draw a new mark before it edits.
- **Can a peer lie?** No. Links lose, repeat, delay and reorder messages, but don't alter them.

## Rules that must always hold
1. If two different changes bear the same number, I keep both once their histories meet.
2. Restoring my backup never turns its old settings into new edits.
3. An ordinary restart or a repeated message is never reported as a fork.
4. A fork is reported at the last change that its branches share, and each branch gets an identity
   of its own, so that an identity and a number name only one change.
5. Once all my laptops have met, they show the same settings and the same identities, in whatever
   order they heard the news.
6. My edit takes effect on my laptop at once, and is never lost unless a restore wipes every copy.
