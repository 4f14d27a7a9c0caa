# Notes

## Open questions
- **Which branch keeps the old identity?** Neither. The histories don't show which copy is the real
  laptop, and two peers may find the same fork without having met. So each branch is named after its
  own first change, and they agree anyway.
- **Which value wins when two edits change one setting?** The later by the clock, except that an
  edit always beats the value that its laptop was showing. The loser stays in the history. So an
  edit made by a fast clock beats a later one made without seeing it, even if it comes back from a
  backup. The simulator's laptops share one clock.
- **Does a clone copy memory too?** No: a backup or a clone copies the disk, and the copy boots and
  draws its own session mark. Marks are 64 random bits, and are assumed never to repeat. A resumed
  snapshot of a running machine would have to draw a new mark before it edits. Otherwise its edit
  and the original's would get one tag, and neither would reach the other or be reported.
- **Is an edit rescued if the fork that its laptop missed comes before one that it knew of?** No. It
  was made under the later branch's identity, which no other edit can be mistaken for, and keeps it.
- **Should a laptop tell of rescuing the edits that it already had?** It doesn't. It relabels them
  too, but a `rescues` line is only for one that has just arrived. The report lists both kinds.
- **Does a rescue still count once restores have undone it?** No. The report counts the edits that
  are rescued in the history that's left at the end.
- **Can a peer lie?** No. Links lose, repeat, delay and reorder messages, but don't alter them.

## Rules that must always hold
1. If two different changes bear the same number, I keep both once their histories meet.
2. Restoring my backup never turns its old settings into new edits.
3. An ordinary restart or a repeated message is never reported as a fork.
4. A fork is reported at the last change that its branches share, and each branch gets an identity
   of its own, so that an identity and a number name only one change.
5. Once all my laptops have met, they show the same settings and the same identities, in whatever
   order they heard the news.
6. My edit takes effect on my laptop at once, and is never lost unless a restore wipes every copy.

## Other rules that a user would notice
- An edit counts as rescued if it was made past a fork that its laptop didn't yet know of, and
  past no later one that it did. That covers both branches, since a peer that went by numbers could
  have ignored either.
- Reusing a number is no fork if the first change to bear it was wiped before anyone heard of it.
- A restored or cloned laptop that catches up before it edits keeps its identity, and goes on from
  the last number. Two copies can share an identity until they really use the same number.
- A laptop that learns of a fork, and is on none of its branches, starts another with its next edit.
- An identity is printed with the first six digits of a mark, so the simulator draws again if those
  have been used. Only after 16,777,216 boots does it use them a second time.
- A laptop's name can't end as a branch's identity does, like `ann@2.b8b133`. `ann@home` is allowed.
- A fork that gains a branch is reported again, and counted once. One that restores have since wiped
  from every laptop still counts as found, and the total says how many of those there were.
- A late message is ignored as far as its changes follow ones that a restore has since removed. The
  next meeting brings them again.
- A cut stops messages as they're sent, and not those already on their way. A message that finds its
  laptop off isn't counted among the lost.
- A made-up story cuts only links that are up, and mends each before it ends, the oldest cut first.
- A crash falls between a node's calls, and an edit is on disk before anything is sent.
- A script with a mistake prints just the mistake and its line. Editing or starting a meeting on a
  laptop that's off is a mistake, and so is a control character other than a tab, or a mark that
  changes the text's direction, even in a comment. Lines end in LF or CR LF.
- Runs of spaces in a value become one space.
