# Notes

## Rules that must always hold
1. If two different changes bear the same number, I keep both once their histories meet.
2. Restoring my backup never turns its old settings into new edits.
3. An ordinary restart or a repeated message is never reported as a fork.
4. A fork is reported at the last change that its branches share. Each branch gets a new identity of
   its own, so that an identity and a number name only one change.
5. Once all my laptops have met, they show the same settings and the same identities, in whatever
   order they heard the news. Here and in rule 7, that's the laptops that I haven't retired.
6. My edit takes effect on my laptop at once, and is never lost unless a restore wipes every copy.
7. No edit of mine loses silently. Once all laptops have met, each kept edit has the winner's value,
   was replaced by a kept edit, or is listed as a conflict, alike on every laptop.
8. Of the edits that nothing on my laptop replaces, the latest by its own laptop's clock wins. An
   edit never beats or conflicts with one that replaces it. Both hold whatever the clocks, links and
   restores do, so once my removal reaches a restored laptop, the edits that it replaced stay removed.
9. Once I retire a laptop, it never again sends a message or takes one in.
10. Every fork that's reported is counted exactly once.

## Other rules that a user would notice
**Winners and conflicts**
- A tie goes to the higher change number, and then to the higher session mark.
- An edit that loses stays in the history. One from a fast clock can win even if it comes back from
  a backup.
- An edit replaces only what its laptop held, and not what those edits had replaced. After a restore,
  a late message can bring an edit without the older one that it replaced. If the user then edits,
  the older one is a conflict on any laptop that holds it and lacks the one in between.
- A restore can bring back a conflict that was settled, without a `finds a conflict` line, since only
  a message prints one. `show` and the report list it.

**Forks and rescues**
- Reusing a number is no fork if the first change to bear it was wiped before anyone heard of it.
- A restored or cloned laptop that catches up before it edits keeps its identity, and goes on from
  the last number. Two copies can share an identity until they really use the same number.
- A fork that gains a branch is reported again. Forks at one place count as one only if they share a
  branch, directly or through other forks that are reported or listed there. One that restores have
  since wiped from every laptop still counts as found, and the total says how many of those there
  were, so found less wiped is the number listed under Forks.
- Edits on both sides of a fork can count as rescued, since a peer that went by numbers could have
  ignored either. A `rescues` line is only for an edit that has just arrived. The report also lists
  those that were relabeled in place, but not a rescue that restores have since undone.

**Messages and crashes**
- A late message is ignored as far as its changes follow ones that a restore has since removed. The
  next meeting brings them again. A removal that's ignored hasn't reached the laptop until then.
- A cut stops messages as they're sent, and not those already on their way. A message that finds its
  laptop off or retired isn't counted among the lost. One that's sent to a retired laptop can still be
  lost on the way, to a cut or a faulty link.
- A crash falls between a node's calls, and an edit is on disk before anything is sent.

**Retiring**
- Whether a `retire` loses an edit is judged when the script ends, so any other mistake is reported
  first, and over faulty links it can depend on the seed. The mistake is that of the last laptop to
  hold the edit. If there are several, it's the first in the script, and names its oldest lost edit.
- A retired laptop's disk is no longer a copy. If restores later take one of its edits off all the
  laptops that are left, that edit is wiped by a restore.

**Scripts**
- A script with a mistake prints just the mistake and its line. Editing or starting a meeting on a
  laptop that's off is a mistake, and so is a control character other than a tab, or a mark that
  changes the text's direction, even in a comment.
- Lines end in LF or CR LF. Runs of spaces in a value become one space.
- A laptop's name can't end as a branch's identity does, like `ann@2.b8b133`. `ann@home` is allowed.
- A made-up story cuts only links that are up, and mends each before it ends, the oldest cut first.
