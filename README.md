# lapsync

A laptop that's restored from a backup, or cloned, uses its old change numbers again, so peers that
go by numbers ignore its new settings. These are the rules of a settings sync that notices, gives
the laptop a new identity and rescues its edits, with a simulator to try them in.

    stet build -o tmp/lapsync
    tmp/lapsync run examples/restore.txt
    tmp/lapsync random --seed 7
    tmp/lapsync random --unsets 10 --skew 1000
    tmp/lapsync random --brief --restores 0 --clones 0 --crashes 20 --repeat 50
    tmp/lapsync script --seed 7 | tmp/lapsync run - --seed 7

`run` plays a script, `random` plays a made-up one (`random --help` lists the mix), and `script`
prints that one for you to edit. The same seed gives the same run. `--unsets` adds removals, and
with `--skew N` each new, cloned or restored laptop gets a clock that's up to N ticks fast or slow.
The first example tells this:

    restore ann monday
    set ann volume 3
        ann saves ann#2
    show ann
        ann is ann, with theme = dark, volume = 3
    sync ann bob
        ann gets 1 change from bob
        ann finds a fork after ann#1, into ann@2.6ba285 and ann@2.b8b133
        ann rescues ann#2 (theme = light) as ann@2.6ba285#2
        ann takes the new identity ann@2.b8b133
        bob gets 1 change from ann
        bob finds a fork after ann#1, into ann@2.6ba285 and ann@2.b8b133
        bob rescues ann#2 (volume = 3) as ann@2.b8b133#2

`ann#2` is ann's second change. `ann@2.b8b133` is the branch of her history that starts at change 2,
in the session whose mark starts with b8b133. At the end, the links are mended and all the laptops
that haven't been retired meet. The report then lists the forks, rescued edits and conflicts that
they hold, and any edit that restores wiped from them all. The exit code is 0, or 1 if the run fails
its audit, 2 for bad input, and 3 if the report or script couldn't be written. A closed pipe ends it
quietly with 141.

## Conflicts
An edit *replaces* every edit of its setting that its laptop held when it was made. Of the edits
that a laptop holds and that none there replaces, the *winner* is the latest by what its own laptop's
clock read. Each of the others is *hidden*, unless it has the winner's value. Two removals have the
same value. Each hidden edit is one conflict, as in examples/clone.txt:

    ann@2.b8b133#2 (wallpaper = red desert) hides ann@2.6ba285#2 (wallpaper = misty hills)

A laptop tells of a conflict when a message brings it about. `show` lists those that it has, and the
report those that are left, by key and then from the strongest edit down. To settle one, set or unset
the setting again, even to the value that's showing. Conflicts don't change the exit code.

A wrong clock can still pick the wrong winner among edits that never saw each other. A fast clock's
edit can beat a later one. A slow clock's edit can lose to an earlier one, even one that was hidden
until then, as in examples/hidden-edit-wins.txt. Either way, that's a conflict.

## Retiring a laptop
Only a restore may lose an edit, so a `retire` that would lose one is a mistake:

    line 4: retiring ann would lose ann#1 (theme = dark), which no other laptop has

Sync or clone the laptop first, or restore its backup on another, before or after you retire it. A
message that's on its way will do too, if it's taken in. A backup that's never restored won't.

Over slow links, a script has to `wait` between a `sync` and a `retire`, so that the meeting can end.
Over lossy ones, it may have to sync again.

## Scripts
Each line is a step, and a line that starts with `#` is a comment. examples/ has many scripts,
each with its output.

| Step | What happens |
|-|-|
| `laptop NAME` | A new laptop is set up. |
| `set LAPTOP KEY VALUE` | Its user changes a setting. The value is the rest of the line. |
| `unset LAPTOP KEY` | Its user removes a setting, which needn't have a value. It's an edit like any other, written `ann#2 (theme unset)`. |
| `sync LAPTOP PEER` | It starts a meeting, which passes changes both ways. |
| `backup LAPTOP BACKUP` | Its disk is saved under that name. |
| `restore LAPTOP BACKUP` | Its disk is replaced by any laptop's backup, and it boots. |
| `clone LAPTOP NAME` | A new laptop boots from a copy of its disk. |
| `crash LAPTOP` | It loses its memory, and misses messages until it boots. |
| `restart LAPTOP` | It boots, whether it was on or off. |
| `retire LAPTOP` | It leaves the fleet for good, whether it was on or off. Its edits, its backups and the messages that it has sent stay. No later step can name it, and the last laptop can't be retired. |
| `clock LAPTOP OFFSET` | Its clock is now that many ticks ahead of the true time, from -4294967295 to 4294967295, and stamps its later edits. Crashes, restarts and restores leave it alone. A new laptop's or clone's is right. |
| `cut LAPTOP PEER`, `mend LAPTOP PEER` | The link between the two goes down, or comes back. |
| `links loss 10 repeat 20 delay 3` | From now on, 10% of messages are lost, 20% of the rest arrive twice, and each takes up to 3 ticks. |
| `wait TICKS` | Time passes. Every other step takes one tick. |
| `show LAPTOP` | Prints its identity, settings and conflicts. |

## How it works
Each boot draws a session mark of 64 random bits. A backup or a clone copies the disk and not the
memory, so the copy boots, draws its own mark, and never goes on with an old session. A
change carries its number, its session and the change that it follows. Laptops that meet compare the
last number that they hold under each mark, and send what the other lacks. Two changes that follow
the same one are a fork, and that one is the last shared change. Each branch is then labeled after
its own first change. The changes themselves are never rewritten.

A change also lists the edits of its setting that its disk has gained since it last edited that
setting, by the last from each session. With the lists of the changes that lead up to it, that says
what it replaces, without relying on a clock or on another laptop's edits having arrived. A long list
is built on an earlier edit's, which it carries with it. A laptop reads such a shared part only once.

src/node.stet has the rules that a node follows, over disk, history, boots, settings, contest,
listing, sessions and change. The other modules are the simulator, from src/world.stet, and the
command.

## What's proved
These are proved of the rules that each laptop follows, even if messages are lost, repeated or late.
They assume that session marks never repeat, that each new laptop has a name of its own, and that no
message is altered or forged. A resumed snapshot of a running machine would have to draw a new mark
before it edits, or two edits would get one tag.

The proofs don't rule out a panic. That the simulator gives those rules the
right disks, messages and times, and prints their answers rightly, is only tested.

**Keeping edits**
- After a meeting in which no message is lost and nothing else happens, both laptops hold every
  edit that either had, even two with the same number.
- Laptops and messages hold only edits that users made, just as they made them. A message takes no
  edit off a laptop, and adds only those that it carries.
- Booting leaves a disk as it was, so booting from a backup makes no edit.
- Laptops that hold the same edits have the same settings and conflicts, and name those edits alike.

**Winners and conflicts.** A removal counts as an edit.
- Your edit shows on your laptop at once, whatever the clock says, and settles that setting's
  conflicts there.
- An edit is stamped with just what its laptop's clock read. Each setting that a laptop holds an
  edit of has a winner, and no edit that's unreplaced there has a later stamp. How a tie goes is only
  tested.
- A laptop knows exactly which of the edits that it holds are replaced by others that it holds. A
  replaced edit never wins there, and is never in a conflict, whatever the clocks say.
- Each edit that a laptop holds has the winner's value, is replaced by another that it holds, or is
  listed as a conflict, beside the winner and under their present names. Nothing else is listed.
- After a message, a laptop reports exactly the edits that are hidden and weren't before.

**Forks**
- A laptop reports a fork exactly when a message leaves it with two different edits at the same place
  in a history, at least one of them new to it. Its own edit never makes a new fork on its disk.
- If a laptop already holds all of a message's edits, it stays as it was and reports nothing.
- The branches of a fork were each started on a different copy of a disk. So it takes a restore or a
  clone to make one, and restarts and repeated messages never do.

**Identities and rescues**
- Each branch is named after its own first edit. On any one laptop, an identity and a number name
  only one edit.
- A message renames a laptop exactly when it shows that the last edit made on its disk is on a branch
  that starts later than its present identity does. The laptop takes the name of the last such branch.
  A message that reports no fork renames nobody.
- An edit continues its laptop's branch, under the identity that the laptop had. If the laptop knows
  that this branch ends in a fork, the edit starts another branch there.
- An edit counts as rescued exactly when it's on a branch that starts later than any that its laptop
  knew it was on.
- If two different edits were made under one identity and number, each laptop that gets both counts
  both as rescued.

**Of the simulator and the command,** only these are proved.
- A `retire` that goes ahead retires its laptop for good, and no other step retires any. The laptop
  sends no more messages, and one that reaches it changes no laptop.
- The report picks out each of a history's forks and rescued edits once.
- No two session marks start with the same six digits, until all 16,777,216 have been used.

## What's only tested
- The simulator, and all that a run prints. On drawn runs with every kind of step and fault, each
  line is compared with a plain model (src/model.tests), including the forks, identities, rescued
  and wiped edits, removals, clocks, conflicts and totals. The model also checks the order and place
  of the conflicts, and that each fork is counted once. Only the examples check the order of the
  other lines under a heading.
- That the laptops that are left end in agreement once their links are mended, that no edit is lost
  but those that a restore wiped, and that the latest edit in real time wins if no clock has ever
  been wrong.
- Which `retire` steps are refused. The model checks those that would lose an edit, on drawn runs.
- Scripts, made-up stories, exit codes and the audit.

## What's checked as it runs
Every run is audited for laptops that disagree, edits that were lost, invented or not wiped, false
and missed forks, and shared labels. The audit's record comes from the steps and the messages that
arrive, and not from the disks. It takes a node's word for a new edit's tag, identity and stamp. It
doesn't judge which edits count as rescued or hidden, or which value wins, but the laptops have to
agree on the winners and conflicts.

A node checks on every edit that its history neither holds nor replaces one with that session and
number, and panics if it does. That would take a repeated session mark. The proof that your edit
shows at once relies on this check.

## Size
The simulator keeps every laptop and backup in memory. With 16 laptops, 10,000 edits take under two
seconds and 350 MB, and 100,000 take about 19 seconds and 3 GB. If each of the 10,000 is to a
different setting, they take 700 MB. With 100 laptops, they take 5 seconds and 950 MB.

Each backup or restore copies a whole history, each meeting compares every boot that made an edit,
and each message on its way holds its own copy of its changes. So thousands of those cost much more
than their number suggests. 8,000 each of edits, syncs and restores take 14 seconds, and 4,000 edits
with 4,000 meetings under way at once take 1.7 GB.

A new laptop, or one that's restored from a blank backup, is sent the whole history. So replacing a
laptop 5,000 times, with an edit each time, takes about 20 seconds, and 2,000 such restores take 3.
That's so whether the edits are to one setting or to many. One setting can still be slower if restores
switch between backups of very different ages, or late messages leave a laptop without some of its
edits, since fewer lists can then be shared.

A laptop and its clone that take turns make 100,000 edits in about a second, as two new laptops do.
test/speed.sh times these three stories, and `slow/speed.sh PROGRAM` does so at their full size.

Cloning 120,000 laptops with one edit and retiring all but one takes under a second and 270 MB.
