# lapsync

A laptop that's restored from a backup, or cloned, uses its old change numbers again, so peers that
go by numbers ignore its new settings. lapsync has the rules of a settings sync that notices this,
gives the laptop a new identity and rescues its edits. Its command is a simulator, which tries those
rules against restores, clones, crashes and faulty links. It doesn't sync any real laptop.

## An example
A script has one step on each line. This one is examples/restore.txt:

    # Ann's laptop is restored, and uses change number 2 a second time.
    laptop ann
    laptop bob
    set ann theme dark
    backup ann monday
    set ann theme light
    sync ann bob
    restore ann monday
    set ann volume 3
    show ann
    sync ann bob
    set ann font 14

Build the program, and play the script:

    stet build -o tmp/lapsync
    tmp/lapsync run examples/restore.txt

It prints each step with what came of it, and then a report:

    laptop ann
    laptop bob
    set ann theme dark
        ann saves ann#1
    backup ann monday
    set ann theme light
        ann saves ann#2
    sync ann bob
        bob gets 2 changes from ann
    restore ann monday
    set ann volume 3
        ann saves ann#2
    show ann
        ann is ann, with theme = dark, volume = 3
    sync ann bob
        ann gets 1 change from bob
        ann finds a fork after ann#1, into ann@2.6ba285 and ann@2.b8b133
        ann rescues ann#2 (theme = light) as ann@2.6ba285#2
        ann takes the new identity ann@2.b8b133
        bob gets 1 change from ann
        bob finds a fork after ann#1, into ann@2.6ba285 and ann@2.b8b133
        bob rescues ann#2 (volume = 3) as ann@2.b8b133#2
    set ann font 14
        ann saves ann@2.b8b133#3
    (the links are mended, and all the laptops meet)
        bob gets 1 change from ann

    Forks
        after ann#1, into ann@2.6ba285 and ann@2.b8b133

    Rescued edits
        ann#2 (volume = 3) as ann@2.b8b133#2
        ann#2 (theme = light) as ann@2.6ba285#2

    Laptops
        ann is ann@2.b8b133
        bob is bob

    Settings
        font = 14
        theme = light
        volume = 3

    Edits: 4 made, 4 kept, 0 wiped by a restore
    Forks: 1 found
    Rescued edits: 2
    Conflicts: 0 open
    Messages: 11 sent, 0 lost, 0 repeated

`ann#2` is ann's second change. The restore makes her use that number twice, so her history *forks*
into two branches, and neither keeps the old identity. `ann@2.b8b133` is the branch that starts at
change 2, in the session whose mark starts with b8b133. An edit is *rescued* when it's on a branch that
starts later than any that its laptop knew it was on, so that it needs a new name.

When a script ends, the links are mended and all the laptops that haven't been retired meet. The
report lists what they then hold, and any edit that restores wiped from them all.

## Commands
`run` plays a script from a file, or from standard input if the file is `-`. `random` plays a made-up
script, and `script` prints that one for you to edit.

    tmp/lapsync random --seed 7
    tmp/lapsync script --seed 7 | tmp/lapsync run - --seed 7
    tmp/lapsync random --unsets 10 --skew 1000
    tmp/lapsync random --brief --restores 0 --clones 0 --crashes 20 --repeat 50

The same seed gives the same run, and `--brief` prints only the totals. `random --help` lists the
options that choose the mix of steps. Among them, `--unsets` adds removals, and `--skew N` gives each
new, cloned or restored laptop a clock that's up to N ticks fast or slow.

The exit code is 0 for a sound run, 1 if the run fails its audit, 2 for bad input, and 3 if the report
or script couldn't be written. A closed pipe ends the program quietly with 141.

## Scripts
Each line is a step, and a line that starts with `#` is a comment. examples/ has many scripts,
each with its output.

| Step | What happens |
|-|-|
| `laptop NAME` | A new laptop is set up. |
| `set LAPTOP KEY VALUE` | Its user changes a setting. The value is the rest of the line. |
| `unset LAPTOP KEY` | Its user removes a setting, which needn't have a value. It's an edit like any other, written `ann#2 (theme unset)`. |
| `sync LAPTOP PEER` | It starts a meeting, which passes changes both ways. |
| `backup LAPTOP BACKUP` | Its disk is saved under that name. |
| `restore LAPTOP BACKUP` | Its disk is replaced by any laptop's backup, and it boots. |
| `clone LAPTOP NAME` | A new laptop boots from a copy of its disk. |
| `crash LAPTOP` | It loses its memory, and misses messages until it boots. |
| `restart LAPTOP` | It boots, whether it was on or off. |
| `retire LAPTOP` | It leaves the fleet for good, whether it was on or off. Its edits, its backups and the messages that it has sent stay. No later step can name it, and the last laptop can't be retired. |
| `clock LAPTOP OFFSET` | Its clock is now that many ticks ahead of the true time, from -4294967295 to 4294967295, and stamps its later edits. Crashes, restarts and restores leave it alone. A new laptop's or clone's is right. |
| `cut LAPTOP PEER`, `mend LAPTOP PEER` | The link between the two goes down, or comes back. |
| `links loss 10 repeat 20 delay 3` | From now on, 10% of messages are lost, 20% of the rest arrive twice, and each takes up to 3 ticks. |
| `wait TICKS` | Time passes. Every other step takes one tick. |
| `show LAPTOP` | Prints its identity, settings and conflicts. |

## Conflicts
An edit *replaces* every edit of its setting that its laptop held when it was made. Of the edits
that a laptop holds and that none there replaces, the *winner* is the latest by what its own laptop's
clock read. Each of the others is *hidden*, unless it has the winner's value. Two removals have the
same value. Each hidden edit is one conflict, as in examples/clone.txt:

    ann@2.b8b133#2 (wallpaper = red desert) hides ann@2.6ba285#2 (wallpaper = misty hills)

A laptop tells of a conflict when a message brings it about. `show` lists those that it has, and the
report those that are left, by key and then from the strongest edit down. To settle one, set or unset
the setting again, even to the value that's showing. Conflicts don't change the exit code.

A wrong clock can still pick the wrong winner among edits that never saw each other. A fast clock's
edit can beat a later one. A slow clock's edit can lose to an earlier one, even one that was hidden
until then, as in examples/hidden-edit-wins.txt. Either way, that's a conflict.

## Retiring a laptop
Only a restore may lose an edit, so a `retire` that would lose one is a mistake:

    line 4: retiring ann would lose ann#1 (theme = dark), which no other laptop has

Sync or clone the laptop first, or restore its backup on another, before or after you retire it. A
message that's on its way will do too, if it's taken in. A backup that's never restored won't.

Over slow links, a script has to `wait` between a `sync` and a `retire`, so that the meeting can end.
Over lossy ones, it may have to sync again.

## How it works
Each boot draws a session mark of 64 random bits. A backup or a clone copies the disk and not the
memory, so the copy boots, draws its own mark, and never goes on with an old session. A change
carries its number, its session and the change that it follows. Laptops that meet compare the last
number that they hold under each mark, and send what the other lacks. Two changes that follow the
same one are a fork, and that one is the last shared change. Each branch is then labeled after its
own first change. The changes themselves are never rewritten.

A change also lists the edits of its setting that its disk has gained since it last edited that
setting, by the last from each session. With the lists of the changes that lead up to it, that says
what it replaces, without relying on a clock or on another laptop's edits having arrived. A long list
is built on an earlier edit's, which it carries with it. A laptop reads such a shared part only once.

| To find | Look in |
|-|-|
| The rules that a laptop follows | src/node.stet, which answers messages, and src/disk.stet, which is all that it saves |
| Forks, identities and what a peer lacks | change, history and boots, in src/ |
| Replaced edits, winners and conflicts | listing, backlog, last_edits, contest, settings and conflicts |
| The simulator | world, with step, events, network, marks, tally, and ledger for the audit |
| The command and its text | main, script, story, simulation, report and words |
| The lemmas | src/proofs/, where fleet.stet has those about a whole fleet |
| The rules that must always hold, and the finer ones | NOTES.md |

`stet prove --thorough` checks the proofs, and `stet test --thorough --scripts` runs the tests.

## What's proved
The proofs are about the rules that each laptop follows, and hold even if messages are lost, repeated
or late. A removal counts as an edit.

- **Edits are kept.** After a meeting in which no message is lost and nothing else happens, both
  laptops hold every edit that either had, even two with the same number. No message takes an edit
  away, and one that brings nothing new changes nothing and reports nothing.
- **No edit is invented.** Laptops and messages hold only edits that users made, just as they made
  them. Booting from a backup makes none.
- **Laptops agree.** If they hold the same edits, they have the same settings and conflicts, and name
  those edits alike.
- **The right edit wins.** Your edit shows on your laptop at once, and settles that setting's
  conflicts there. Each setting that a laptop holds an edit of has a winner, which is the latest
  unreplaced edit by its own laptop's clock. A laptop knows exactly which of its edits are replaced
  by others that it holds, and those never win there and are never in a conflict.
- **No edit loses silently.** A laptop's conflicts are exactly its hidden edits, each beside its
  winner. After a message, it reports just those that weren't hidden before.
- **Forks are found, and are real.** A laptop reports a fork exactly when a message leaves it with two
  different edits at one place in a history, at least one of them new to it. Its own edit never makes
  a new fork on its disk. It takes a restore or a clone to make one, so restarts and repeated messages
  never do.
- **Names are unique.** Each branch is named after its first edit, and on any one laptop an identity
  and a number name only one edit. An edit counts as rescued exactly when it fits the meaning
  given above. If two different edits were made under one identity and number, each laptop that gets
  both rescues both.
- **Only a fork renames a laptop.** A message does so exactly when it shows that the disk's last edit
  is on a branch that starts later than its identity does, and the laptop takes the last such branch's
  name. An edit keeps the laptop's identity, unless its branch is known to end in a fork, in which
  case it starts another branch there.

Little is proved of the simulator. A `retire` that goes ahead is for good, no other step retires a
laptop, and a retired one sends no more messages and takes none in. The report picks out each of a
history's forks and rescued edits once. No two session marks start with the same six digits, until all
16,777,216 have been used.

The proofs have these assumptions and limits:
- Session marks never repeat. So a resumed snapshot of a running machine would have to draw a new one
  before it edits, or two edits would get one tag.
- Each new laptop has a name of its own, and no message is altered or forged.
- They don't rule out a panic. That your edit shows at once relies on a check that's made on every
  edit: a node panics if it already holds or replaces one with that session and number, which would
  take a repeated mark.

## What's only tested
- The simulator is only tested to give the rules the right disks, messages and times, and to print
  their answers rightly. On drawn runs with every kind of step and fault, each line is compared with a
  plain model, src/model.tests. The model also checks how ties go, the order and place of conflicts,
  that each fork is counted once, and that a `retire` is refused if it would lose an edit. Only the
  examples check the order of the other lines under a heading.
- Tests alone show that the laptops that are left end in agreement once their links are mended, that
  no edit is lost unless a restore wiped it, and that the latest edit in real time wins if no clock
  has ever been wrong.
- Scripts, their other mistakes, made-up stories, exit codes and the audit are only tested too.

Every run also ends with an audit. It looks for laptops that disagree, edits that were lost, invented
or not wiped, false and missed forks, and shared labels. Its record comes from the steps and the
messages that arrive, and not from the disks, though it takes a node's word for a new edit's tag,
identity and stamp. It doesn't judge which edits are rescued or hidden, or which value wins, but the
laptops have to agree on the winners and conflicts.

## Size
The simulator keeps every laptop and backup in memory, so a run's size grows with its laptops times
its edits. These are rough figures for `tmp/lapsync random --brief`, as GNU time gave them on one machine.

| Options | Time | Memory |
|-|-|-|
| `--laptops 16 --edits 10000 --syncs 10000` | 1 s | 190 MB |
| `--laptops 16 --edits 100000 --syncs 100000` | 7 s | 1.5 GB |
| `--laptops 100 --edits 10000 --syncs 10000` | 4 s | 950 MB |
| `--edits 8000 --syncs 8000 --restores 8000` | 9 s | 80 MB |
| `--edits 4000 --syncs 4000 --delay 10000` | 2 s | 460 MB |
| `--edits 1 --clones 120000` | 1 s | 430 MB |

Some things cost more than their number suggests:
- Edits take about twice the memory if each is to a different setting.
- Each backup or restore copies a whole history, each meeting compares every boot that made an edit,
  and each message on its way holds its own copy of its changes.
- A new laptop, or one that's restored from a blank backup, is sent the whole history. Replacing a
  laptop 5,000 times, with an edit each time, takes about 15 seconds, and 2,000 such restores take 2.
  `slow/speed.sh tmp/lapsync` prints those times, and that of a laptop and its clone that take turns
  to make 100,000 edits, which is about a second.
- Editing one setting is usually as fast as editing many. It can be slower if restores switch between
  backups of very different ages, or if late messages leave a laptop without some of that setting's
  edits, since fewer lists can then be shared.
