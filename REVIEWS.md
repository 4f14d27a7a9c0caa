# Reviews
The four bugs below are fixed, and the owner has settled the four questions: the program stays as
it is.

## 2027-01-08, at c0217b9
Two bugs. Neither loses an edit, and I saw no false or missed fork, panic or failed audit.

### Bugs
**1. An earlier edit beats a later one, though both were made by right clocks.**

    laptop ann
    laptop bob
    clock ann 1000
    set ann theme dark
    clock ann 0
    sync ann bob
    set ann theme red
    wait 500
    set bob theme blue

- Right: `theme = blue`. NOTES.md says that "the later by its own laptop's clock wins, except that an
  edit always beats those that its laptop held". Red and blue both beat dark, neither laptop held the
  other's edit, and blue is 501 ticks later, by their clocks and in true time.
- Seen: `theme = red`, with the conflict `ann#2 (theme = red) hides bob#1 (theme = blue)`, and exit 0.
  Blue wins if line 3 is `clock ann 0`. A later removal loses in the same way. It also happens between
  two laptops whose clocks were never wrong, if a third made the first edit.
- The ticket on clocks said "Winners and ties are decided as now", so the owner may prefer to change
  the rule in NOTES.md. Today the rule and the program disagree.

**2. Replacing a laptop 5,000 times takes four and a half minutes.** This is the retire ticket's
"commonest story", repeated, with never more than two laptops in the fleet:

    awk 'BEGIN { print "laptop 0"; for (i = 0; i < 5000; i++)
      print "set", i, "theme v" i "\nlaptop", i+1 "\nsync", i, i+1 "\nretire", i }' |
      tmp/main run - --brief

- Right: seconds. The same script takes 17 s if each edit is to a different setting, and 3 s with
  `clone` in place of `laptop` and `sync`.
- Seen: 268 s, with all 5,000 edits kept. 1,000 replacements take 1.2 s and 2,000 take 11 s, so only
  a long generated script meets this. README.md warns of a like cost only for restored laptops.

### For the owner to decide
NOTES.md names each of these, and I saw each.
- **Should bad luck on a link make a script a mistake?** With two laptops and `links loss 10 repeat 0
  delay 0`, the steps `set ann theme dark`, `sync ann bob`, `retire ann` are refused on 22 of the seeds
  1 to 100. With no loss and `delay 3`, it's 95. A refused run prints no timeline, so the user can't see
  what became of the sync.
- **Should a restore after a retire be free to wipe the retired laptop's edits?** After `backup bob b`,
  `set ann theme dark`, `sync ann bob`, the steps `restore bob b`, `retire ann` are refused. In the
  other order they exit with 0, and the edit is listed as wiped. Without the retire it would be kept.
- **Should a restore tell of a conflict that it brings back?** If it wipes the edit that settled one,
  the conflict is open again, and only `show` and the report say so.

### What I tried
- 12,000 drawn scripts of edits, removals, meetings, clones, crashes, retires, extreme clocks and
  restores from any laptop's backup. On the 6,000 with sound links, a model of my own agreed on the
  settings, the refused retires and the counts of edits, forks and conflicts. On those with faulty
  links, no audit failed and no retired laptop did anything.
- Each kind of step on a retired name, the last laptop, tied stamps, and late messages after a restore.
- Scripts that are empty, cut short, doubled, linked or piped from the program itself, and those with
  a byte order mark, a stray CR, bad UTF-8, emoji, Persian, or `#` and `unset` as values.
- 1,000 clones of one image, 2,000 restores of one backup, 10,000 restarts, two branches of 50,000
  edits, a 10 MB value, and 20,000 of the longest waits. Each took under 3 s with `--brief`.

## 2027-01-08, a second review, at e278b86
Two more bugs, both small. Neither loses an edit or changes a setting. The code is the same as in the
review above, so its bugs and questions still stand.

### Bugs
**3. The totals leave out a wiped fork, if a new one starts at the same place.** Two laptops go back
to one image, and fork again:

    laptop ann
    set ann font serif
    backup ann image
    clone ann bob
    set ann theme dark
    set bob theme light
    sync ann bob
    restore ann image
    restore bob image
    set ann volume 3
    set bob zoom 2
    sync ann bob

- Right: `Forks: 2 found, 1 wiped by a restore`. NOTES.md says that a fork "that restores have since
  wiped from every laptop still counts as found, and the total says how many of those there were".
  It counts a fork that gains a branch once, but these two share no branch, and the first was gone
  from every disk before the second began.
- Seen: `Forks: 1 found`, and exit 0. The timeline tells of one fork into `ann@2.6ba285` and
  `ann@2.73df73`, and another into `ann@2.b8b133` and `ann@2.e9d938`. The first nine lines alone give
  `1 found, 1 wiped by a restore`. With `set ann x y` and `sync ann bob` after them, so that the second
  fork starts one change later, the total is right.

**4. A laptop and its clone that take turns to edit need over four minutes, where two new laptops
need a second.** There are two boots in all, and no restore, fork or conflict:

    awk 'BEGIN { print "laptop ann\nclone ann bob"; for (i = 0; i < 50000; i++)
      print "set ann volume", i "\nsync ann bob\nset bob zoom", i "\nsync ann bob" }' |
      tmp/main run - --brief

- Right: seconds. With `laptop bob` in place of the clone, it takes 1.1 s and prints the same totals.
  README.md gives 19 seconds for as many edits on 16 laptops.
- Seen: 263 s. 10,000 edits take 1.5 s and 40,000 take 29 s, so only a long generated script meets
  this. README.md warns that thousands of sessions are costly, but tells of a new one only at a boot.

### For the owner to decide
- **Should a fresh backup be enough to retire a laptop?** This is the open question in NOTES.md. With
  two laptops, `set ann theme dark`, `backup ann last`, `retire ann` is refused as one that "would
  lose" the edit, though the backup stays and holds it. So a script can't end with a laptop backed up
  and handed in. Likewise, an edit that a restore leaves only in a backup is counted as wiped, with no
  hint that it can be had back.

### What I tried
- Faulty links, which the first review had no model for. I wrote one, and compared every printed line
  of 20,000 drawn scripts, with many restores, late messages and close clocks. It agreed on all,
  including 5,049 refused retires. It counted forks by place, as the program does, and didn't check
  the order among forks or among rescues.
- Made-up stories: 3,000 seeds of the default mix, and 3,000 mixes with counts of 0 and extreme links
  and skews. The model agreed, and `random`, `script | run` and `--brief` matched. Each of those mixes
  gave the steps that it asked for, and none forked without a restore or a clone.
- "Today's scripts print as before": on 500 stories, builds from before each of the last two tickets
  print the same, apart from the lines about conflicts.
- The gap in NOTES.md where a late message brings an edit without the one that it replaced. It lists
  one more conflict, as the note says, and the right value wins.
- Options at and past their limits, odd file names, closed input and output, and Unicode spaces and
  invisible characters in values.
- 1,000 laptops or clones with 10,000 meetings, 20,000 crashes, 1,000 restores among 100,000 edits, and
  100 forks found late in a long history. Each took at most 17 s and 4 GB.
