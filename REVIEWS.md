# Reviews

## 2027-01-08, at c0217b9
Two bugs. Neither loses an edit, and I saw no false or missed fork, panic or failed audit.

### Bugs
**1. An earlier edit beats a later one, though both were made by right clocks.**

    laptop ann
    laptop bob
    clock ann 1000
    set ann theme dark
    clock ann 0
    sync ann bob
    set ann theme red
    wait 500
    set bob theme blue

- Right: `theme = blue`. NOTES.md says that "the later by its own laptop's clock wins, except that an
  edit always beats those that its laptop held". Red and blue both beat dark, neither laptop held the
  other's edit, and blue is 501 ticks later, by their clocks and in true time.
- Seen: `theme = red`, with the conflict `ann#2 (theme = red) hides bob#1 (theme = blue)`, and exit 0.
  Blue wins if line 3 is `clock ann 0`. A later removal loses in the same way. It also happens between
  two laptops whose clocks were never wrong, if a third made the first edit.
- The ticket on clocks said "Winners and ties are decided as now", so the owner may prefer to change
  the rule in NOTES.md. Today the rule and the program disagree.

**2. Replacing a laptop 5,000 times takes four and a half minutes.** This is the retire ticket's
"commonest story", repeated, with never more than two laptops in the fleet:

    awk 'BEGIN { print "laptop 0"; for (i = 0; i < 5000; i++)
      print "set", i, "theme v" i "\nlaptop", i+1 "\nsync", i, i+1 "\nretire", i }' |
      tmp/main run - --brief

- Right: seconds. The same script takes 17 s if each edit is to a different setting, and 3 s with
  `clone` in place of `laptop` and `sync`.
- Seen: 268 s, with all 5,000 edits kept. 1,000 replacements take 1.2 s and 2,000 take 11 s, so only
  a long generated script meets this. README.md warns of a like cost only for restored laptops.

### For the owner to decide
NOTES.md names each of these, and I saw each.
- **Should bad luck on a link make a script a mistake?** With two laptops and `links loss 10 repeat 0
  delay 0`, the steps `set ann theme dark`, `sync ann bob`, `retire ann` are refused on 22 of the seeds
  1 to 100. With no loss and `delay 3`, it's 95. A refused run prints no timeline, so the user can't see
  what became of the sync.
- **Should a restore after a retire be free to wipe the retired laptop's edits?** After `backup bob b`,
  `set ann theme dark`, `sync ann bob`, the steps `restore bob b`, `retire ann` are refused. In the
  other order they exit with 0, and the edit is listed as wiped. Without the retire it would be kept.
- **Should a restore tell of a conflict that it brings back?** If it wipes the edit that settled one,
  the conflict is open again, and only `show` and the report say so.

### What I tried
- 12,000 drawn scripts of edits, removals, meetings, clones, crashes, retires, extreme clocks and
  restores from any laptop's backup. On the 6,000 with sound links, a model of my own agreed on the
  settings, the refused retires and the counts of edits, forks and conflicts. On those with faulty
  links, no audit failed and no retired laptop did anything.
- Each kind of step on a retired name, the last laptop, tied stamps, and late messages after a restore.
- Scripts that are empty, cut short, doubled, linked or piped from the program itself, and those with
  a byte order mark, a stray CR, bad UTF-8, emoji, Persian, or `#` and `unset` as values.
- 1,000 clones of one image, 2,000 restores of one backup, 10,000 restarts, two branches of 50,000
  edits, a 10 MB value, and 20,000 of the longest waits. Each took under 3 s with `--brief`.
