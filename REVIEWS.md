# Reviews

## 2027-01-07, of 07c022c

Three bugs, each seen in the built program.

### 1. "etc." or "..." in a list drops everyone after it, with no flag

```
[Enter ANN]
ANN: Who is there?
[Enter CY, soldiers, etc. and BOB]
ANN: Go away.
[Exeunt]
[Enter BOB]
BOB: Alone.
```

Open it with `--gap 0`, and choose ANN and BOB.

- **Right:** they can't double, since BOB walks in on her. README.md says that a sentence that begins with "Enter" moves everyone whom it lists, and see rules 1 and 4 in NOTES.md. At the least, line 3 should be flagged.
- **Seen:** nothing is flagged, BOB isn't in the margin at line 4, and the chart says "ANN and BOB can double" and "They never meet." The sheet gives both parts to one actor, with no warning.

`[Enter CY... and BOB]`, `[CY enters... followed by BOB]` and `[Enter CY at 9 p.m. with BOB]` do the same. By contrast, `etc., and BOB` brings him on, and `[Enter CY… and BOB]` is flagged.

### 2. Casting a short play of under 30 parts can take minutes, and freezes the screen

Here 29 voices each come on alone and say 17 words, twice round. That's 986 words, at the usual gap.

```sh
for round in 1 2; do for n in $(seq 29); do
  echo "[Enter VOICE $n]"; echo "VOICE $n: $(printf 'word %.0s' $(seq 17))"; echo "[Exit]"
done; done > voices.txt
tmp/main voices.txt --sheet plan.txt
```

- **Right:** 15 actors, within seconds. One actor's voices have to be at least 10 turns apart each way round, so nobody can play three, and voice n can double with voice n + 14.
- **Seen:** no sheet after 8 minutes, when I stopped it. On the screen, `a` freezes the program with no message, and neither `q` nor Ctrl-C ends it.

27 voices of 17 words took 119 s, and 26 of 20 words took 70 s. Three more such plays, of 28 to 30 voices, hadn't finished after 30 s. A larger one, with 31 voices of 15 words, takes 0.8 s.

### 3. A label with only a direction under it vanishes, along with its flag

In the script of bug 1, replace line 3 with these two:

```
BOB:
[He stares at her.]
```

- **Right:** BOB is flagged for not having entered (rule 2), and can't double with ANN. That's what happens for `BOB: (He stares at her.)`, and for `BOB:` with nothing under it.
- **Seen:** nothing is flagged, and the dialogue has "He stares at her." with no sign of BOB's label. The chart says "ANN and BOB can double" and "They never meet."

### For the owner to decide

I saw each of these. They may be deliberate, but they could hurt.

- **Swapping the two names destroys the play.** `onstage plan.txt --sheet play.txt` reads last time's sheet as a script, and replaces the play with a plan for "NEW 1" and "NEW 2". It prints nothing, and ends with status 0.
- **Any word in capitals in an entrance's list becomes a part, with no flag.** `[Enter CY with a GUN]` and `[Enter BOB, L.]` hire actors for GUN and L. `[Enter BOB L.]` brings on BOB L in place of BOB, who may then double with those on stage if he doesn't speak in that scene.
- **A semicolon ends a list, with no flag.** `[Enter CY; BOB and DI]` brings on only CY, with the same result as bug 1. `[Enter CY. BOB follows]` and `[BOB is the last to enter]` leave him off too.
- **Brackets on an `Actor:` line are ignored, with no flag.** With `Actor: Jo = ANN (only)`, Jo is given more parts. `ANN only` is flagged.
- **An offstage line needs no time.** At a gap of 150, one actor may exit as ANN, call at once as BOB, and come straight back. `BOB: (Music from offstage) Help` counts as such a line.
- **One clash takes all of an actor's changes off the sheet.** With `Actor: Jo = ANN, BOB, CY`, where only ANN and BOB meet, the wardrobe gets no change to or from CY.
- **The limits that were settled earlier now reach the wardrobe's sheet.** Each of these let one actor have two parts that meet, with no warning: `[BOB comes in]`, `[CY enters, then Bob]`, a direction in a heading, `Enter BOB.` without brackets, and `BOB. Hello`. `[Exit ANN and BOB sits]` and `[ANN exits, with BOB watching]` also pass with no warning.

### What else I tried, and found nothing wrong with

- The sheets of 3,000 random plays with `Actor:` lines, against a model of my own, for the smallest company, the conflicts, and each change with its line numbers.
- The search on 4,000 random casts with 30 parts to place, each in under 0.2 s. Plays of up to 1,200 parts and 5 MB, in 11 s at most.
- 40,000 scripts of jumbled markup and odd Unicode through `--sheet`, and 1,500 on screens of many sizes with random keys. Nothing panicked.
- A sheet that's the script by a link, a hard link or a redirection. A sheet that's a dangling link, a folder, a pipe or a full device. Control characters and Persian in titles and names.
- On a real terminal, changing the gap, and reloading a script that was emptied, cut short and put back.
