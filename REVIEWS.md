# Reviews

## 2027-01-07, of 07c022c

Three bugs, each seen in the built program.

### 1. "etc." or "..." in a list drops everyone after it, with no flag

```
[Enter ANN]
ANN: Who is there?
[Enter CY, soldiers, etc. and BOB]
ANN: Go away.
[Exeunt]
[Enter BOB]
BOB: Alone.
```

Open it with `--gap 0`, and choose ANN and BOB.

- **Right:** they can't double, since BOB walks in on her. README.md says that a sentence that begins with "Enter" moves everyone whom it lists, and see rules 1 and 4 in NOTES.md. At the least, line 3 should be flagged.
- **Seen:** nothing is flagged, BOB isn't in the margin at line 4, and the chart says "ANN and BOB can double" and "They never meet." The sheet gives both parts to one actor, with no warning.

`[Enter CY... and BOB]`, `[CY enters... followed by BOB]` and `[Enter CY at 9 p.m. with BOB]` do the same. By contrast, `etc., and BOB` brings him on, and `[Enter CY… and BOB]` is flagged.

### 2. Casting a short play of under 30 parts can take minutes, and freezes the screen

Here 29 voices each come on alone and say 17 words, twice round. That's 986 words, at the usual gap.

```sh
for round in 1 2; do for n in $(seq 29); do
  echo "[Enter VOICE $n]"; echo "VOICE $n: $(printf 'word %.0s' $(seq 17))"; echo "[Exit]"
done; done > voices.txt
tmp/main voices.txt --sheet plan.txt
```

- **Right:** 15 actors, within seconds. One actor's voices have to be at least 10 turns apart each way round, so nobody can play three, and voice n can double with voice n + 14.
- **Seen:** no sheet after 8 minutes, when I stopped it. On the screen, `a` freezes the program with no message, and neither `q` nor Ctrl-C ends it.

27 voices of 17 words took 119 s, and 26 of 20 words took 70 s. Three more such plays, of 28 to 30 voices, hadn't finished after 30 s. A larger one, with 31 voices of 15 words, takes 0.8 s.

### 3. A label with only a direction under it vanishes, along with its flag

In the script of bug 1, replace line 3 with these two:

```
BOB:
[He stares at her.]
```

- **Right:** BOB is flagged for not having entered (rule 2), and can't double with ANN. That's what happens for `BOB: (He stares at her.)`, and for `BOB:` with nothing under it.
- **Seen:** nothing is flagged, and the dialogue has "He stares at her." with no sign of BOB's label. The chart says "ANN and BOB can double" and "They never meet."

### For the owner to decide

I saw each of these. They may be deliberate, but they could hurt.

- **Swapping the two names destroys the play.** `onstage plan.txt --sheet play.txt` reads last time's sheet as a script, and replaces the play with a plan for "NEW 1" and "NEW 2". It prints nothing, and ends with status 0.
- **Any word in capitals in an entrance's list becomes a part, with no flag.** `[Enter CY with a GUN]` and `[Enter BOB, L.]` hire actors for GUN and L. `[Enter BOB L.]` brings on BOB L in place of BOB, who may then double with those on stage if he doesn't speak in that scene.
- **A semicolon ends a list, with no flag.** `[Enter CY; BOB and DI]` brings on only CY, with the same result as bug 1. `[Enter CY. BOB follows]` and `[BOB is the last to enter]` leave him off too.
- **Brackets on an `Actor:` line are ignored, with no flag.** With `Actor: Jo = ANN (only)`, Jo is given more parts. `ANN only` is flagged.
- **An offstage line needs no time.** At a gap of 150, one actor may exit as ANN, call at once as BOB, and come straight back. `BOB: (Music from offstage) Help` counts as such a line.
- **One clash takes all of an actor's changes off the sheet.** With `Actor: Jo = ANN, BOB, CY`, where only ANN and BOB meet, the wardrobe gets no change to or from CY.
- **The limits that were settled earlier now reach the wardrobe's sheet.** Each of these let one actor have two parts that meet, with no warning: `[BOB comes in]`, `[CY enters, then Bob]`, a direction in a heading, `Enter BOB.` without brackets, and `BOB. Hello`. `[Exit ANN and BOB sits]` and `[ANN exits, with BOB watching]` also pass with no warning.

### What else I tried, and found nothing wrong with

- The sheets of 3,000 random plays with `Actor:` lines, against a model of my own, for the smallest company, the conflicts, and each change with its line numbers.
- The search on 4,000 random casts with 30 parts to place, each in under 0.2 s. Plays of up to 1,200 parts and 5 MB, in 11 s at most.
- 40,000 scripts of jumbled markup and odd Unicode through `--sheet`, and 1,500 on screens of many sizes with random keys. Nothing panicked.
- A sheet that's the script by a link, a hard link or a redirection. A sheet that's a dangling link, a folder, a pipe or a full device. Control characters and Persian in titles and names.
- On a real terminal, changing the gap, and reloading a script that was emptied, cut short and put back.

## 2027-01-07, a second review, of 8bf363a

Six more bugs, each seen in the built program. The program hasn't changed since the review above, so that one's bugs stand. Every script here is opened with `--gap 0`.

### 1. A label whose manner runs onto a second line goes to the speaker above, with no flag

```
[Enter ANN]
ANN: Who is there?
BOB (looking round the door, and not
liking what he sees): Only me.
ANN: Go away.
[Exeunt]
[Enter BOB]
BOB: Alone.
```

- **Right:** BOB is flagged for not having entered (rule 2), and can't double with ANN, as when lines 3 and 4 are one line. The label begins its line and has its manner in brackets, as README.md asks. At the least, ANN's speech should be flagged for a label that can't be read.
- **Seen:** nothing is flagged. ANN has 8 words in place of 5, and BOB is shaded as talked about during his own line. The chart says "ANN and BOB can double" and "They never meet", and the sheet gives both parts to one actor.

Wrapping a script's lines can do this. With a blank line above the label, it's flagged.

### 2. Some full stops don't end a direction's sentence, so the wrong person comes on

```
[Enter ANN]
ANN: Who is there?
[Enter the PROF. ANN looks up.]
ANN: Go away.
[Exeunt]
[Enter PROF]
PROF: Alone.
```

- **Right:** PROF comes on, and can't double with ANN, as happens if he's called COOK. README.md advises just this form, a sentence of their own for anyone who doesn't move. It excepts only a stop inside a known name, and nobody is called PROF. ANN.
- **Seen:** nothing is flagged, and a new part, "PROF. ANN", comes on in his place. The chart says "ANN and PROF can double" and "They never meet." The sheet gives both to one actor, and hires another for PROF. ANN.

Parts called SGT and REV do the same. So does BOB, if a no-break space (U+00A0) follows the stop in `[Enter BOB. ANN looks up.]`, as it may in pasted text. `[It is May 21st. Enter BOB.]` moves nobody, though it's flagged, while `May 22nd` brings him on.

### 3. Words in quotation marks move people, with no flag

```
[Enter BOB]
BOB: I am staying.
[A sign reads "Fire door. Exit, then turn left."]
[Enter CY]
CY: So you are.
[Exeunt]
```

- **Right:** BOB stays, and can't double with CY. README.md says "A word in quotation marks moves nobody."
- **Seen:** BOB leaves at line 3, and nothing is flagged. The chart says "BOB and CY can double" and "They never meet."

`[Caption: "BOB exits the war"]` does the same. `[Enter CY with "HAMLET" under her arm]` hires an actor for the book.

### 4. "with the maid" passes over MAID, with no flag

In the script of bug 2, call the part MAID, and make line 3 `[Enter CY with the maid]`.

- **Right:** the line is flagged. README.md promises that for "a name in small letters" directly after `with`, if its owner has a speech, and NOTES.md allows the article.
- **Seen:** nothing is flagged, and the chart says "ANN and MAID can double" and "They never meet."

`with the Maid` is flagged. The ticket that added this flag spoke only of a capitalized name, so README.md may be what's wrong.

### 5. Some names are never overheard, even when they're spelled as in their label

```
[Enter ANN]
ANN: I fear de Guiche.
[Enter de GUICHE]
de GUICHE: Madame.
```

- **Right:** he's talked about for 4 words. NOTES.md asks only that a spoken name has its capital, and this one has it.
- **Seen:** he "is talked about for 0", and `t` says "DE GUICHE is never named while absent." Only "De Guiche" counts.

"d'Artagnan" and "1st Guard" are missed too. So is the Turkish name Aydın, written just so in all three places. If he's a chosen part, a reload of the unchanged script also drops the choice.

### 6. A typographic hyphen splits a word

The input is `ANN: mother-in-law`, written with Unicode's hyphen (U+2010) or its no-break hyphen (U+2011).

- **Right:** 1 word, as with the keyboard's hyphen. NOTES.md says that a hyphen doesn't split a word.
- **Seen:** 3 words. "Mary-Ann" with either one also counts twice, and doesn't name MARY-ANN.

### For the owner to decide

I saw each of these, and none is flagged. They may be deliberate, but they could hurt.

- **A capital at the start of a sentence makes a part.** `[Suddenly, Bob enters]` hires an actor for SUDDENLY. `[Suddenly Bob enters]` and `[ENTER BOB RUNNING]` bring on a new part in place of BOB, who may then double with those on stage.
- **A bare exit takes off the wrong person.** After ANN's line, `[BOB picks up his hat.]` and then `[Exit]` takes off ANN. The same words in one pair of brackets are flagged.
- **`[Exeunt. BOB remains.]` takes BOB off,** though that's the advised form for someone who doesn't move. So does `[Exeunt, save Bob]`. He may then double with whoever comes on next.
- **Some entrances leave out people who are meant.** `[Enter GUARD 1 and 2]` leaves GUARD 2 off. `[Enter MR and MRS PIKE]` brings on MR in place of MR PIKE, and with `Alias: BOB = Uncle`, `[Enter UNCLE]` brings on a new part. Each can then double with those on stage, unless they speak in that scene.
- **Prose under a direction is spoken, even after a blank line.** With ANN's speech, a blank line, `[Enter BOB]` and then `He looks round the room, and sits down.`, ANN says those 8 words, and they count toward the gap.
- **A second `Title:` line wins.** A speech's unindented line `Title: none, it says.` loses its words, and renames the play.
- **The chart hides an act's title** if a scene's heading follows directly, so two acts both show as "Scene 1".

### What else I tried, and found nothing wrong with

- 300 plays of 33 to 159 parts, built around a known smallest company of 8 to 70, with `Actor:` lines and `only`. Each sheet had that company, within 0.1 s.
- 800 sessions on a real terminal, with random keys, pastes, resizes down to one cell and reloads of changed drafts. Their speeches had control characters, emoji and odd spaces. Nothing panicked or hung.
- Reloading after the script was renamed over, its folder was removed and remade, its link was pointed elsewhere, or it was saved as Latin-1 or UTF-16.
- Ctrl-Z and `fg`, Ctrl-C, a terminal that's closed, Esc in both dialogs, and gaps that are negative, huge or not numbers.
- One speech of 120,000 words, one direction of 3,000 sentences, and 30,000 flagged lines. No key took over half a second.
- A sheet that's private, has a name of 250 letters or goes to standard output, and a script from a pipe.
