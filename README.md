# Who Is on Stage

This is a terminal program for a dramaturg or a playwright who is working on a draft. It opens a play script, and shows who is on stage at each line. You can then zoom out to a chart of the whole play, to find long silences, people who are talked about while they're absent, and parts that one actor could double. It can also cast the play with the smallest company, and save a sheet of costume changes for the wardrobe.

## Casting your first play

**1. Open the example.** Build the program, and give it a script.

    stet build -o tmp/onstage
    tmp/onstage examples/the-spare-key.txt

You see the dialogue, with the people on stage in the margin. The top row says that there's one flag, which is a line that needs checking. Press `f` to go to it, and you'll find that TOM speaks while he isn't on stage.

**2. Choose two parts.** Press `z` to zoom out. Each character has a band, which is measured in spoken words. Press `↓` three times and Space to choose POSTMAN, and then do the same again to choose INSPECTOR.

```
                     ▏Morning        ▏Afternoon       ▏Night             longest
               words                                ▼                    silence
  VERA           320 █████▓▓▓█▓███▓▓█       ▓█▓░░░▓░▓█████▓████░░▓░░▓▓        63
✓ OTTO            81  ••••    •         ••••        │    ••   ~██████▓         9
  NELL            11 ░▓░░░░░░░░░░░░░░░░░░░░░░░░░░░░░░░░░░░░░░░░░░░░░░▓       702
● POSTMAN         37     ▓██▓                       │                          3
  TOM             97        ~▓█░░░██░░░█▓░░░▓░█    •▓ ▓░░▓█░░░▓░░░▓░░░        61
  MRS PIKE       103              •• ██░█████░░░░░▓▓▓░░           •••         90
● INSPECTOR       82                        ••▓███▓██▓░•••                    14
                     ╵0        ╵150      ╵300      ╵450      ╵600
  tightest change           ├────── 273 ──────┤

  █ speaks  ▓ a little  ~ offstage  ░ listens  • talked about  ¦ passes
─ TOM: Very far abroad. ────────────────────────────────────────────────────────
 POSTMAN and INSPECTOR can double: every change leaves the gap of 150 words.
 Check the 1 flag first.
 They never meet.
 Tightest change: 273 words, from POSTMAN (line 30) to INSPECTOR (line 76).
```

A ● marks a chosen part, and a ✓ marks any other that the first one could double with. The *gap* is how many words must be spoken while an actor changes costume. It starts at 150, which is about a minute, and you can set it with `g` or with `--gap 300`. A flagged line may hide a meeting, so you're warned until every flag is mended.

**3. See the company.** Press `a` for a plan that gives every part an actor. A `+` marks a part that the program gave out. Press `↓` to see the second actor's changes.

```
 6 actors for 7 parts, with a gap of 150 words.
 Check the 1 flag first.
         words  tightest change  parts
  New 1    320  no change        +VERA
▶ New 2    118  520 words        +OTTO, +POSTMAN
  New 3     11  no change        +NELL
  New 4     97  no change        +TOM
  New 5    103  no change        +MRS PIKE
  New 6     82  no change        +INSPECTOR
────────────────────────────────────────────────────────────────────────────────
 New 2: +OTTO, +POSTMAN
 Tightest change: 520 words, from POSTMAN (line 30) to OTTO (line 116).
 1 change, in the play's order:
   520 words, from POSTMAN (line 30) to OTTO (line 116).
```

The two parts that you chose in the chart don't affect the plan. To give them to one actor, see [Choosing your own actors](#choosing-your-own-actors).

**4. Save a sheet.** Press `q` to quit, and then run this. It prints nothing, and saves the same plan as plain text.

    tmp/onstage examples/the-spare-key.txt --sheet tmp/plan.txt

The file begins like this, and goes on to the other four actors.

```
The Spare Key
6 actors for 7 parts, with a gap of 150 words.
Check the 1 flag first.

New 1: +VERA

New 2: +OTTO, +POSTMAN
Tightest change: 520 words, from POSTMAN (line 30) to OTTO (line 116).
1 change, in the play's order:
  520 words, from POSTMAN (line 30) to OTTO (line 116).
```

An earlier sheet is replaced without asking, along with any notes that you added to it. Any other file that holds anything is refused, so swapping the two names can't destroy your play. If the sheet can't be saved, the program says why and ends with status 1.

## Marking up a script

A script is a UTF-8 text file, like this one.

```
Title: The Spare Key
Alias: VERA = Miss Lomax, the landlady
// A note, which is ignored.

# Morning

[A hall. Enter VERA and MRS PIKE, with a basket.]

VERA: Where is Tom? (She listens.)
A speech goes on to the next line.

TOM (offstage): Coming!

[TOM enters.]

VERA and TOM: Good morning.
MRS PIKE: Is it? [Exit]

[Exeunt all but VERA]
```

- A speech begins with its speaker's name and a colon. Indent a line to continue a speech after a blank line, or if it begins like "Listen: I told you".
- Directions go in round or square brackets, and aren't spoken.
- Only `enter`, `re-enter`, `reenter`, `exit` and `exeunt` move people. Put the names of those who move in capitals, and give anyone who doesn't move a sentence of their own, as in `[Exit ANN. BOB sits.]`
- `[Exit]` by itself is the last speaker, and `[Exeunt]` is everyone. To leave someone behind, write `all but` or `all except`.
- To mark a line as offstage, put `(offstage)`, `(off)`, `(within)`, `(O.S.)` or `(V.O.)` before its first word.
- A line that begins with `#` is a heading.
- An `Alias:` line lists what else someone is called aloud. It also gives a band to someone who never appears.

A line from someone who isn't on stage is flagged, unless it's marked offstage for them. So are an entrance or exit that can't happen or isn't clear, an unclosed bracket, and text that nobody says. Some slips get no flag, and those are under [Limits](#limits).

## Choosing your own actors

Add a line to the script for each actor whom you already have. For instance, put these at the end of a copy of the example, open that and press `a`.

```
Actor: Jo = POSTMAN, INSPECTOR
Actor: Kit = only TOM
Actor: Sam =
```

Jo now plays the two parts that you chose, and may be given more. Kit plays nobody but TOM. Sam has no part yet, and gets one before anyone is hired.

Your choices stand even if they can't double, and the plan then tells you why they can't. The program adds a part only if it can double with all of that actor's others. It hires as few new actors as possible, and the same script and gap always give the same plan. A hard search stops within a few seconds, and then says "A smaller company may be possible."

## Keys

| Key | What it does |
|-|-|
| `-` `+` `z` | Zooms out, zooms in, or switches between the dialogue and the whole play. |
| Arrows, `[` `]` | Moves, or goes to the previous or next scene. |
| PgUp, PgDn | Moves further. In the company, it pages through an actor's parts and changes. |
| `p` | Pages through a crowded margin. |
| `f` | Goes to the next flagged line. |
| `s` `t` | Steps through the highlighted part's silences, or the times they're talked about while absent. |
| Space | Chooses a part in the chart. |
| `m` `c` | Goes to two chosen parts' next meeting, or their tightest change. In the company, `c` goes to the actor's. |
| `a` | Shows the company, or goes back. |
| `g` `<` `>` | Sets the gap. |
| `r` | Reads the script again after an edit. |
| `?` `q` | Lists all the keys, or quits. |

## What's proved, and what's only tested

The proofs about the play begin once its text has been read into entrances, exits and speeches, and stop before anything is put on the screen or the sheet. Reading the text, counting its words, recognizing names and drawing are only tested, so a direction that's misread can still give a wrong answer. No proof rules out a crash, or says how long an answer takes.

| Rule | What's proved | What's only tested |
|-|-|-|
| Who is on stage | Someone is on stage exactly when their last move was an entrance. The margin's pages list exactly those people as on stage. | Each page fits the screen, and `p` reaches it. |
| Flags | A speaker is flagged exactly when they aren't on stage and their line isn't marked offstage for them. | The other flags are raised, and you're warned of them. |
| Overheard names | Someone is talked about exactly when a speech names them and they're neither on stage nor speaking. | The names in a speech are found. |
| Word totals | A part's totals are the same at every zoom, and each column counts just its own words. Zoomed right out, the chart covers the whole play. | Each word of the text is counted once. |
| Shading | A column shows speech exactly when the part speaks on stage in it. It shows talk exactly when the part is talked about in it, and is neither on stage nor heard for any of its words. | The right one of `█`, `▓`, `~`, `░` and `¦` is drawn. |
| Silences and meetings | Every silence is listed whole, with the longest first. Meetings, and the stretches where a part is talked about, are listed whole, in order and once each. | The keys step through them. |
| Doubling | Two parts can double exactly when they never share the stage, neither is heard offstage while the other is seen or heard, and every change leaves the gap. If they can't, the reason is true. Of the parts that are seen or heard, exactly those that can double with the first chosen part, or else the highlighted one, get a ✓. | The screen says so. |
| Costume changes | Two parts' tightest change is a real one, and none between their appearances apart is tighter. An actor's list has every change once, in order and with its true number of words, unless two of their parts share the stage. | The tightest in that list is picked, and each has the right line numbers. |
| Nothing is stale | The totals, the ✓ marks, the verdict and the plan always match the draft, the chosen parts and the gap. | `r` brings in your latest draft. |
| Your actors | An actor keeps the parts that you chose, and any others are marked as given. | `Actor:` lines are read, and `only` is obeyed. |
| The plan | The search isn't proved. A proved check runs on every call, and stops the program unless each part that's seen or heard has exactly one actor, and each actor's parts can double, except for those of your choices that are said not to. | No smaller company is possible unless you're told so, and your choices really can't double when it says that. |
| The sheet | Nothing else is written. It's written only with `--sheet`, to a file that the system says isn't the script, and that has passed the check for other work. Once a save is tried, the status is 0 only if it succeeded, and otherwise there's a message. | The sheet matches the screen, that check passes only what it should, and a failed save leaves an earlier sheet whole. |

At run time the program is allowed to read only the script and the sheet's file, and to write only that file.

## Limits

The program reads directions by simple rules. The slips below get no flag unless one is mentioned, so they can let one actor have two parts that meet. [NOTES.md](NOTES.md) has the finer rules.

**Some moves are missed.**

- `[BOB comes in]`, `[ANN leaves]`, `[BOB is the last to enter]` and a direction in a heading move nobody.
- A semicolon or a full stop ends a list, so `[Enter CY; BOB and DI]`, `[Enter CY. BOB follows]` and `[Enter CY... then BOB]` bring on only CY.
- A name in small letters may be passed over, as in `[CY enters, then Bob]`. `with the Maid` is flagged if she has a speech, but `with the maid` isn't.
- `[Enter GUARD 1 and 2]` leaves GUARD 2 off, and `[Enter MR and MRS PIKE]` leaves MR PIKE off.

**Some directions move the wrong people.**

- `[Exit ANN and BOB sits]`, `[ANN exits, with BOB watching]`, `[Exeunt. BOB remains.]` and `[Exeunt, save Bob]` all take BOB off.
- `[Exit]` takes off the last speaker, even if the direction before it was `[BOB picks up his hat.]`
- Quoted words can move people, as in `[A sign reads "Fire door. Exit, then turn left."]`

**Some directions invent a part.**

- Any word in capitals in an entrance's list is a part, as in `[Enter CY with a GUN]`, `[Enter BOB, L.]` and `[Enter CY with "HAMLET"]`. So are the first word of `[Suddenly, Bob enters]` and an alias, as in `[Enter UNCLE]`.
- `[Enter BOB L.]`, `[Suddenly Bob enters]` and `[ENTER BOB RUNNING]` bring on a new part in place of BOB.
- The stop after a title such as PROF, SGT or REV doesn't end a sentence, so `[Enter the PROF. ANN looks up.]` brings on PROF. ANN. Nor does a stop before a no-break space. Nor does the one in `[It is May 21st. Enter BOB.]`, which is flagged. Use a semicolon in each.
- A stop and a space inside any other name do end one, unless its owner has a speech or an `Alias:` line. So a silent part may need a line such as `Alias: LT. COLE =`.

**Some text is counted wrongly.**

- A direction without brackets (`Enter BOB.`) and a label without a colon (`BOB. Hello`) are spoken as part of the speech above. So is prose directly under a direction, even if a blank line comes before that direction.
- So is a label that can't be read. `Man in Black:` is flagged, but `Man in black:` isn't.
- A wrapped label that's indented past the label above continues that speech.
- An unindented line that begins with `Title:` renames the play, even in a speech.
- A typographic hyphen (U+2010 or U+2011) splits a word, and hides a name that has one.
- "de Guiche", "d'Artagnan", "1st Guard" and the Turkish "Aydın" aren't overheard, unless an `Alias:` line lists them just so.

**Casting and the chart leave some things out.**

- An offstage line needs no time, so an actor may exit, call as another part and come straight back. `BOB: (Music from offstage) Help` counts as such a line.
- If any two of an actor's parts share the stage, none of that actor's changes is listed.
- Brackets on an `Actor:` line are ignored, so `ANN (only)` doesn't mean `only ANN`.
- The chart hides an act's title if a scene's heading follows it directly.
- A reload lets go of a chosen part whose name has a dotless ı, as Aydın does.
