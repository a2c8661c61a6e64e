# Who Is on Stage

A play script that zooms out, in your terminal. Up close it's dialogue, with the people on stage in the margin. Zoomed out it's a band for each character, measured in spoken words. Choose two characters to see where they meet, and the tightest costume change if one actor played both. Or cast the whole play with the smallest company.

```
                     ▏Morning        ▏Afternoon       ▏Night             longest
               words ▼                              !                    silence
  VERA           320 █████▓▓▓█▓███▓▓█       ▓█▓░░░▓░▓█████▓████░░▓░░▓▓        63
✓ OTTO            81 │••••    •         ••••             ••   ~██████▓         9
  NELL            11 ░▓░░░░░░░░░░░░░░░░░░░░░░░░░░░░░░░░░░░░░░░░░░░░░░▓       702
● POSTMAN         37 │   ▓██▓                                                  3
  TOM             97 │      ~▓█░░░██░░░█▓░░░▓░█    •▓ ▓░░▓█░░░▓░░░▓░░░        61
  MRS PIKE       103 │            •• ██░█████░░░░░▓▓▓░░           •••         90
● INSPECTOR       82 │                      ••▓███▓██▓░•••                    14
                     ╵0        ╵150      ╵300      ╵450      ╵600
  tightest change           ├────── 273 ──────┤
  █ speaks  ▓ a little  ~ offstage  ░ listens  • talked about  ¦ passes
```

## Running it

    stet build -o tmp/onstage
    tmp/onstage examples/the-spare-key.txt
    tmp/onstage examples/the-spare-key.txt --gap 300
    tmp/onstage examples/the-spare-key.txt --sheet tmp/plan.txt

The gap is how many words must be spoken while an actor changes costume. It starts at 150, which is about a minute. `--sheet` saves [the casting plan](#a-sheet-for-the-wardrobe), and doesn't open the screen.

A flagged line may hide a meeting. So while the script has any flag, a sentence that says parts can double isn't green, and is followed by a warning such as "Check the 3 flags first."

| Keys | |
|-|-|
| `-` `+` `z` | Zoom out, zoom in, or switch between the dialogue and the whole play |
| Arrows, `[` `]` | Move, or go to the previous or next scene |
| `p` | Page through a crowded margin, which shows the speakers first and ends with a count such as "+5 more" |
| `f` | Go to the next flagged line |
| `s` `t` | Step through the highlighted part's silences, or the times they're talked about while absent |
| Space | In the chart, choose a part (●). A ✓ marks each part that it could double with |
| `m` `c` | Go to two chosen parts' next meeting, or their tightest change |
| `a` | Show the company, or go back. See [Casting](#casting) |
| `g` `<` `>` | Set the gap |
| `r` | Read the script again after an edit |
| `?` `q` | List all the keys, or quit |

## Marking up a script

A script is a UTF-8 text file.

```
Title: The Spare Key
Alias: VERA = Miss Lomax, the landlady
// A note, which is ignored.

# Morning

[A hall. Enter VERA and MRS PIKE, with a basket.]

VERA: Where is Tom? (She listens.)
A speech goes on to the next line.

TOM (offstage): Coming!

[TOM enters.]

VERA and TOM: Good morning.
MRS PIKE: Is it? [Exit]

[Exeunt all but VERA]
```

- Round and square brackets both hold directions, which aren't spoken.
- Italics, as in `[_Exit._]`, and doubled brackets make no difference. A word in quotation marks moves nobody.
- Only `enter`, `re-enter`, `reenter`, `exit` and `exeunt` move people. `[Exit]` by itself is the last speaker, and `[Exeunt]` is everyone. Put the names of those who move in capitals.
- Where names come before that word, those who move are the ones listed directly before it, and any listed after it by `with`, `followed by` or `pursued by`. Anyone else who is named in capitals doesn't move, and the sentence is flagged as unclear, as `[ANN exits, BOB stays]` is. `[All but BOB exit]` leaves BOB, and is flagged if it goes on to name anyone else.
- A sentence that begins with that word moves everyone whom it lists. So `[Exit ANN and BOB sits]` takes BOB off too, with no flag, since it can't be told from `[Enter ANN and BOB laughing]`. To be safe, give anyone who doesn't move a sentence of their own: `[Exit ANN. BOB sits.]` Do the same after a list that's led by `with`, where a new clause isn't always noticed: in `[ANN exits with BOB and CY slowly sits]`, CY leaves too.
- To leave someone behind, write `all but` or `all except`. `[Exeunt except ANN]` moves nobody, and is flagged as unclear. `[Exit ANN but BOB stays]` takes both off, and `[Exit pursued by BOB]` only BOB, so they're flagged too.
- A name in small letters may be passed over, as Bob is in `[ANN exits, followed by Bob]`. The sentence is flagged if the name comes directly after `and`, `with`, `by` or `leaving`, and its owner has a speech or an `Alias:` line. It isn't flagged for a possessive, for what someone is only called aloud, or for a name anywhere else, as in `[ANN exits, then Bob]`.
- A full stop ends a list, so `[Enter CY, soldiers, etc. and BOB]` and `[Enter CY... and BOB]` bring on only CY. Write `etc., and BOB`. The move is flagged as unclear if the next sentence does all three of these: it begins with `and`, `&`, `with`, `followed by` or `pursued by` in small letters, it names someone in capitals, and it has no entrance or exit word. Otherwise there's no flag, as in `[Enter CY... And BOB]`, `[Enter CY... then BOB]` and `[Enter CY; and BOB]`.
- A direction that has `entering`, `exiting`, `manet` or `manent` is flagged as unclear. Those words move nobody and keep nobody.
- A full stop doesn't end a direction's sentence if it's inside the name of someone who has a speech or an `Alias:` line anywhere in the script, as in `[Enter COL. PICKERING]`. So a silent part with such a name needs an `Alias:` line, which can be as short as `Alias: LT. COLE =`. If MARY ANN is such a name, `[Exit MARY. ANN sits.]` is her exit, so use a semicolon there.
- `offstage`, `off`, `within`, `O.S.` or `V.O.` before a speech's first word marks it as offstage. After the label's last name or its colon, that's for everyone who speaks it. After an earlier name, as in `BOB (off) and CY:`, it's for that name alone. It has to be a phrase of its own, so `(off; loudly)` is a mark and `(looking off)` isn't. It lasts to the end of the speech, even past an entrance or an exit.
- `[ANN leaves]`, `[ANN goes out]` and a direction in a heading move nobody, with no flag. Under a speech, a direction without brackets (`Exit BOB.`) and a label without a colon (`BOB. Hello`) are spoken as part of it, also with no flag.
- A label may be wrapped inside its brackets, and is read as if it were all on its first line. There can't be a blank line in it. If it's indented further than the label above, it continues that speech instead, with no flag.
- Indent a line to continue a speech after a blank line, or if it begins like "Listen: I told you".
- A line that begins with `#` is a heading, unless it's indented under a speech, or it's directly under one and a digit comes next, as in "#1 in town".
- `Alias:` lists what else someone is called aloud. It also gives a band to someone who never appears.

A line from someone who isn't on stage is flagged unless it's marked offstage for them, even if its label has only a direction under it. So are an entrance or exit that can't happen or isn't clear, an unclosed bracket, and text that nobody says. A speaker's label has to begin its line, with any manner in brackets, and several speakers have to be in capitals. A line with any other label is counted in the speech above. Unless the line is indented, that speech is flagged if what comes before the colon is at most five words with the last capitalized (`Man in Black:`), begins with a character's name in capitals (`BOB, laughing:`) or is just characters' names. So `Man in black:` isn't flagged, and `I work for the BBC: no` needs an indent.

## Casting

Your own choices go in the script, with a line for each actor:

```
Actor: Jo = POSTMAN, INSPECTOR
Actor: Kit = only TOM
Actor: Sam =
```

Such a line goes wherever an `Alias:` line can, isn't spoken and makes no character. Without a name and `=`, `Actor:` is a speaker's label. A part that's never seen or heard, or that another actor already has, is flagged and ignored. So is a second line for one actor. The chart's ✓ marks and its verdict on two parts take no account of actors.

`a` shows a plan that gives an actor to every part that's ever seen or heard:

```
 6 actors for 7 parts, with a gap of 150 words.
         words  tightest change  parts
▶ Jo       119  273 words        POSTMAN, INSPECTOR
  Kit       97  no change        TOM
  Sam      320  no change        +VERA
  New 1     81  no change        +OTTO
  New 2     11  no change        +NELL
  New 3    103  no change        +MRS PIKE
────────────────────────────────────────────────────────────────────────────────
 Jo: POSTMAN, INSPECTOR
 Tightest change: 273 words, from POSTMAN (line 30) to INSPECTOR (line 76).
 1 change, in the play's order:
   273 words, from POSTMAN (line 30) to INSPECTOR (line 76).
```

- Your choices stand, even if they can't double. The plan then counts such actors, and gives each one's first pair that can't, with the reason.
- A part with a `+` was given by the program. It adds one only if it can double with each of that actor's other parts, and adds none to an actor who is marked `only` or whose own parts can't double. Nobody is given a second part while an actor who may take parts has none.
- It hires as few new actors as possible, and the same script and gap always give the same plan. If the search is a hard one, it stops within a few seconds, and then says "A smaller company may be possible."
- Below the actors are all of the highlighted actor's parts and costume changes. A change goes from one part to the next that's seen, and is marked if it's under the gap. An actor whose parts share the stage has no list.

| Keys | |
|-|-|
| `↑` `↓`, Home, End | Highlight an actor |
| PgUp, PgDn | Page through their parts and changes |
| `c` | Read the dialogue where their tightest change begins |
| `f` | Read the next flagged line |
| `g` `<` `>` `r` | Set the gap or read the script again, and the plan follows |
| `a`, Esc | Go back |

## A sheet for the wardrobe

`--sheet FILE` saves the plan that `a` shows as plain UTF-8 text, with the gap from `--gap`, or else 150. It prints nothing and needs no terminal.

```
Untitled
2 actors for 4 parts, with a gap of 0 words.

New 1: +ANN, +CY
Tightest change: 2 words, from ANN (line 10) to CY (line 12).
1 change, in the play's order:
  2 words, from ANN (line 10) to CY (line 12).

New 2: +DI, +BOB
Tightest change: 3 words, from DI (line 6) to BOB (line 9).
2 changes, in the play's order:
  3 words, from DI (line 6) to BOB (line 9).
  4 words, from BOB (line 13) to DI (line 15).
```

The title comes first, and then the company's sentence with any warnings that the screen has below it: about flags, actors who can't double, or a smaller company. Each actor then has the lines from the lower half of the screen, and none is wrapped or cut off.

A file that holds anything is replaced only if it's an earlier sheet, which is one whose second line is a company's sentence, such as "2 actors for 4 parts, with a gap of 0 words." Any other is refused, so swapping the two names can't destroy your play. An earlier sheet is replaced without asking, along with any notes that you added to it. FILE may also be new or empty, a pipe or a device.

If the script can't be opened or FILE can't be written, it says why, ends with status 1 and leaves an earlier sheet whole. It makes no folder, and refuses a FILE that is the script.

## What's proved

The proofs about the play begin once its text has been read into entrances, exits and speeches, and stop before anything is put on the screen or the sheet. So a direction that's misread can still give a wrong answer. No proof rules out a crash, or says how long an answer takes.

Who is on stage:

- Someone is on stage exactly when their last move was an entrance.
- A speaker is flagged exactly when they aren't on stage and their line isn't marked offstage for them.
- However crowded the stage is, the margin's pages list as on stage exactly those who are. That each page fits the screen, and that `p` reaches it, is only tested.
- Someone counts as talked about exactly when a speech names them and they're neither on stage nor speaking.

The chart:

- A part's word totals are the same at every zoom, and each column counts just its own words. Zoomed right out, the chart covers the whole play.
- A column is shaded as speech exactly when the part speaks on stage in it. It's shaded as talked about exactly when the part is talked about in it, and is neither on stage nor heard for any of its words.
- Every silence is listed whole, with the longest first. Two parts' meetings, and the stretches where a part is talked about, are all listed whole, in order and once each.

Doubling two parts:

- They can be doubled exactly when they never share the stage, neither is heard offstage while the other is seen or heard, and every change leaves the gap. If they can't, the reason that's found is true.
- Their tightest change is a real one, none is tighter, and it's the first of any that tie. If they meet, it's the tightest between their appearances apart.
- The parts that get a ✓ are exactly those that can be doubled with the first chosen part, or else the highlighted one. Someone who is never seen or heard has no partners and gets no ✓.
- The totals, the ✓ marks, the verdict and the casting plan always match the draft, the chosen parts and the gap that are on the screen. That `r` brings in your latest draft is only tested.

Casting:

- An actor keeps the parts that you chose for them, and any others are marked as given by the program. Getting your choices from the `Actor:` lines to the plan, and obeying `only`, are only tested.
- An actor's list has every costume change once, in order and with its true number of words. If any two of their parts share the stage, it's empty.

The search for a casting plan isn't proved. Its answer is checked on every call, and the program stops rather than show a plan that breaks one of these rules. The check itself is proved.

- Every part that's seen or heard has exactly one actor.
- A part that the program gives an actor can double with each of their others.
- The parts that you chose for an actor can all double, unless the plan says that they can't. That it's right whenever it says so is only tested.

Files:

- The program writes nothing but the sheet. It does so only with `--sheet`, once the script has opened, after the system has said that FILE isn't the script, and after FILE has passed the check for other work. That this check passes only what it should is only tested.
- Once it tries to save the sheet, the status is 0 only if the save succeeded. Otherwise there's a message, and the status is 1.

At run time it's allowed to read only the script and FILE, and to write only FILE.

## What's only tested

- **Reading the text** into moves and speeches, counting its words and recognizing names. Generated plays have lists of names, "all but", `[Exit]` by itself, lines spoken together and directions inside speeches. Each is compared with a plain model that notes what happens as it writes the script. Their words are numbered, as are those of jumbled scripts, to check that each is counted once. Who a direction moves is also tried on generated sentences, with every mark of punctuation beside a verb or a name. Names are tried in directions and in speeches, with their full stops written in different ways. Labels are wrapped at each space in their brackets, and put above each kind of direction with no words. Other tests try marks after some of a label's names, names in small letters after a move, lists that a full stop cuts short, directions that are all in capitals, the words before a colon, and `#` under each kind of line.
- **What's drawn.** On those plays, the margin, each cell of a band, the totals, the axis, the ✓ and ! marks, the measures and the sentences about two parts are read off the screen and compared with the model. So are the dialogue's underlined names. Generated crowds are paged through on screens of 5 to 40 rows, and the warning about flags is looked for at 80 by 24, with up to 33 parts and names of up to 200 letters. The choice among `█`, `▓`, `~`, `░` and `¦` is only checked there, beyond what's said above.
- **That the company is the smallest.** Plans for generated plays of up to seven parts, and the search on up to eight, are compared with trying every actor for every part. At 30 parts, the search is tried on puzzles whose answers are known. So are searches of 20 to 32 parts that are cut short, which have to say so unless they've found the smallest. The same tests cover `only`, actors who have no part yet, the order of the new actors and which pair is reported as unable to double.
- **The rest of casting:** reading `Actor:` lines and flagging them, picking the tightest of an actor's changes, and the company's screen, which is paged through at 80 by 24 with names of up to 200 letters.
- **What's on the sheet,** which is compared with the company's screen, an actor at a time, on generated plays. The title, and the line about a smaller company, are tried on examples.
- **Which files a sheet may replace.** Generated files have a company's sentence, or something like one, on one of their first three lines, and the sheets of generated plays are saved over. The built program is tried on a pipe, a device and redirected output.
- **That a sheet is never left half written.** A kill, a power cut and a failing disk are simulated at each step of a save, and each leaves the earlier sheet or the new one. A full disk, two runs at once and links to the script are tried too.
- **The other flags,** for a move that can't happen, a direction that isn't clear or a label that can't be read, and the line at which a change is said to begin.
- **What each key does,** and the built program on a million words, on a crowd of a thousand and on a cast that's too tangled to search in full. It has ten seconds for each of six short plays that are hard to cast.
