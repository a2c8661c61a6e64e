# Notes

## Rules that must always hold
The rules about the play are about the script as it's read. README.md's limits say where it can be misread.

1. The margin lists exactly the people who have entered and not yet left, and I can see them all, however crowded the stage is.
2. A line from someone who isn't on stage is flagged, unless it's marked offstage for that speaker, however its label is laid out. A wrapped label that's indented past the label above continues that speech, so it isn't a line of its own.
3. Word totals are the same at every zoom. No word is lost or counted twice.
4. I'm never told that one actor can play two parts if they share the stage, or if any change is shorter than the gap I chose. The change that I'm shown is the tightest.
5. I'm never told that parts can double without a warning, while the script has a flag.
6. Nobody is shown as talked about while they're on stage.
7. In a sentence such as "ANN exits, BOB stays", nobody is moved just for being named.
8. Someone who speaks is the same character in a direction as in their speeches, whatever full stops their name has.
9. Every part that's seen or heard has exactly one actor, and the program never gives an actor a part that can't double with another of theirs.
10. No smaller company keeps my choices, unless I'm told that one may.
11. Casting 30 parts or fewer never keeps me waiting.
12. The sheet has every actor, part and change that the company's screen has for the same script and gap.
13. Saving a sheet always recognizes an earlier one, and never destroys any other kind of file. My script is never changed, even if I name it as the sheet by any name or link.
14. If the sheet can't be written, I'm told, and an earlier sheet is left whole.

## Other rules

### Words and lines
- A word is a run of letters and digits. An apostrophe or the keyboard's hyphen doesn't split it, and a dash does. Nor does a full stop, comma or colon with no space after it, as in 1,000. Text that has no spaces isn't split into words.
- A line that two people speak together counts for each of them, and once for the play. ALL and BOTH are names like any other, so list the speakers.
- A `#` line is spoken if it's indented under a speech, or if it's directly under one and a digit comes next, as in "#1 in town". It's then never a label. Under a direction that has its line to itself, it needs the indent.
- Under a speech, an indented line that begins with `Title:` is spoken, as is an indented `Alias:` that has no name and `=`.
- A script with no speeches, directions or headings is refused, even if it has a flagged `Actor:` line.

### Labels and offstage marks
- A label has to begin its line, with any manner in brackets. It has to be in capitals if it's indented or has several speakers.
- A line with any other label is counted in the speech above. Unless it's indented, that speech is flagged if what comes before the colon is at most five words with the last capitalized, begins with a character's name in capitals (`BOB, laughing:`) or is just characters' names. Words in brackets aren't among the five, and a number has no capital.
- A label may be wrapped inside its brackets, and is read or flagged as if it were all on its first line, along with whatever follows its colon. Its later lines may be indented, have notes between them, or look like a label or a heading, but none can be blank.
- A label with no words is still a line, whether a direction is on its line or under it. The exception is a speaker whom that first direction moves or keeps, as in `BOB: [Exit]`. A speech that has words and opens with a direction under its label is flagged at its words.
- An offstage mark has to be a phrase of its own, so `(off; loudly)` and `(off, exiting)` have one and `(looking off)` doesn't. A direction in which someone enters or exits never has one.
- A mark after the label's last name or its colon is for everyone who speaks. After an earlier name, as in `BOB (off) and CY:`, it's for that name alone.
- A mark lasts to the end of its speech, even past an entrance or an exit. On someone who is on stage, it isn't flagged as a forgotten exit.

### Names
- Case, full stops and a leading "the" or "a" don't make a different character. A full stop separates words as a space does, and initials may be run together, so J. R. EWING, J.R.EWING and JR EWING are one.
- A known name is that of someone who has a speech or an `Alias:` line anywhere in the script. In a direction it's read whole, even if it's partly in capitals, begins with a number or has WITH in it. It counts as being in capitals if its last word is, so `Col. PICKERING` does and `J. Alfred` doesn't.
- A full stop that could be inside a known name is, so `[Exit MARY. ANN sits.]` is MARY ANN's exit, even if MARY and ANN speak too. A semicolon always ends a direction's sentence. In a speech, "Hello, Mary. Ann is here" names MARY ANN, whatever mark is between the words.
- A full stop at the end of a known name, as in `[SAM JR. enters]`, doesn't end the sentence if the next word begins with a small letter, or is &, AND, WITH, ENTERS, RE-ENTERS, REENTERS or EXITS. That's for a name that ends in an initial, JR or SR, or that has that stop in a speech or an `Alias:` line.
- A spoken name needs a capital as its first letter, unless it's an alias that's written without one. So "will" doesn't name WILL, though "Will you?" does. A character called A or I is named only by an alias.

### Who a direction moves
- Italics, as in `[_Exit._]`, and doubled brackets make no difference. Nor do capitals in "FOLLOWED BY" and "PURSUED BY". A direction with no names in capitals, such as "Ann exits, Bob stays", is read and flagged as it would be with them.
- A verb that a quotation mark touches, as in `"Exit"`, moves nobody.
- A slash lists names as a comma does. Inner brackets begin a description, so BOB stays where he is in `[Enter ANN (BOB follows)]` and `[A door slams (exit BOB)]`, and both are flagged.
- A sentence that begins with its verb moves everyone whom it lists. It's flagged where its own words show that this is wrong, as in `[Exit ANN but BOB stays]`, `[Exit pursued by BOB]` and `[Exeunt, except the maid]`. If its first name follows "but" or "except", as in `[Exeunt except ANN]`, `[Exeunt omnes but ANN]` and `[Enter all but ANN]`, it's flagged and moves nobody.
- Where names come before the verb, those who move are the ones listed directly before it, and any listed after it by "with", "followed by" or "pursued by". Anyone else who is named in capitals doesn't move, and the sentence is flagged. So "ANN exits quickly with BOB" moves only ANN, and "BOB stands and ANN exits" moves nobody. A comma before "with" or "and" makes the list count.
- A list that's led by "with" ends before a name whose next word looks like a verb: it ends in "s" (but not "as", "upstairs" and the like), or it's stay, remain, wait, stand or sit. So it does before a name between a comma and more words, as in "with BOB, CY watching". That person stays, and the sentence is flagged. Any other clause goes unnoticed, so CY leaves in "ANN exits with BOB and CY slowly sits".
- "All" and "all but" clear the stage only at the start of a sentence about an exit. `[All but BOB exit]` is flagged if it goes on to name anyone else. "BOB sits, all exit", "Slowly, all but BOB exit" and "All but BOB enter" move nobody, and are flagged.
- `[Exit]` by itself takes off all who spoke the last line. After a heading, a `Title:`, `Alias:` or `Actor:` line or text that nobody says, it moves nobody and is flagged. It's flagged too, though the speaker still leaves, if its own direction has just brought on someone else or begun a sentence with their name, as in `[BOB picks up his hat. Exits.]`

### Other directions that are flagged as unclear
- A direction is flagged if it has "entering", "re-entering", "reentering", "exiting", "manet" or "manent", even in quotation marks or as a character's name. Those words move nobody and keep nobody. Like any flagged direction, it cuts its speech in two.
- A move is flagged if it passes over a known name that's capitalized, as in "followed by Bob" or "with the Doctor". The name has to come directly after "and", "with", "by" or "leaving", apart from an article. A possessive doesn't count, and nor does what someone is only called aloud, or someone whom the sentence moves or keeps.
- A move is flagged if a full stop cuts its list short, as in `[Enter CY, soldiers, etc. and BOB]`. That's when the next sentence begins with "and", &, "with", "followed by" or "pursued by" in small letters, names someone in capitals other than by a possessive, and has no entrance or exit word. Spaced dots count as one stop.

### The margin and the chart
- A new scene doesn't clear the stage. Only an exit takes someone off.
- A flagged speaker counts as on stage for that one line, in the chart and for doubling. Speaking doesn't bring them on.
- Someone who is named while absent is shaded for that whole speech, or as far as a direction that interrupts it.
- A silence is a stretch on stage without saying a word. An exit ends it, and a new scene doesn't.
- A column that holds several things shows the first of speaking, calling from offstage, listening and being talked about. It's `▓` if the character speaks less than half of it.
- A crowded margin lists the speakers who aren't on stage, then those who are, then the rest of the stage in order of entrance, and then anyone who is talked about. Each page ends by counting everyone who isn't on it, as in "+5 more". After the last page `p` goes back to the first, as any other key does. A page needs a screen of 5 rows.
- A reload goes to the start of the first speech or direction on or after the line where the cursor's began. If an edit makes the two chosen parts one character, it keeps one choice.

### Doubling
- The gap is in spoken words alone, so an interval, a heading or a dumb show adds nothing to it. A change of exactly the gap is enough.
- Two people share the stage if both are on it at once, even if nothing is said. `[Exit A. Enter B]` isn't a meeting, and is a change of 0 words.
- A change goes from one part to the next that's seen, so a line from offstage neither begins nor ends one. Of changes that tie, the first is shown. For parts that meet, leaving together, as in `[Exeunt]`, begins no change.
- Someone who is never seen or heard has no partners for doubling. The ✓ marks and the verdict on two parts take no account of actors.
- While there's a flag, a sentence that says parts can double isn't green, and has the warning on the row below. "Could double with nobody" and "can't double" have none, but if a ✓ is still showing while two chosen parts can't double, a row says that it may be wrong.

### `Actor:` lines
- Such a line goes wherever an `Alias:` line can, isn't spoken and makes no character. Without a name and `=`, `Actor:` is a speaker's label.
- Only commas separate its parts, and what someone is only called aloud doesn't name one. A part that's listed twice on one line counts once.
- `only` may be in any case. It's not a mark where it begins a part's name, as in `Actor: Jo = ONLY CHILD`, unless it's in small letters and the rest is a part too.
- A part that's never seen or heard, or that another actor already has, is flagged and ignored. So is a second line for one actor, whose name may differ in case or spacing.
- The line is in the dialogue only while it's flagged, as a direction that moves nobody. Its flags count toward every warning, even in the chart.

### The company
- Actors who have no parts of their own are given parts in the script's order, and nobody is given a second part while one who may take parts has none. One who is left without a part still counts in the company.
- An actor whose own parts can't double is given no more. The plan counts such actors, and gives each one's first pair that can't: the one whose earlier part is first in the chart, and then its later part. A change that's under the gap is marked.
- If one of my own actors is called "New 1", the new actors skip that name.
- The search is cut short after a fixed amount of work and not of time, so every machine gives the same plan. With 30 parts or fewer to place it's two or three seconds' worth, so that a cast that a second would settle is always settled.
- On the company's screen, Home and End highlight the first and last actor, `c` and `f` open the dialogue, and Esc goes back and keeps the chosen parts. The keys that zoom or move through the play do nothing there.
- A new gap or a reload keeps the highlight on the actor of that name, or else moves it to the nearest row.

### The sheet
- `--sheet` uses the gap from `--gap`, or else 150. It needs no terminal, and makes no folder. If the script can't be opened, it says why and ends with status 1.
- The sheet is UTF-8. It has the title, or "Untitled" if that's missing or empty, then the company's sentence with the screen's warnings, and then each actor's lines, with none wrapped or cut off.
- A control character in a title or a name is a `?` or a space on the sheet, so it can't color or split a line.
- An earlier sheet is a file whose second line is a company's sentence, just as the program writes it, though it may end in CR LF. Its other lines may hold anything, even if that isn't UTF-8. A file that can't be read is refused.
- The sheet may also go to a new or empty file, a pipe or a device. `/dev/stdout` and `/dev/stderr` are added to, even if they lead to a file with other text in it.
