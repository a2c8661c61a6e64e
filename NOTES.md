# Notes

## Rules that must always hold
1. The margin lists exactly the people who have entered and not yet left.
2. A line from someone who isn't on stage is flagged, unless it's marked offstage for that speaker, however its label is laid out. A wrapped label that's indented past the label above continues that speech, so it isn't a line of its own.
3. Word totals are the same at every zoom. No word is lost or counted twice.
4. I'm never told that one actor can play two parts that share the stage.
5. I'm never told that one actor can play two parts if any change is shorter than the gap I chose, and the change that I'm shown is the tightest.
6. Nobody is shown as talked about while they're on stage.
7. My script is never changed, even if I name it as the sheet.
8. In a sentence such as "ANN exits, BOB stays", nobody is moved just for being named.
9. Someone who speaks is the same character in a direction as in their speeches, whatever full stops their name has.
10. I'm never told that parts can double without a warning, while the script has a flag.
11. However crowded the stage is, I can see everyone who is on it.
12. Every part that's seen or heard has exactly one actor, and the program never gives an actor a part that can't double with another of theirs.
13. No smaller company keeps my choices, unless I'm told that one may.
14. The sheet has every actor, part and change that the company's screen has for the same script and gap.
15. If the sheet can't be written, I'm told, and an earlier sheet is left whole.
16. Saving a sheet never destroys any other kind of file, and always recognizes an earlier sheet.
17. Casting 30 parts or fewer never keeps me waiting.

## Other rules
- The gap is in spoken words alone. An interval, a heading or a dumb show adds nothing to it.
- A voice from offstage needs its actor. Two parts can't be doubled if one calls from offstage while the other is seen or heard, and that's given as the reason.
- A new scene doesn't clear the stage. Only an exit takes someone off.
- An overheard name is one that's spoken while its owner is absent: neither on stage nor speaking.
- In a direction with no capitals, "Ann exits, Bob stays" is read and flagged as it would be with them.
- "FOLLOWED BY" and "PURSUED BY" move the same people as they do in small letters.
- "ANN exits quickly with BOB" moves only ANN, and "BOB stands and ANN exits" moves nobody. Both are flagged as unclear. A comma before "with" or "and" makes the list count.
- A sentence that begins with its verb moves everyone whom it lists, and is flagged as unclear where its own words show that this is wrong, as in `[Exeunt, except the maid]`. The one exception is a first name that follows "but" or "except", as in `[Exeunt omnes but ANN]` and `[Enter all but ANN]`, where nobody moves.
- A list that's led by "with" ends before a name whose next word looks like a verb: it ends in "s" (but not "as", "upstairs" and the like), or it's stay, remain, wait, stand or sit. So it does before a name between a comma and more words, as in "with BOB, CY watching". That person stays, and the sentence is flagged. In "ANN exits, with BOB watching", BOB leaves with no flag.
- "All" and "all but" clear the stage only at the start of a sentence about an exit. "BOB sits, all exit", "Slowly, all but BOB exit" and "All but BOB enter" move nobody, and are flagged as unclear.
- Where a full stop cuts a list short, the flag is on the sentence that moves people. Spaced dots count as one ending. A possessive names nobody, so `[Enter CY... with BOB'S hat]` isn't flagged.
- "Re-entering" and "reentering" are flagged as "entering" is. Like any flagged direction, one with such a word cuts its speech in two.
- A direction that has "manet" is flagged even if a character is called MANET, as in `[Enter MANET]`, though he comes on. So is a word such as "Exiting" in quotation marks.
- A name counts as directly after "and", "with", "by" or "leaving" even with an article before it, as in "followed by the Doctor". It isn't passed over if the same sentence moves its owner, or keeps them by "all but".
- In a direction, a slash lists names as a comma does. Inner brackets begin a description, so BOB stays where he is in `[Enter ANN (BOB follows)]` and `[A door slams (exit BOB)]`, and both are flagged.
- The warning about flags is on the row below its sentence. "Could double with nobody" and "can't double" have none, but if a ✓ is still showing while two chosen parts can't double, a row says that it may be wrong.
- An offstage mark lasts to the end of its speech, even past an entrance and an exit. `BOB: (Music from offstage) Help` has one, and so has `BOB (off, exiting):`, but a direction in which someone enters or exits is never one. On someone who is on stage, it isn't flagged as a forgotten exit.
- A label with no words is still a line, whether a direction is on its line or under it. The exception is a speaker whom that first direction moves or keeps, as in `BOB: [Exit]`. A speech that has words and opens with a direction under its label is flagged at its words.
- A flagged speaker counts as on stage for that one line, in the chart and for doubling. Speaking doesn't bring them on.
- Two people share the stage if both are on it at once, even if nothing is said. `[Exit A. Enter B]` isn't a meeting, and is a change of 0 words.
- A change of exactly the gap is enough. Of changes that tie, the first is shown.
- A line from offstage needs no costume, so it neither begins nor ends a change.
- For parts that meet, the tightest change is the tightest between their appearances apart. Leaving together, as in `[Exeunt]`, begins no change.
- Someone who is only talked about isn't offered as a partner for doubling.
- A word is a run of letters and digits. An apostrophe or a hyphen doesn't split it, and a dash does. Nor does a full stop, comma or colon with no space after it, as in 1,000. Text that has no spaces isn't split into words.
- A line that two people speak together counts for each of them, and once for the play. ALL and BOTH are names like any other, so list the speakers.
- Case, full stops and a leading "the" or "a" don't make a different character. A full stop separates words as a space does, and initials may be run together, so J. R. EWING, J.R.EWING and JR EWING are one.
- A full stop that could be inside a known name is, even if MARY and ANN speak as well as MARY ANN. A semicolon always ends a direction's sentence. In a speech, "Hello, Mary. Ann is here" names MARY ANN, whatever mark is between the words.
- A full stop at the end of a name, as in `[SAM JR. enters]`, doesn't end the sentence if the next word begins with a small letter, or is &, AND, WITH, ENTERS, RE-ENTERS, REENTERS or EXITS. That's for a name that ends in an initial, JR or SR, or that has that stop in a speech or an `Alias:` line.
- In a direction, a name that's partly in capitals, begins with a number or has WITH in it is read whole if its owner has a speech or an `Alias:` line. It counts as being in capitals if its last word is, so `Col. PICKERING` does and `J. Alfred` doesn't.
- A spoken name needs its capital, unless it's an alias that's written without one. So "will" doesn't name WILL, though "Will you?" does. A character called A or I is named only by an alias.
- Someone who is named while absent is shaded for that whole speech, or as far as a direction that interrupts it.
- A silence is a stretch on stage without saying a word. An exit ends it, and a new scene doesn't.
- A column that holds several things shows the first of speaking, calling from offstage, listening and being talked about. It's `▓` if the character speaks less than half of it.
- `[Exit]` by itself takes off all who spoke the last line. After a heading, a `Title:`, `Alias:` or `Actor:` line or text that nobody says, it moves nobody and is flagged as unclear. It's flagged too, though the speaker still leaves, if its direction has just brought on someone else or begun a sentence with their name, as in `[BOB picks up his hat. Exits.]`
- A wrapped label's later lines may be indented, have notes between them, or look like a label or a heading. Whatever follows its colon on that line has the number of its first line. One that can't be read is flagged as it would be on one line.
- Words in brackets aren't among the five that may come before the colon of a label that isn't read. A number has no capital, so `The guard 2: Hello` isn't flagged.
- Under a speech, an indented line that begins with `Title:` is spoken, as is an indented `Alias:` that has no name and `=`. A `#` line that's spoken is never a label, so `#1 FAN: Hello` is counted in the speech above.
- `#2` under a direction that has its line to itself, such as `[Exeunt]`, is a heading. So "#1 in town" under `[A pause]` needs an indent, or its words aren't counted.
- A crowded margin lists the speakers who aren't on stage, then those who are, then the rest of the stage in order of entrance, and then anyone who is talked about. Each page counts everyone who isn't on it. After the last page `p` goes back to the first, as any other key does. A page needs a screen of 5 rows.
- A reload goes to the start of the first speech or direction on or after the line where the cursor's began.
- If an edit makes the two chosen parts one character, a reload keeps one choice.
- A script with no speeches, directions or headings is refused, even if it has a flagged `Actor:` line.
- Only commas separate the parts on an `Actor:` line, and what someone is only called aloud doesn't name a part. A part that's listed twice on one line counts once.
- `only` may be in any case. It's not a mark where it begins a part's name, as in `Actor: Jo = ONLY CHILD`, unless it's in small letters and the rest is a part too.
- Two actors' names are the same if they differ only in case or spacing.
- If one of my own actors is called "New 1", the new actors skip that name, so that no two are called the same.
- An `Actor:` line is in the dialogue only while it's flagged, as a direction that moves nobody. Its flags count toward every warning, even in the chart.
- Actors who have no parts of their own are given parts before anyone is hired, in the script's order. One who is left without a part still counts in the company.
- The first pair that can't double is the one whose earlier part is first in the chart, and then its later part.
- An actor has "no change" if any two of their parts share the stage, even if the reason that's given is about another pair.
- "A smaller company may be possible." is said only if the search was cut short. That's after a fixed amount of work and not of time, so every machine gives the same plan. With 30 parts or fewer to place it's two or three seconds' worth, so that a cast that a second would settle is always settled.
- On the company's screen, `f` opens the dialogue at the next flag. The keys that zoom or move through the play do nothing there, and Esc keeps the chosen parts.
- A new gap or a reload keeps the highlight on the actor of that name, or else moves it to the nearest row.
- If the sheet is the script, by any name or link, it's refused as a sheet that can't be written.
- An earlier sheet's second line has to be just as the program writes it, with its commas and plurals, though it may end in CR LF. Its other lines may hold anything, even if that isn't UTF-8. A file that can't be read is refused.
- `--sheet /dev/stdout` and `/dev/stderr` add to what's there, even if that's a file with other text in it.
- The sheet begins with "Untitled" if the `Title:` line is empty, too.
- A control character in a title or a name is a `?` or a space on the sheet, so it can't color or split a line.
