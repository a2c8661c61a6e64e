# Notes

## Open questions
- **Should an interval count toward a costume change?** The spec measures the play in spoken words, so the gap is in words too. An interval, a heading or a dumb show adds nothing to it.
- **Can an actor call from offstage as one part while on stage as the other?** The spec only names two conditions that doubling needs. It's refused here, with its own reason, so that a director who would record the line can see that.
- **Does a new scene clear the stage?** Here it doesn't. Only an exit takes someone off.
- **What is an overheard name?** Here it's a name that's spoken while its owner is neither on stage nor speaking.

## Rules that must always hold
1. The margin lists exactly the people who have entered and not yet left.
2. A line from someone who isn't on stage is flagged, unless it's marked offstage.
3. Word totals are the same at every zoom. No word is lost or counted twice.
4. I'm never told that one actor can play two parts that share the stage.
5. I'm never told that one actor can play two parts if any change is shorter than the gap I chose, and the change that I'm shown is the tightest.
6. Nobody is shown as talked about while they're on stage.
7. My script is never changed.
