# Notes

## Open questions
Please answer the first two before the shop relies on the app.
- **Should damage on a retired grid count against its replacement?** It doesn't today. If a foreman retires a grid and starts another for the same tool and metal, a setting with a standing damaging rating shows as untried. It can be pointed out to try, and then recommended, with no warning. So a foreman can in effect set aside ratings that only their authors may withdraw. The alternatives are to warn on that square, or to carry rough and damaging ratings over, which would close the only way out in the third question.
- **May an edit keep or create a recommendation that nobody has run?** It may today. Removing an untried speed or feed makes its two sides neighbors, so a square that was beside an untried one can be recommended with no new rating. And after the setup notes go from “Flood coolant” to “Dry”, the wall chart prints the old recommendation beside the new notes. The alternatives are to refuse such edits on a rated grid, or to ask first.
- **Who withdraws a wrong rating once its machinist has left?** Nobody, since the brief lets people withdraw only their own. A foreman can retire the grid and start a fresh one, which leaves the old ratings on record.
- **Which square wins when several share the fastest feed?** The one with the lowest spindle speed, which runs coolest.
- **How far out should the app send someone to try a square?** Only next to what's known. A faster square counts as a lead when it and its four neighbors include a clean square and nothing worse than clean. The untried ones among those five are pointed out.
- **Are “End mill” and “Endmill” one tool?** Not today, so each can have a grid in use. Nor are ½ and 1/2. Ignoring every space would also make a 1 1/16 drill the same as an 11/16.
- **Which units?** RPM and inches per minute. There's no feed per revolution, where the highest number needn't be the fastest cut.

## Rules that always hold
Who may do what:
- A visitor sees nothing but the sign-in form. People get in by invitation, since nobody could take back a stranger's rating.
- A machinist sees every grid and every rating, rates squares, and withdraws their own ratings.
- A foreman also sets up, changes and retires grids, and invites and disables machinists. Only foremen and admins see email addresses.
- An admin is a foreman who also gives out roles.

Ratings:
- Nobody rates from someone else's account, changes their own name to someone else's, or backdates a rating.
- Only the person who gave a rating can withdraw it. A foreman or an admin can't.
- A rating is never edited or erased. A withdrawn one stays on record, and no longer counts.
- A new rating is for a square of a grid that's in use.
- No change to a grid takes a rating off that grid. A speed or a feed with a standing rating stays on the grid, and a grid that has been rated is never deleted or given another tool or metal.

Grids:
- Only a foreman sets up or changes a grid.
- A tool and a metal have only one grid in use.
- A retired grid isn't put back in use while a setting that ran clean on it has a newer rough or damaging rating that stands, on another grid for that tool and metal.
- Each square shows its worst standing rating, however many better ones it has. With none, it's untried.
- A recommended square is clean, and so are all four of its neighbors. So it's never on an edge, or beside an untried square.
- No square with that much room has a faster feed than the recommended one. If any square has that room, one is recommended.
- A square that's pointed out is untried. If it and the rest of its lead ran clean, a faster feed would be recommended, or a first one.

## Other rules that you'd notice
- A grid has 3 to 15 speeds and 3 to 15 feeds. A speed is a whole number up to 200,000, and a feed has up to three decimals and goes up to 10,000.
- Tools and metals are the same if they differ only in capitals, in the number or kind of spaces between their words, in the style of a quote, an inch mark or a dash, or in characters that can't be seen.
- Neighbors are the next speeds and feeds on the grid, however far apart those are. So adding or removing one can move the recommendation.
- A machinist may rate a square again after each run. Their earlier ratings stand until they withdraw them.
- A retired grid keeps its colors, but recommends nothing, since nobody could report new damage on it. Its ratings can still be withdrawn.
- In typed speeds and feeds, a word's only comma marks thousands if it has one to three digits before it, not starting with 0, and exactly three after. So “2,500” and “1,250.5” are each one number, and so is the start of “100,150, 200”. Any other comma separates numbers, as in “100,200,300”.
- A word with several commas is refused as unclear if one could mark thousands, and its parts either leap two digits, as in “1,500,2000”, or dip out of the hundreds and back, as in “800,12,500”.
- Leads are listed by the fewest tries, then the fastest feed, then the lowest spindle speed. The first one's squares are marked “Try first”.
- An untried square beside a damaging one can still be pointed out, with a warning.
- People can change their own name, and their earlier ratings then show the new one. Names are compared as tools are, and someone who has left keeps theirs. A foreman can still invite two people under one name.
