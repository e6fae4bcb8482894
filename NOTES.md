# Notes

## Rules that always hold
Who may do what:
- A visitor sees nothing but the sign-in form. People get in by invitation, since nobody could take back a stranger's rating.
- A machinist sees every grid, machine and rating, rates squares, and withdraws their own ratings.
- A foreman also sets up, changes and retires grids and machines, and invites and disables machinists. Only foremen and admins see email addresses.
- An admin is a foreman who also gives out roles.
- A new ADMIN_EMAIL adds an admin, whatever names people have, and changes no other account. Their name is the first of “Admin”, “Admin 2”, “Admin 3” and so on that nobody has.

Ratings:
- Nobody rates from someone else's account, changes their own name to someone else's, or backdates a rating.
- Only the person who gave a rating can withdraw it. A foreman or an admin can't, even once that person has left.
- A rating is never edited or erased. A withdrawn one stays on record, and no longer counts.
- A new rating is for a square of a grid that's in use. If it names a machine, then when it arrives that machine is in use, and the setting is within its reach.
- A reload or Back never changes what a half-filled rating is saved for: its square, its machine, or its grid's tool and metal.
- A rating counts for every machine, whichever it names.
- A standing rough or damaging rating counts on every grid for its tool and metal that has its exact speed and feed, whether that grid is older or newer, retired or in use. A clean rating counts only on the grid where it was given.
- A grid that has been rated is never deleted or given another tool or metal. Each of its speeds and feeds stays for as long as a standing rating counts on one of its squares, wherever that rating was given.
- A grid that has never been rated itself can be changed in any way, or deleted.

Grids:
- Only a foreman sets up or changes a grid.
- A tool and a metal have only one grid in use.
- The notes of a grid with a standing clean rating change only after the foreman has been asked, and has agreed. Declining saves nothing, and keeps what was typed.
- Each square shows the worst standing rating that counts there, however many better ones it has. With none, it's untried.
- No grid recommends a setting, or asks anyone to try it, while a rough or damaging rating of it stands on any grid for that tool and metal.
- A recommended square and its four neighbors each ran clean on that very grid, and none has such a rating against it. So it's never on an edge, or beside an untried square.
- No square with that much room has a faster feed than the recommended one. If any square has that room, one is recommended. With a machine picked, this is about the squares within its reach.
- On a grid's screen, every square is in line with its own speed and feed, whatever scrolls the squares or the labels.
- A square that's pointed out is untried. If it and the rest of its lead ran clean, a faster feed would be recommended, or a first one.

Machines:
- Only a foreman or an admin adds, changes, retires, puts back or deletes a machine.
- No two machines share a name, even if one is retired. A machine's lowest speed is never above its top speed.
- A machine that any rating names, standing or withdrawn, is never deleted.
- A setting is within a machine's reach if its speed and its feed are within the machine's limits, ends included.
- With a machine picked, nothing beyond its reach is recommended or pointed out, whether as a lead's target or as one of its tries. A lead has to beat that machine's recommendation.
- A machine's recommendation is marked “Not yet run on this machine” unless that square has a standing clean rating, on that grid, that names the machine.
- Picking, changing, retiring or deleting a machine never changes a rating, or excuses a recommended square from having four clean neighbors. Those neighbors may be out of reach.
- Nor does it hide a rough or damaging rating. A trimmed grid may put such a square out of sight, so long as its screen counts and lists those squares.
- While the picked machine is retired or deleted, the screens say so and give no advice.
- A grid's screen draws every square within the picked machine's reach, under its own speed and feed.
- The recommendation and the leads are the same, whether the grid is trimmed or whole.

The wall chart:
- It never gives a time at which its advice had already changed. If the page knows of no time at which the advice was current, it gives none.
- While it can't be brought up to date, it says that it may be out of date, on the screen and in print.

## Other rules that you'd notice
- Speeds are in RPM, and feeds in inches per minute.
- A grid has 3 to 15 speeds and 3 to 15 feeds. A speed is a whole number up to 200,000, and a feed has up to three decimals and goes up to 10,000.
- Tools and metals are the same if they differ only in capitals, in the number or kind of spaces between their words, in the style of a quote, an inch mark or a dash, or in characters that can't be seen. “End mill” and “Endmill” are two tools, and so are ½ and 1/2.
- Neighbors are the next speeds and feeds on the grid, however far apart those are. So adding or removing one can move the recommendation, and removing an untried one can create it.
- If several squares with room share the fastest feed, the lowest spindle speed is recommended.
- Rough and damaging ratings that a grid has no square for are listed on its screen, from the worst and then the newest. One that was given on another grid links to it, and leaves this grid's lists once it's withdrawn.
- A machinist may rate a square again after each run. Their earlier ratings stand until they withdraw them.
- A retired grid keeps its colors, but recommends nothing, since nobody could report new damage on it. Its ratings can still be withdrawn.
- In typed speeds and feeds, a word's only comma marks thousands if it has one to three digits before it, not starting with 0, and exactly three after. So “2,500” and “1,250.5” are each one number, and so is the start of “100,150, 200”. Any other comma separates numbers, as in “100,200,300”.
- A word with several commas is refused as unclear if one could mark thousands, and its parts either leap two digits, as in “1,500,2000”, or dip out of the hundreds and back, as in “800,12,500”.
- Leads start from a clean square. A faster square is one if it and its four neighbors include a clean square and nothing worse, and the untried ones among those five are pointed out.
- Leads are listed by the fewest tries, then the fastest feed, then the lowest spindle speed. The first one's squares are marked “Try first”.
- An untried square beside a damaging one can still be pointed out, with a warning.
- People can change their own name, and their earlier ratings then show the new one. Names are compared as tools are, and someone who has left keeps theirs. A foreman can still invite two people under one name.
- Machines' names are compared as tools are, and have up to 80 characters. A longer one that's already saved stays until the machine is renamed, and its limits can still be changed. Machines are listed by name. Each of a machine's limits is one number, typed and limited like a grid's.
- The picked machine is in the address, and belongs to one browser tab. Back and Forward keep the latest choice. An address that's opened without one is for the whole shop.
- The picker, and the rating form's machine, show only while there's a machine to offer or the picked one is gone. In a shop with no machines, only foremen have the link to Machines, so that they can add the first.
- With a machine picked, a grid's screen opens trimmed, even for a retired grid: it leaves out each speed and feed beyond the machine's limits, and a line says how many. If that leaves no square, the screen says so. The arrow keys stop at the last square that's drawn.
- “Show whole grid” lasts until “Trim to this machine”, another choice of machine, a reload or leaving the screen. It outlasts a change to the limits or to the grid. If nothing is out of reach, there's no line and no button.
- The whole grid is also shown while the selected square is out of reach, and “Trim to this machine” then closes that square. Closing it, or selecting one within reach, trims the grid again unless “Show whole grid” was pressed.
- The rough and damaging squares that trimming leaves out are listed on the grid's screen, from the worst, then the slowest feed and the lowest speed. Each opens its square.
- A square that's out of reach keeps its “Room for error” mark, which is one of the shop's colors. While the picked machine is retired or deleted, no square has that mark.
- A machine's limits are given as why there's no recommendation if a square out of reach has room for error, or if only edge squares are within reach, or none.
- They're given as why there's no lead if they rule out a lead or a faster square with room, or every faster square off the edge. Adding faster feeds is only suggested for a machine that can feed faster than the grid's top row.
- If the machine in a rating form is retired or deleted, the form keeps it, even through a reload or Back, and the rating is refused until the machinist names another or none.
- A rating form's machine follows the picker on its own screen, until the machinist chooses one. Once the rating is begun, a pick on another screen doesn't change it.
- If a grid's tool or metal changes under a rating form, the next press saves nothing and names the new ones, even after a reload or Back. The machinist may then press again.
- A half-filled rating stays on the device for its author, even through a sign-out, and is back with a notice when they next open its square. It goes when it's saved or discarded, when they close the square or select another, or after six months unopened. If its square is removed or its grid retired, it's shown to read.
- A grid that's too wide for the screen opens scrolled across to the square that its link names, or else to the recommendation, the first lead or a rated square. It scrolls again when another machine is picked, the picked one is changed, or the grid is trimmed or shown whole, but not when a rating arrives. It can't be scrolled across until the page's script has loaded.
- The wall chart's time is by the server's clock. It's when the chart was opened, last changed or caught up after an outage. A sheet that's printed before the server has given that time has the warning instead.
- Each line of a grid's notes starts a new line, on its screen and on the wall chart.
