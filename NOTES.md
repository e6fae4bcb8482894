# Notes
*Trouble* is a standing rough or damaging rating. A machine is *picked*, and a square is *selected*.

## Rules that always hold
People:
- A visitor sees nothing but the sign-in form. People get in only by invitation, since nobody could take back a stranger's rating.
- A machinist sees every grid, machine and rating, and rates squares.
- Only a foreman sets up, changes, retires, puts back or deletes a grid or a machine, invites and disables machinists, or sees email addresses. An admin is a foreman who also gives out roles.
- A new ADMIN_EMAIL adds an admin, whatever names people have, and changes no other account.
- Nobody rates from someone else's account, changes their own name to someone else's, or backdates a rating.

Ratings:
- A rating is never edited or erased, whatever happens to its grid or its machine. Only the person who gave it can withdraw it, even once they've left. It then stays on record, and no longer counts.
- A new rating is for a square of a grid that's in use. If it names a machine, then when it arrives that machine is in use, and the setting is within its reach.
- Trouble counts on every grid for its tool and metal that has its exact speed and feed, whether that grid is older or newer, retired or in use. A clean rating counts only on the grid where it was given. Both count for every machine.
- A reload or Back never changes what a half-filled rating is saved for: its square, its machine, or its grid's tool and metal. If that machine has been retired or deleted, the rating is refused until the machinist names another or none. If the tool or the metal has changed, the next press saves nothing and names the new ones, and they may then press again.

Grids:
- A tool and a metal have only one grid in use.
- A grid can be changed in any way, or deleted, until it has been rated itself. After that it's never deleted or given another tool or metal, and it keeps each square that a standing rating counts on, wherever that rating was given.
- The notes of a grid with a standing clean rating change only after the foreman has been asked, and has agreed. Declining saves nothing, and keeps what was typed.
- Each square shows the worst standing rating that counts there, or is untried if there's none.
- A grid's screen draws every square within reach, in line with its own speed and feed, whatever scrolls the squares or the labels. It counts and lists any squares with trouble that trimming leaves out.

Machines:
- No two machines share a name, even if one is retired. One that any rating names, standing or withdrawn, is never deleted.
- A machine's lowest speed is never above its top speed. A setting is within its reach if the speed and the feed are within its limits, ends included.

Advice:
- No grid recommends a setting, or asks anyone to try it, while there's trouble at that setting on any grid for that tool and metal.
- A recommended square and its four neighbors each ran clean on that very grid, and none has trouble. So it's never on an edge, or beside an untried square. Its neighbors may be out of reach.
- On a grid in use, if any square within reach has that much room, one is recommended, and none of them has a faster feed.
- A square that's pointed out is untried. If it and the rest of its lead ran clean, a faster feed would be recommended, or a first one.
- With a machine picked, the recommendation, each lead and its tries are all within its reach, and are the same whether the grid is trimmed or whole. While that machine is retired or deleted, the screens say so and give no advice.
- A machine's recommendation is marked “Not yet run on this machine” unless that square has a standing clean rating, on that grid, that names the machine.
- The wall chart never gives a time at which its advice had already changed. If the page knows of no time at which the advice was current, it gives none. While it can't be brought up to date, it warns that it may be out of date, on the screen and in print.

## Other rules that you'd notice
Names and numbers:
- Two names of tools, metals, machines or people are the same if they differ only in capitals, in the number or kind of spaces between their words, in the style of a quote, an inch mark or a dash, or in characters that can't be seen, apart from the blanks that README.md names. So ½ and 1/2 differ.
- People can change their own name, and their earlier ratings then show the new one. Someone who has left keeps theirs.
- A machine's name has up to 80 characters. A longer one that's already saved stays, even if its limits change, until it's renamed. Machines are listed by name.
- A grid has 3 to 15 speeds and 3 to 15 feeds. A speed is a whole number up to 200,000, and a feed has up to three decimals and goes up to 10,000. Each of a machine's limits is one such number, typed in the same way.
- In typed speeds and feeds, a word's only comma marks thousands if it has one to three digits before it, not starting with 0, and exactly three after. So “2,500” and “1,250.5” are each one number, and so is the start of “100,150, 200”. Any other comma separates numbers, as in “100,200,300”.
- A word with several commas is refused as unclear if one could mark thousands, and its parts either leap two digits, as in “1,500,2000”, or dip out of the hundreds and back, as in “800,12,500”.

Rating:
- A machinist may rate a square again after each run, and each rating stands until they withdraw it.
- A half-filled rating stays on the device for its author, even through a sign-out, and is back with a notice when they next open its square. It goes when it's saved or discarded, when they close the square or select another, or after six months unopened. If its square is removed or its grid retired, it's shown to read.
- A rating form's machine follows the picker on its own screen, until the machinist chooses one. Once the rating is begun, a pick on another screen doesn't change it.
- A retired grid keeps its colors, and its ratings can still be withdrawn.

Picking a machine:
- The picked machine is in the address, and belongs to one browser tab. Back and Forward keep the latest choice. An address that's opened without one is for the whole shop.
- The picker, and the rating form's machine, show only while there's a machine to offer or the picked one is gone. In a shop with no machines, only foremen have the link to Machines, so that they can add the first.
- With a machine picked, a grid's screen opens trimmed, even for a retired grid, and a line says how many speeds and feeds are left out. If that leaves no square, the screen says so. If nothing is out of reach, there's no line and no button. The arrow keys stop at the last square that's drawn.
- “Show whole grid” lasts until “Trim to this machine”, another choice of machine, a reload or leaving the screen. It outlasts a change to the limits or to the grid.
- The whole grid is also shown while the selected square is out of reach, and “Trim to this machine” then closes that square. Closing it, or selecting one within reach, trims the grid again unless “Show whole grid” was pressed.
- A machine's limits are given as why there's no recommendation if a square out of reach has room for error, or if only edge squares are within reach, or none. They're given as why there's no lead if they rule out a lead or a faster square with room, or every faster square off the edge. Adding faster feeds is only suggested for a machine that can feed faster than the grid's top row.

The screens:
- The first lead's tries are marked “Try first”. An untried square beside a damaging one can still be pointed out, and the screen says to take care.
- Trouble that a grid has no square for is listed from the worst and then the newest. A rating that was given on another grid links to it, and leaves this grid's lists once it's withdrawn.
- The squares with trouble that trimming leaves out are listed from the worst, then the slowest feed and the lowest speed. Each opens its square.
- A grid that's too wide for the screen opens scrolled across to the square that its link names, or else to the recommendation, the first lead or a rated square. It scrolls again when another machine is picked, the picked one is changed, or the grid is trimmed or shown whole, but not when a rating arrives. It can't be scrolled across until the page's script has loaded.
- The wall chart's time is by the server's clock. It's when the chart was opened, last changed or caught up after an outage. A sheet that's printed before the server has given that time has the warning instead.
- Each line of a grid's notes starts a new line, on its screen and on the wall chart.
