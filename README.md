# The Forgiving Cutting Speed

A machine shop's record of which cutting settings work. A foreman sets up a grid of spindle speeds and feed rates for each tool and metal, and machinists rate the settings that they try as clean, rough or damaging. The app colors the grid, recommends the fastest feed whose square and four neighbors are all clean, and points out the untried squares that could justify going faster. There's also a logbook of every rating, and a wall chart of recommendations to print. The chart says when its advice was known to be current, and warns if it can't be brought up to date.

A foreman also lists the shop's machines, each with its spindle speeds and its top feed. Anyone can pick one on the list of grids, a grid's screen or the wall chart, and is then only advised within its reach. A grid's screen is then trimmed to the part that the machine can run, and lists any rough or damaging squares that this leaves out. “Show whole grid” brings the rest back. A rating may name the machine that it ran on.

A standing rough or damaging rating counts on every grid for its tool and metal, whether older or newer, retired or in use. A clean rating counts only on the grid where it was given. NOTES.md has the rest of the rules.

The app has three limits that a shop should know:
- **A clean run on a rigid machine also counts for a light one.** A rating counts for every machine, whichever it names, and the app knows only a machine's speeds and feed. So it marks a recommendation “Not yet run on this machine” until that square has a standing clean rating that names the machine.
- **A bad rating only colors its exact speed and feed.** If a grid lacks either, the app doesn't guess which squares the rating bears on. So a grid with feeds of 10, 15 and 30 can recommend 15 although 20 has done damage. The grid's screen lists such ratings, but its card and the wall chart don't.
- **It can't tell a corrected typo from a new setup.** Before it saves any change to the notes of a grid with a standing clean rating, it asks the foreman. If they agree, the old ratings still count, and the recommendation stands beside the new notes. For a different setup, retire the grid and start a fresh one.

## Starting it

    ADMIN_EMAIL=you@example.com ADMIN_PASSWORD=a-long-password stet run --watch

Open http://127.0.0.1:8081 and sign in with those. Create a grid, and invite people under People. `stet run` prints each invitation instead of mailing it. It needs Node 22.15 or later.

The server also starts with no settings, but people get in only by invitation, so nobody can sign in until there's an admin. An admin is a foreman who also gives out roles, and can demote or disable any other admin.

    stet test --scripts   # runs the tests, some of which need Chromium or Python
    stet prove            # proves the claims
    stet accept           # records the saved types, after they change

## What's proved
The proofs are about what the app works out and saves. What the page draws, and what its forms send, is only tested.

A rating *stands* until it's withdrawn. A square is *within reach* if the picked machine can run its speed and feed, and for the whole shop every square is. A *lead* is a square that could become the recommendation, and its *tries* are the untried squares that would have to run clean first.

For any grid, ratings and picked machine (src/board.stet):
- Every square of the grid is there, once and in its place, under that grid's tool and metal.
- Each square has its worst standing rating and a count of its standing ratings, or is untried if it has none, whatever is picked.
- A retired grid recommends nothing, marks no room and has no leads. The same goes for any grid while the picked machine is retired or deleted. The rest of this list is about the other cases.
- A square is marked “Room for error” just if it isn't on an edge, and it and its four neighbors are clean, whether or not they're within reach.
- A recommended square has that room, and is within reach. If any square is both, one is recommended, and no other such square has a faster feed, or the same feed at a lower spindle speed.
- A square is a lead just if it's off the edge, its feed beats any recommended one, it and its four neighbors include a clean square and nothing worse, and it and its tries are within reach.
- A lead's tries are just the untried ones of those five squares, and there's always at least one. Leads are in order of fewest tries, fastest feed and lowest spindle speed.
- If a lead's tries all run clean, the grid then recommends at least that lead's feed, which is a faster recommendation or a first one. That supposes that meanwhile nobody changes the grid or the machine, withdraws a rating or reports anything worse than clean.
- A machine's recommendation is marked as not yet run just if that square has no standing clean rating, on that grid, that names the machine.

For any saved data, in the queries behind a grid's screen, the cards and the wall chart (src/grids.stet, src/warnings.stet, src/summary.stet):
- They work from all of that grid's saved ratings, the standing rough and damaging ones of every other grid for its tool and metal, and no others.
- No grid recommends a setting, or asks anyone to try it, while a rough or damaging rating of that exact speed and feed stands on any grid for that tool and metal.
- A recommended square and its four neighbors each ran clean on that very grid, and none has such a rating against it.
- They use the picked machine's saved name and limits, and never recommend or point out a setting beyond those.
- Every saved grid can be fetched, and is listed once, with the same colors, recommendation, mark and first lead.

For a grid that's trimmed to any machine, before it's drawn (site/src/trimming.stet):
- It has just the speeds and the feeds within the machine's limits, in their usual order. For the whole shop, or a retired or deleted machine, it's the whole grid.
- It has just the squares within reach, unchanged, each in its own speed's column and its own feed's row. That the labels on the screen stay in line with those columns is only tested.
- Trimming doesn't change the machine's recommendation or its leads.
- Each rough or damaging square is either in it, or in the list of those left out.

For rating and withdrawing (src/ratings.stet):
- A rating is accepted just if it's for a square of a grid in use, names that grid's tool and metal, and names either no machine or one in use that can reach the square. It's saved as it was sent.
- A withdrawal is accepted just if it comes from the rating's author, and the rating then no longer stands.
- Neither touches any other rating.

For editing a grid (src/setup.stet):
- The notes of a grid with a standing clean rating change only if the request says that the foreman has agreed. That the page asks them first is only tested. A clean rating that arrives after the change counts under the new notes, whichever ones its author saw.

For adding, changing, retiring and deleting a machine (src/machine_setup.stet):
- None of them changes a rating or a grid.

For every request that changes the data, including any that's added later (src/state.stet). These are also checked at each change:
- Only the person who gave a rating can withdraw it, and a rating is never otherwise edited or erased.
- Nobody rates from someone else's account or backdates a rating, and a new rating is for a square of a grid in use.
- Only a foreman or an admin sets up or changes a grid.
- A rated grid isn't deleted or given another tool or metal, and it keeps each square that a standing rating counts on, wherever that rating was given.
- No change gives a tool and a metal a second grid in use.
- Only a foreman or an admin adds, changes or deletes a machine.
- No change gives two machines the same name, even if one is retired.
- A new rating only names a machine that's in use and can reach its setting. A machine that any rating names isn't deleted.

Where the proofs stop:
- They cover calls that return, and don't rule out a panic.
- They rely on Stet's store and its indexes working as they say, and on sign-in naming the right person.
- Which spellings count as the same tool, metal or machine is only tested. Damage doesn't carry over from “End mill” to “Endmill”.
- The rules in the last list are about changes, and not about data that another version saved.

## What's checked as it runs, and not proved
- Only a foreman or an admin sets someone else's name.
- Nobody changes their own name to one that someone else has. A look-alike from another alphabet isn't caught, and nor is an added Braille blank (REVIEWS.md).
- The limits on a grid's size, its speeds and feeds, and the length of names and notes.
- That a machine's new name has at most 80 characters. A longer one from an earlier version stays until it's changed.
- That a machine's limits are in those ranges, and its lowest speed isn't above its top speed.
- At a start, that the saved data has no two grids in use for one tool and metal, and no two machines with one name.

## What's only tested
- That a foreman's valid change to a grid or a machine is accepted, including putting one back in use, and is saved as it was sent. src/model.tests compares the server with two plain lists.
- That the choice of machine lasts and goes with a link, which squares are drawn as out of reach, and when the screen gives a machine's limits as the reason for no recommendation or no lead.
- When a grid's screen is trimmed or whole, that it draws the trimmed part and the list of what's left out, its counts, and the arrow keys.
- How a wide grid opens and scrolls, that its squares stay in line with their labels, that the wall chart's feed and speed are level, and that notes keep their lines. These are tested in Chromium alone.
- That the wall chart's time is one at which its advice was current, and that it warns when it's cut off. src/wall_chart.tests draws runs of ratings, outages and moves between screens.
- That a reload or Back keeps a half-filled rating's machine, tool and metal. src/half_filled.tests draws what can happen before it's saved.
- That a new ADMIN_EMAIL adds an admin under the first free name, and changes nobody else.
- That no lead or try is listed twice, and the order of the cards.
- Reading typed speeds and feeds, a square's list of ratings, the list of those that have no square, the logbook, and everything that the page draws.
- That every query and mutation refuses a visitor, apart from those for joining, signing in and choosing a password.
- That only foremen and admins see email addresses. No table is private, since the whole shop shares the grids, the machines and the ratings.
- Who may invite and disable people, and give out roles.
- Calls that cross, lost replies, screens that are out of date, and a power cut.

The list of grids and the logbook read every rating each time. With 200 grids and 50,000 ratings, each took 40 ms or less when measured by hand, with or without a machine picked. The list also reads a bad rating again for each other grid of its tool and metal. With two ratings in five bad, it took 45 ms with four grids to each tool and metal, and 2 s with all 200 for the same one. The wall chart reads the list a second time to date it, when it opens or changes.

## Reading the code
- src/state.stet has the saved data and names its rules, which are spelled out in src/conditions.stet. src/warnings.stet finds the rough and damaging ratings that count on a grid from others.
- src/chart.stet, src/room.stet and src/leads.stet turn ratings into colors, a recommendation and squares to try. src/promises.stet words the brief's rules for the proofs, and src/proofs/ has their lemmas.
- src/grids.stet, src/ratings.stet, src/setup.stet, src/machines.stet, src/machine_setup.stet and src/logbook.stet are what the page calls.
- site/ is the page, which starts in site/src/app.stet, and share/ is used by both sides. share/reach.stet says what a machine can run, site/src/picking.stet keeps the picked one in the address, and site/src/trimming.stet trims a grid to it. site/src/chart_time.stet dates the wall chart, and site/src/rating_form.stet keeps a half-filled rating.

The logbook, the wall chart and the list of machines use Stet's data table. The colored grid and its preview don't, since that part and its `grid` are for records with fixed columns, and these are plots with two axes. Speeds and feeds are typed as text and not in a MultiSelect, so that “10 to 40 by 5” works. Tools and metals use the browser's own suggestions and not a combobox, since any name is allowed. A machine is picked in a plain select, and not a combobox or a menu, since a shop has few and their names need no markup. People is the starter's list, and the squares that trimming leaves out are a plain list of buttons too.

## Putting it online
Stet's pages are experimental, and `stet doc KNOWN.pages` lists their known bugs.

For a hosting service, run `stet release --verify --target x86_64-linux-gnu` and then `stet deploy docker`, which adds a Dockerfile and out/backup. Ship everything in out/, and give it these settings. `stet doc DEPLOY BACKUPS` has the rest.
- HOST=0.0.0.0 serves other machines, and PORT is 8080 by default. HOSTS lists the names that people call it by, separated by commas, such as notes.example.com or a router's nas.lan or nas.fritz.box. The server refuses any other, apart from an address or a local name such as localhost.
- STET_BEHIND_PROXY=https says that a proxy in front of it handles TLS. With no proxy, as on a local network, set it to `none`. Passwords and cookies then travel unencrypted.
- DATA is the folder that it saves in, which has to be on a disk that lasts. After the first start, set DATA_THERE=1, so that it won't start empty if that disk is missing. Back it up with `out/backup --from FOLDER --to NEW_FOLDER`, and never with cp.
- ADMIN_EMAIL and ADMIN_PASSWORD add an admin. Use an address that's yours, since its mail can reset the password. If no admin can sign in, a new address adds another. They're named “Admin”, or if that's taken “Admin 2”, and so on.
- SMTP is the mail relay's HOST:PORT, and SMTP_LOGIN is user:password@HOST if it needs a login. MAIL_FROM is the sender's address, and SITE_URL is where a mail's links lead.

Upgrading from a version without machines changes no saved data, and the ratings so far name no machine. Once a machine has been added, that version refuses to start on the data, so take a backup first if you may go back.

Earlier versions counted a rating only on its own grid. Upgrading from one changes no saved data, but a grid may lose its recommendation to an older grid's bad rating, so print the wall chart again.

The server won't start on data that has two grids in use for one tool and metal. Earlier versions allowed that if the names differed in a space, a quote, a dash or an invisible character, so retire one of any such pair before you upgrade. If you miss one, the new version names the grids' ids and changes nothing, and the old one still starts.
