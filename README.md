# The Forgiving Cutting Speed

This web app is a machine shop's record of which cutting settings work. A foreman sets up a grid of spindle speeds (RPM) and feed rates (in/min) for each tool and metal, and machinists rate the settings that they try as clean, rough or damaging. The app recommends the fastest feed whose square and four neighbors are all clean, and points out the untried squares that could justify going faster.

Anyone can pick one of the shop's machines, and is then advised only on what it can run. There's also a logbook of every rating, and a wall chart of recommendations to print. NOTES.md has the rules in detail.

## From nothing to a first recommendation
With Stet and Node 22.15 or later, run this in the project's folder. It starts the server on an empty, temporary folder of data.

    DATA=$(mktemp -d) ADMIN_EMAIL=you@example.com ADMIN_PASSWORD=a-long-password stet run

1. Open http://127.0.0.1:8080, and sign in with that address and password.
2. Press “New grid”. Enter `End mill` as the tool, `Brass` as the metal, `1000 to 5000 by 1000` as the speeds and `10 to 50 by 10` as the feeds. Press “Create grid”.
3. Select the square for 20 in/min at 2,000 RPM, choose “Clean”, and press “Save rating”.
4. Do the same for the squares to its left and right, and those above and below it.

The screen now recommends **20 in/min at 2,000 RPM**, and lists what to try for 30 in/min. Other people get in only if you invite them, under People. Run like this, the server prints each invitation instead of mailing it.

## What a shop should know
A rating *stands* until its author withdraws it, and a standing rough or damaging rating is called *trouble*.

The advice has limits:
- Trouble counts only at its exact speed and feed, so a grid can recommend a faster feed than one that did damage. If the grid lacks that square, its screen lists the rating, but its card and the wall chart don't.
- Neighbors are the next squares on the grid, however far apart their numbers are. So adding or removing a speed or a feed can move the recommendation, or create one, and nobody is asked.
- A clean run on a rigid machine also counts for a light one, which only gets the mark “Not yet run on this machine”.
- Clean ratings still count after a grid's setup notes change, as does one that arrives just afterward. For a different setup, retire the grid and start a fresh one.
- Trouble doesn't carry over to another spelling, such as from “End mill” to “Endmill”.

The accounts have these gaps:
- A Braille blank (U+2800) or a look-alike letter makes a name count as different. Someone can then seem to have another's name, or give a tool a second grid. A name of just the blank U+3164 is accepted too.
- A foreman can invite a second person under a machinist's name, and their ratings then look alike.
- Nobody can withdraw a disabled machinist's mistaken rating, unless that machinist is let back in.
- A disabled admin's invitations still work, even one to be an admin. Delete them under People.

The screens have these known faults:
- A stray or missing space changes typed numbers, so check the preview. “1 200” is read as 1 and 200, and “80,100, 120” starts with 80,100.
- “Put back in use” on a machine's form loses any edits that weren't saved.
- The logbook's search covers tools, metals, people, machines and notes, but not speeds, feeds or words such as “damaging”.
- A printed grid doesn't name the machine that its advice is for, though the wall chart does.
- On a printed wall chart, a long tool name squeezes the setup notes until their words may break.
- After you open a link for another machine, Back returns to the earlier one.
- In high contrast, the rating form doesn't show which rating is chosen.
- Five-digit speed labels run together in a window about 900 to 950 pixels wide.

## What's proved
The proofs cover what the app works out and saves, for any data. A square is *within reach* if the picked machine can run it, or if none is picked.

For a grid's screen, its card and the wall chart:
- Each grid is listed once. Each square is in its place, with its worst standing rating. That comes from the grid's own ratings and the trouble on every other grid for its tool and metal.
- A retired grid has no recommendation, no room for error and no leads. Nor does any grid while the picked machine is retired or deleted.
- Otherwise, a square has “Room for error” just if it and its four neighbors each ran clean on that very grid, and none has trouble. That doesn't depend on reach.
- If any square within reach has that room, the one with the fastest feed is recommended, and otherwise none is. A tie goes to the lowest spindle speed.
- A *lead* is a square off the edge whose feed beats any recommended one, and which with its neighbors includes a clean square and nothing worse. Its *tries* are the untried ones of those five. Just the leads that are within reach, tries included, are given, in order of fewest tries, fastest feed and lowest speed.
- If a lead's tries all run clean, and nothing else changes, at least its feed is then recommended.
- Nobody is sent to a setting that has trouble on any grid for that tool and metal, or that's beyond their machine's saved limits.
- “Not yet run on this machine” is set just if the recommended square has no standing clean rating, on that grid, that names the machine.
- Trimming a grid to a machine keeps just the squares within reach, and the same advice. Each square with trouble is kept, or is in the list of those left out.

For changes to the data:
- A rating is accepted just if it's for a square of a grid in use, names that grid's tool and metal, and names either no machine or one in use that can reach it. It's saved as it was sent.
- Nobody rates from someone else's account or backdates a rating. A withdrawal is accepted just if it comes from the author, and a rating is never otherwise edited or erased.
- Only a foreman or an admin changes a grid or a machine. Changing a machine changes no grid or rating.
- A rated grid isn't deleted or given another tool or metal, and keeps each square that a standing rating counts on. A machine that a rating names isn't deleted.
- The notes of a grid with a standing clean rating change only if the request says that the foreman has agreed.
- No change gives a tool and a metal a second grid in use, or two machines one name.

The proofs don't rule out a panic. They rely on Stet's store and sign-in, and the rules about changes say nothing of data that another version saved.

## What's only tested
- Everything that the page draws and sends is only tested. That includes asking before new notes, keeping a half-filled rating, the wall chart's time, and keeping squares in line with their labels. Layout is tested in Chromium alone.
- Tests check how typed numbers are read, which spellings are the same name, the logbook, the lists of ratings, the order of the cards, and that no lead or try is listed twice.
- Tests compare the server with a plain model, to see that a foreman's valid changes are accepted and saved.
- Tests check that visitors are refused, who sees email addresses, who may invite, disable and give roles, and adding an admin.
- Tests also cover calls that cross, lost replies, screens that are out of date, and a power cut.

The limits on sizes and numbers, and who may take or change a person's name, aren't proved, but are checked at each change.

With 200 grids and 50,000 ratings, the list of grids takes about 50 ms. It can take 2 s if all 200 are for one tool and metal, and many of the ratings are trouble.

## Working on the code

    stet test --scripts   # runs the tests, some of which need Chromium or Python
    stet prove            # proves the claims
    stet accept           # records the saved types, after they change

The server is in src/, the page is in site/, and both use share/. Start at src/state.stet for the saved data and its rules, src/board.stet for the advice, and site/src/grid_screen.stet for the main screen. src/promises.stet words the rules for the proofs, and src/proofs/ has their lemmas.

The page uses Stet's own parts, with a few exceptions. The colored grid and its preview are plots with two axes, so they aren't data tables. Speeds and feeds are text and not a MultiSelect, so that “10 to 40 by 5” works. There's no combobox or menu, since a tool or a metal can have any name, and a shop has few machines. People and the squares that trimming leaves out are short, plain lists.

## Putting it online
Stet's pages are experimental, and `stet doc KNOWN.pages` lists their known bugs.

For a hosting service, run `stet release --verify --target x86_64-linux-gnu` and then `stet deploy docker`, which adds a Dockerfile and out/backup. Ship everything in out/, and give it these settings. `stet doc DEPLOY BACKUPS` has the rest.
- HOST=0.0.0.0 serves other machines, and PORT is 8080 by default. HOSTS lists the names that people call it by, separated by commas. The server refuses any other, apart from an address or a local name such as localhost.
- STET_BEHIND_PROXY=https says that a proxy in front of it handles TLS. With no proxy, as on a local network, set it to `none`. Passwords and cookies then travel unencrypted.
- DATA is the folder that it saves in, which has to be on a disk that lasts. After the first start, set DATA_THERE=1, so that it won't start empty if that disk is missing. Back it up with `out/backup --from FOLDER --to NEW_FOLDER`, and never with cp.
- ADMIN_EMAIL and ADMIN_PASSWORD add an admin, without whom nobody can sign in. Use an address that's yours, since its mail can reset the password. A new address adds another admin, under the first free name of “Admin”, “Admin 2” and so on. Any admin can demote or disable any other.
- SMTP is the mail relay's HOST:PORT, and SMTP_LOGIN is user:password@HOST if it needs a login. MAIL_FROM is the sender's address, and SITE_URL is where a mail's links lead.

To upgrade:
1. Take a backup, since an older version may refuse the newer data.
2. If two grids in use differ only by a space, a quote, a dash or an invisible character in their names, retire one. Otherwise the new version names them and won't start.
3. Afterward, print the wall chart again, since trouble on an older grid may now count against a recommendation.
