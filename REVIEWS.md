# Reviews

## 2027-01-09, of 7828fe1
2000/20 means 2,000 RPM and 20 in/min. "The ticket's shop" is the start of TICKET.md's cases.

### What I tried
All of it was on the built server, and the page was in Chromium alone.
- 40 random grids, with withdrawn ratings and a machine's limits on or just beside a step. The drawn squares, their labels and colors, the recommendation and the count of trouble out of reach matched a separate model. The advice was the same trimmed and whole.
- A visitor, each role beyond its rights, a disabled account, eight callers adding one name, a repeated rating, and a kill during writes. Nothing leaked, doubled or was lost.
- A half-filled rating through a reload, Back, a slow or dead network and changes to its machine. Odd addresses, names and typed speeds, a wide grid on a phone, and printing a wall chart of 122 rows.

### Bugs, worst first
**1. A wide grid's speed labels can slide away from their squares.**
- Input: a grid with speeds 1000 to 15000 by 1000 and feeds 5 to 75 by 5. 2000/60 and its neighbors are clean, and 7000/60 is damaging. In a window of 1024 by 768, open `/grids/ID#:~:text=15%2C000`, a link that has the browser find the text "15,000". Ctrl+F may do the same, but I couldn't press it in a headless browser.
- Right: each square stays in line with its own speed (NOTES.md, and the ticket's first "Must hold").
- Seen: the labels moved three columns and the squares didn't. The star stood over 5,000, the damaging square over 10,000, and 7000/60 looked untried. Selecting a square didn't put it right. The written recommendation was still correct.

**2. After a reload, a half-filled rating swaps its retired machine for another.**
- Input: in the ticket's shop, pick the knee mill, select 2000/20, and choose Clean and the machine VMC. The foreman retires the VMC, and the form shows "VMC (retired)". Reload, and press Save rating.
- Right: "the form keeps it, and the rating is refused until the machinist names another or none" (NOTES.md). If the VMC stays in use, it does come back after a reload.
- Seen: the form came back with Clean still chosen, and Knee mill as its machine. The rating was saved for the knee mill, whose recommendation lost "Not yet run on this machine" although it never ran there. A typed note is dropped from the form and quoted in a notice, which doesn't mention the machine. With no note, there's no notice.
- With the whole shop picked, the rating is saved with no machine. That also happens after going to the logbook and Back, and if the machine was deleted.

**3. A machinist can take the foreman's name by adding a blank character.**
- Input: the foreman is "Dale". A machinist changes their name to "Dale" followed by U+2800, the Braille blank, and rates a square.
- Right: it's refused, as "Dale" is. NOTES.md says that nobody changes their name to someone else's, and that characters that can't be seen make no difference.
- Seen: it was accepted, and the logbook showed both people's ratings as by "Dale". The same character gave "End mill" in Brass a second grid in use. A name of just U+3164, another blank, was accepted too.

### For the owner to decide
I saw each of these. The first six follow from rules or gaps that README.md or NOTES.md gives.
- **A grid can recommend a faster feed than one that did damage at the same speed.** With 2000/20 damaging, a replacement grid with feeds 10, 25 and 30 recommended 2000/25. A grid that has the damaging 2000/20 itself recommended 2000/40.
- **Removing an untried feed can create a recommendation.** With feeds 10, 20, 25 and 100 there was none. Removing 25 made 2000/20 recommended, and nobody was asked.
- **Clean runs count under a setup that they didn't have.** Once the foreman agreed to change the notes from "Flood" to "Dry", the recommendation stood. And a first clean rating that arrives just after such a change is accepted with nobody asked. Runs on the VMC also give the knee mill its recommendation, with the mark.
- **Another spelling escapes damage.** "Endmill" recommended 2000/20 while that was damaging for "End mill". A Cyrillic "а" also let a machinist be a second "ann".
- **A missing or extra space changes typed speeds.** "80,100, 120, 150" was saved as 120, 150 and 80,100. The preview read "1 200, 1 500, 1 800" as 1, 200, 500 and 800.
- **A disabled machinist's mistaken rating stands,** since they can't sign in and nobody else may withdraw it.
- **The wall chart joins the lines of the setup notes.** "Depth 1" and "1/2 stepover" on two lines read "Depth 1 1/2 stepover" there. In print, a long tool name also squeezes that column until its words break.
- **Back doesn't keep the latest machine across an opened link.** With the router picked, I opened a knee mill link in the same tab, and Back returned to the router. The screen did name it.

## 2027-01-09, second review, of a58054a
The code hasn't changed since the review above, so I looked elsewhere, and didn't try its bugs again.

### What I tried
All of it was on the built server, and the page was in Chromium alone.
- Accounts: inviting an address twice, or a member's, a disabled invitee's link, changing a password, restarts with other admin settings, and two people on one browser.
- The logbook's search and odd page numbers, searching with curly quotes and dashes, sorting the tables, and huge or odd typed speeds.
- Moving on during a slow, offline or refused save, a double click, withdrawing while the list changes, two foremen editing one field, and a restart under an open page. Nothing was doubled, or lost without a notice.
- Printing in dark mode, high contrast, turning a phone, and widths from 360 to 1280.
- A second server on the same data and a damaged journal were both refused. A journal cut in half started with what was left, and said so in the log. With 10,000 ratings on one square, a search took 30 ms, and the square opened in about 2 s.

### Bugs, worst first
**1. A new ADMIN_EMAIL doesn't add an admin, so a shop that's locked out can't get one that way.**
- Input: start with ADMIN_EMAIL=admin@example.com and a password, and leave that account's name as "Admin". Stop, and start on the same data with ADMIN_EMAIL=new@example.com. Sign in as that.
- Right: "If no admin can sign in, a new address adds another" (README.md).
- Seen: the log said "the admin can't be added, and the server starts without them: nobody takes someone else's name". The sign-in got "Those details don't match an account." It worked once the first admin had signed in and changed their name, which is what a locked-out admin can't do.

**2. The wall chart can print old advice under the current time, with no warning on the sheet.**
- Input: in the ticket's shop, Ann has the list of grids open, and her device goes offline. At 8:20 Bo rates 4000/40 damaging. At 8:22 Ann clicks Wall chart, and prints it.
- Right: the sheet gives the time when its advice was last known to be good, or says that it's out of date. By 8:22 the recommendation was 2000/20, and the time is how a reader tells whether a sheet allows for a rating.
- Seen: "Recommended settings as of Jan 9, 2027, 8:22 AM", with 40 in/min at 4,000 RPM. The screen did say "This page couldn't be brought up to date", but the print layout leaves that out. Going Back to the chart from the logbook while offline did the same, even when the damage had been rated while that tab was still online.

**3. After a reload or Back, a half-filled rating for one metal is saved for another.**
- Input: on a grid for a drill in Brass that has no ratings, Ann selects 2000/20, chooses Clean and types "brass run". The foreman changes the grid's metal to Titanium. Ann reloads, or comes Back from the logbook, and presses Save rating.
- Right: she's stopped and told, as she is without the reload: "That wasn't saved, because this has changed since you opened it." A clean run in brass says nothing about titanium.
- Seen: the form came back filled in, with no notice, and "brass run" was saved as a clean run in Titanium. The only sign was the new metal in the heading. It also happens with no note.

**4. In high contrast, the rating form doesn't show which rating is chosen.**
- Input: with forced colors on, as in Windows' contrast themes (I used Chromium's emulation), select a square, click Damaging, and then click the note.
- Right: the chosen one is marked, so that a machinist can check it before saving.
- Seen: Clean, Rough and Damaging had the same border and background, just as before the click.

**5. Five-digit speed labels run together in a window 900 to about 950 wide.**
- Input: a grid with speeds 10000 to 28000 by 2000, in a window 930 wide.
- Right: each label can be read apart from the next, as at 899 or 1024.
- Seen: they overlapped, and read "10,00012,00014,00016,000…".

### For the owner to decide
I saw each of these.
- **Disabling an admin leaves their invitations working.** An admin invited a spare address as an admin, and was then disabled. The link still set a password, and that account was an admin. People does list it.
- **A foreman can rate under a machinist's name,** by the gap that NOTES.md gives. Dale invited a second address as "Ann" and rated a square damaging. The logbook named it "Ann", like the real Ann's, who can't withdraw it.
- **A printed grid doesn't say which machine it's for.** With the knee mill picked, it has that machine's recommendation and "Not yet run on this machine", but no name. The wall chart does name it.
- **"Put back in use" drops what was typed above it.** On a retired router's form I lowered the top speed to 12,000 and pressed it. The router came back at 24,000, with no notice.
- **The logbook's search doesn't look at speeds or ratings.** "2000", "2,000" and "damaging" each gave "No results", although rows showed 2,000 RPM and Damaging.
