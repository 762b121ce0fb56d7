# Reviews

Bugs 1 to 5 below have since been mended. On the questions, the owner has decided that the page stays as it is.

## 2027-01-08, at 7cdfa2b

I read the rules, the state and the chapters, and drove the built page in Chromium with real key, mouse and touch events. There are three bugs, all in entering numbers. I found none in the routes, the sheet, the bench or the address that a moved device gets.

These were tried, and were right:

- The ticket's six cases, and the focus ring in light and dark mode.
- 165 random moves on generated sites with small subnets, 42 of them by a remedy. Each was compared with a separate model and with what the page said, and then undone and redone.
- 43 odd or borderline entries. Two parties with 7,000 subnets each, where no step took over 3 s.
- Files that were cut short, empty, opened twice, or had a byte order mark or a repeated number or device.
- Moves from two tabs, full storage, getting back a site that was set aside, the print styles and a phone's screen.

### Bugs

Each starts from "Harbor View Hotel, as wired", in Zones.

**1. A click on a remedy can wipe addresses without naming them.**

- Input: ask to move the video recorder to the Guest zone. Type `10.0.21.0/24` as the Office subnet, don't press Enter, and click "Give up “Footage archive”".
- Right: she's told that the printer, the file server, the office PC and the front desk lose their addresses, in words that stay long enough to read. README.md says "Each changed or lost number is named", and "A remedy or a step does just what it showed".
- Seen: all four addresses go, and the remedy named none of them. With a mouse, their notice lasts only while the button is down, about 0.1 s. With a tap it's never drawn. All that's left is "Now available: Camera vendor login and Cameras from anywhere", until she finds the sheet's MISSING warning, which doesn't give the old addresses. One Undo doesn't bring them back, though a second does. "Fit “Printing by email” instead", under "Guest printing", loses them in the same way.

**2. Ctrl+Z can bring back a subnet without its addresses.**

- Input: type `10.0.21.0/24` as the Office subnet and press Tab, which loses four addresses. Type `1` in the printer's field, press Ctrl+Z twice, and press Tab.
- Right: the first Ctrl+Z takes back the `1`. The second either undoes the change of subnet, addresses and all, or leaves it alone. README.md says "One Undo restores them along with the change".
- Seen: the second one jumps to the subnet's field and puts 10.0.20.0/24 back, with the four addresses still blank. A third does nothing. Tab saves that subnet as a new change, and the notice that listed the old addresses goes. It now takes two clicks on Undo to get them back. The same happens if the stray key is in the subnet's own field, or after a refused entry.

**3. A click on a remedy throws away a refused entry without saying so.**

- Input: ask to move the video recorder to the Guest zone. Type `10.0.20.6` as the printer's address, don't press Enter, and click "Give up “Footage archive”".
- Right: she's told that it clashes with the file server, as she is if that click turns the page. README.md says that a refusal "says why", and the page says that a number is saved when she leaves its field.
- Seen: the remedy is applied, and the field goes back to 10.0.20.5. The reason shows for about 0.1 s with a mouse, and never with a tap. A valid entry is saved by the same click, so nothing tells her that this one wasn't. All that she typed for a party goes in the same way if it has one typo.

### For the owner to decide

I saw each of these. README.md allows them or is silent, but they could hurt an installer.

- **Should a waiting separation block new routes?** At the hostel, an exception straight from guests to the payment terminals is fitted while their separation waits. The form says only that waiting ones weren't checked.
- **Should "the internet" include the named parties?** At the hostel, "The internet must never reach the cameras" is in force while the camera vendor reaches them. The page says so.
- **Should a separation be in force while its party has no address?** Clear the camera vendor's, and declare that guests must never reach it. That's in force, yet the bench allows 10.0.9.1 → 198.51.100.7 on tcp/443, as the internet. The sheet's MISSING warning says so, but the separation's row doesn't.
- **Should a reply count as a hop?** "Recorder health reports" fetches the vendor's updates, and can be fitted while the vendor must never reach the locks. The recorder has a route to them.
- **Should a move that can't keep its place ask first?** Moving the TV screens to the Building zone loses their 50 addresses. The notice comes afterward, and doesn't say that the door locks have the place.
- **Should a moved device be kept off the gateway's address?** A device at 10.0.8.254, in the middle of the Guest subnet, gets 10.0.50.254 in Building, where a firewall often sits.
- **Should changed addresses stay listed until she has set the devices?** Move the printer and then the office PC, and the printer's old and new addresses are no longer shown. Undo and Redo change addresses with no notice.
- **What should become of a number that's still being typed?** A reload drops it. If another tab changes site meanwhile, it stays in its field, and her next click saves it into that other site.
- **Should "Open a file" take an unreadable save once it's mended?** It refuses the browser's save even when that's sound, since it has a "set_aside" list. She has to cut each site out by hand.

I didn't try a browser crash, which README.md says can lose a minute of changes, or any browser but Chromium.

## 2027-01-08, second review, at be04c00

I looked where the review above didn't: the site's name, the Sites dialog, separations, services, exceptions, paper and the browser's own state. I drove the built page in Chromium. There are two more bugs, both with Ctrl+Z. The code hasn't changed, so the three above are still open.

These were tried, and were right:

- 700 random steps on 14 generated sites: declaring, withdrawing, fitting, removing, exceptions and moves. A separate model checked the saved site and one connection on the bench after each, and 167 remedies and steps, of which 43 were picked. Each run was then undone to its start.
- Sheets of up to 650 rules, where finding remedies took 1.5 s. The drawings with all 22 devices, and with a route of 20 hops.
- Page breaks in a real PDF, and printing from dark mode with a warning open.
- Double clicks, double taps, a held Enter, the zone menu by keyboard, and the limit of 200 Undos.
- Going Back to the page, or waking a frozen tab, after another tab had saved. Blocked storage, which is reported.
- Killing the browser. A change made 1 s before was lost, as README.md warns, and one made 15 s before was kept.
- Odd ports, and site names with slashes, markup, emoji and Arabic, saved to a file and opened again.

### Bugs

Each starts from a fresh page. The typing has to be by keys, with no reload after it.

**4. After Ctrl+Z in the Sites dialog, the page shows the wrong site's name, or the wrong subnet.**

- Input: select the site's name, type `Seaview Inn` and press Enter. In Sites, open Corner Café. In Sites again, discard Seaview Inn, and press Ctrl+Z to get it back, which seems to do nothing. Close the dialog, click Undo, and reopen Seaview Inn from Sites.
- Right: the name at the top is "Seaview Inn", as it is without the Ctrl+Z.
- Seen: it says "Corner Café" while Seaview Inn is open, and stays so as she works. Removing "Key cards" is saved to the inn. Outside the sheet and Sites, nothing else says which site is open. Click the name and press Tab, and it's put right. But Undo then renames the inn "Corner Café" and saves that, in place of bringing back "Key cards".
- The same with a number: in "Harbor View Hotel, as wired", type `10.0.21.0/24` as the Office subnet and press Enter. Open Sites, press Ctrl+Z, close it, and click Undo. The field should say 10.0.20.0/24, which is what's saved, but says 10.0.21.0/24. Clicking it and pressing Tab, with nothing typed, saves that subnet and loses the four addresses again, with a notice.

**5. Ctrl+Z can put one site's old name into another's.**

- Input: select the site's name, press Backspace, type `Seaview Inn` and press Enter. In Sites, open Corner Café. In Services, name an exception `Rotas` and press Enter to fit it. Press Ctrl+Z twice to take it back.
- Right: the exception is undone, or nothing is. The café keeps its name, which she never edited.
- Seen: the exception stays. The focus jumps to the name, and the café is saved as "Corner CaféHarbor View Hotel", which heads its rule sheet. There's no notice. One Ctrl+Z in the café's name field does the same. The Undo button mends it, until she reloads.

### For the owner to decide

I saw each of these. README.md allows them or is silent.

- **Should Discard ask first, or offer Undo?** One click drops a whole site, with no notice. The Undo button is behind the dialog, Ctrl+Z doesn't undo there, and after a reload the site is gone for good.
- **Should sites that are set aside be told apart?** Two versions of a site that differ only in their numbers get rows that read exactly alike, each with its own Discard.
- **Should a removal say that a wider rule still lets a party in?** At the hotel, withdraw the separations, fit "Camera vendor login" and "Cameras from anywhere", and remove the first. There's no notice, and the vendor still reaches the recorder on tcp/443.
- **Should "Guest Wi-Fi" reach a named party's public site?** At the wired hotel, guests are blocked from the booking system on tcp/443, since "the internet" leaves it out. If it serves the hotel's booking page from those addresses, guests can't open that.
- **Should a refused address be kept while she does what the refusal asks?** Type the printer's address before its zone has a subnet, and she's told to give one first. Doing so empties the printer's field, with no notice.

I didn't try any browser but Chromium, a screen reader, or the Print button's own dialog.
