# Reviews

## 2027-01-08, of fecd44d

One bug was found. No wrong amount was found, and no panic.

### What was tried

All of it was on the built page, in Chromium.

- 240 generated markets, with shares, steps, failures and floods from $0 to $1T, were opened as files and compared with a separate model: what each company keeps, accounts, programs, reliance and what falls back in Weak links. Each then had a handover, which was compared again and undone, or was rightly refused as circular.
- About 8,500 random actions across two tabs, with forms left open. The total always matched the flood.
- Odd amounts and names, double clicks, Ctrl+Z in a form, the slider by touch, and the ticket's case 7 at 1,280 and 390 pixels.
- Files that were cut short, empty, doubled, deeply nested or in UTF-16, or had repeated fields, a byte order mark or extreme ids.
- A frozen tab, the Back button, a killed browser, full and forbidden storage, an older build, and markets of up to 1,000 companies.

### Bug: a tab whose save has failed overwrites the market that another tab saves later

**Input.**
1. Open the page in tab A, and fill the site's localStorage, as with `setItem` in the console.
2. In A, press "What if it can't pay?". A rightly warns that it couldn't save.
3. Remove the filler, and leave A open.
4. Open tab B, start from "An empty market", and add a company, Mine. B gives no warning, and Mine survives a reload.
5. Go back to A, which still shows "A river valley". Either type a flood of `600m`, or choose "A tower of slices" under "Start from".

**The right answer.** Mine is kept, or she's asked first. README.md says that her work is kept in the browser, and that a tab that missed another's change catches up. At this commit it also calls it proved that a market is only replaced after a yes, or if the saved one is an example. A's warning was only about A's own changes.

**What it did.** Either action saved A's market over hers, with no question or message, and A's warning went away. B changed to A's market, with Undo disabled. Undo in A only led back to "A river valley", and Mine was nowhere in localStorage.

### For the owner to decide

Each of these was seen. All may be deliberate, and README.md names or hints at most of them.

1. **A rollback changes her amounts in silence.** The policyholders pass 100% to Cedant, and Lead takes 60% of $50M to $150M, so it owes $60M of a $500M flood. The build from f8478a6 shows $100M, with no warning. After one change of the flood there, today's build shows $100M too. An old tab that was open before the new build loaded also shows $100M, though it couldn't save.
2. **"You can undo that" can stop being true.** Removing Northgate Re takes four contracts, with no question. A reload then disables Undo. So does a mere change of the flood in another tab, while the message is still showing.
3. **Large markets freeze the page.** Weak links is the worst, and with it open, each change of the flood takes as long again: 97 s in the largest market here. These have three tiers of companies, and shared layers.

   | Companies | Contracts | Open the file | Mark a failure | Open Weak links |
   |-|-|-|-|-|
   | 100 | 950 | 2 s | 1 s | 1 s |
   | 200 | 1,900 | 4 s | 5 s | 5 s |
   | 500 | 4,750 | 21 s | 18 s | 29 s |
   | 1,000 | 5,000 | 28 s | 27 s | 84 s |

4. **A larger flood can make a weak link look safer.** In "A river valley" at $500M, Meridian Re's failure pushes Riverside Mutual and Levee & County past their capital. At $700M only Levee & County is named, since Riverside is $10M over already, though $180M more would fall back on it. The table doesn't say that such companies are left out.
5. **Two companies can look the same.** A file with "Atlas Re" spelled once with one space and once with two opens with both. The form accepts a second "Atlas Fund" that has a zero-width space, as pasted text may, or a Cyrillic А. She could then give a contract or a book to the wrong one.
6. **"Capital gone by…" can be late.** At $545M the page says that Atlas Fund is $500K over its capital, while its chart says $550M.
7. **A book can't go to a company that relies on the old seller,** though the form lists it. README.md already asks about this. Handing Alpine Retro's book to Meridian Re gets "Meridian Re can't cover itself", which doesn't say which contract is in the way.
