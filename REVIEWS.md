# Reviews

## 2027-01-08, of fecd44d

One bug was found. No wrong amount was found, and no panic.

### What was tried

All of it was on the built page, in Chromium.

- 240 generated markets, with shares, steps, failures and floods from $0 to $1T, were opened as files and compared with a separate model: what each company keeps, accounts, programs, reliance and what falls back in Weak links. Each then had a handover, which was compared again and undone, or was rightly refused as circular.
- About 8,500 random actions across two tabs, with forms left open. The total always matched the flood.
- Odd amounts and names, double clicks, Ctrl+Z in a form, the slider by touch, and the ticket's case 7 at 1,280 and 390 pixels.
- Files that were cut short, empty, doubled, deeply nested or in UTF-16, or had repeated fields, a byte order mark or extreme ids.
- A frozen tab, the Back button, a killed browser, full and forbidden storage, an older build, and markets of up to 1,000 companies.

### Bug: a tab whose save has failed overwrites the market that another tab saves later

**Input.**
1. Open the page in tab A, and fill the site's localStorage, as with `setItem` in the console.
2. In A, press "What if it can't pay?". A rightly warns that it couldn't save.
3. Remove the filler, and leave A open.
4. Open tab B, start from "An empty market", and add a company, Mine. B gives no warning, and Mine survives a reload.
5. Go back to A, which still shows "A river valley". Either type a flood of `600m`, or choose "A tower of slices" under "Start from".

**The right answer.** Mine is kept, or she's asked first. README.md says that her work is kept in the browser, and that a tab that missed another's change catches up. At this commit it also calls it proved that a market is only replaced after a yes, or if the saved one is an example. A's warning was only about A's own changes.

**What it did.** Either action saved A's market over hers, with no question or message, and A's warning went away. B changed to A's market, with Undo disabled. Undo in A only led back to "A river valley", and Mine was nowhere in localStorage.

### For the owner to decide

Each of these was seen. All may be deliberate, and README.md names or hints at most of them.

1. **A rollback changes her amounts in silence.** The policyholders pass 100% to Cedant, and Lead takes 60% of $50M to $150M, so it owes $60M of a $500M flood. The build from f8478a6 shows $100M, with no warning. After one change of the flood there, today's build shows $100M too. An old tab that was open before the new build loaded also shows $100M, though it couldn't save.
2. **"You can undo that" can stop being true.** Removing Northgate Re takes four contracts, with no question. A reload then disables Undo. So does a mere change of the flood in another tab, while the message is still showing.
3. **Large markets freeze the page.** Weak links is the worst, and with it open, each change of the flood takes as long again: 97 s in the largest market here. These have three tiers of companies, and shared layers.

   | Companies | Contracts | Open the file | Mark a failure | Open Weak links |
   |-|-|-|-|-|
   | 100 | 950 | 2 s | 1 s | 1 s |
   | 200 | 1,900 | 4 s | 5 s | 5 s |
   | 500 | 4,750 | 21 s | 18 s | 29 s |
   | 1,000 | 5,000 | 28 s | 27 s | 84 s |

4. **A larger flood can make a weak link look safer.** In "A river valley" at $500M, Meridian Re's failure pushes Riverside Mutual and Levee & County past their capital. At $700M only Levee & County is named, since Riverside is $10M over already, though $180M more would fall back on it. The table doesn't say that such companies are left out.
5. **Two companies can look the same.** A file with "Atlas Re" spelled once with one space and once with two opens with both. The form accepts a second "Atlas Fund" that has a zero-width space, as pasted text may, or a Cyrillic А. She could then give a contract or a book to the wrong one.
6. **"Capital gone by…" can be late.** At $545M the page says that Atlas Fund is $500K over its capital, while its chart says $550M.
7. **A book can't go to a company that relies on the old seller,** though the form lists it. README.md already asks about this. Handing Alpine Retro's book to Meridian Re gets "Meridian Re can't cover itself", which doesn't say which contract is in the way.

## 2027-01-08, second review, of 67e2f96

Two new bugs were found, and in each a button acts on something that she didn't choose. The bug above is still there. No wrong amount was found, and no panic.

### What was tried

All of it was on the built page, in Chromium, and aimed at what the first review left.

- 120 generated markets were compared with a separate model: the charts' captions, the diagram's labels, who's pushed past their capital, and the "Uncovered" line of 876 steps. No companies or blocks overlapped, and the contracts' table sorted rightly by amount. 480 contracts were opened, gave the right preview, and were saved unchanged.
- A flood that's typed without Enter, and then a click or a tap on another control.
- A form left open while another tab opens a market with the same ids, Ctrl+Z behind a dialog, and a drag that starts on a stream.
- Files with nulls, fractions and exponents, and names with markup, line breaks or control characters, chosen in the contract form. Saved text that can't be read.
- Deep markets, which were quick: a chain of 100 companies, or 100 with 950 tangled contracts, took under 1.5 s for each action.
- Dark mode, forced colors, print styles, a 320-pixel screen, the ticket's case 7 at 1,100 pixels, and German, Arabic and Turkish browsers.

### Bug 1: after a flood is typed, the button above the diagram fails a company that it didn't name

**Input.**
1. Open the page afresh. It says "Everyone pays, and Atlas Fund is left holding $160M."
2. Type `300m` in "Flood loss", and don't press Enter. The line still names Atlas Fund.
3. Click or tap "What if it can't pay?".

**The right answer.** Atlas Fund is marked as failed, since it's the company that was named when she pressed. No other company should be. README.md says "Nobody fails unless you say so."

**What it did.** It marked Alpine Retro as failed, and showed $62M falling back on Meridian Re and Northgate Re. Atlas Fund wasn't marked.

"Let it fail" does the same. At $600M it's offered for Atlas Fund, but typing `900m` and pressing it fails Riverside Mutual, and $360M falls back on the policyholders. With `600m` in step 2, the flood changes, but the click is lost and nobody is marked.

### Bug 2: Remove, in a form that was left open, deletes a contract from another market

**Input.**
1. From "An empty market", add an insurer, Mine. Press "Insure them", give 100%, save, and download.
2. In tab A, start from "All eggs in one basket". Choose Prudent Mutual, and open its contract with the policyholders.
3. In tab B, open the download. Mine keeps $500M.
4. Go back to A. The form's seller now reads "Choose…", and nothing says that the market has changed. Press Remove.

**The right answer.** It's refused, and her market is untouched, since the form was opened on Prudent Mutual's contract. With "A river valley" and Riverside Mutual in step 2, it is refused: "This has been changed in another tab."

**What it did.** It deleted the policyholders' contract with Mine, and saved that, with no question or message. Mine went to $0 in B, where Undo was disabled. Undo in A did bring the contract back.

### For the owner to decide

Each of these was seen. They're in addition to the seven above.

1. **The diagram can hide a missing "m".** A slice typed as From `50` and To `150m` starts at $50, and is labeled "$50–150M", which reads as $50M to $150M. It owes nearly $150M of a $500M flood, where she meant $100M. The account does say "Slice from $50 to $150M".
2. **What a program calls uncovered can be refused as covered twice.** With 100% up to $100M in step 1, the program says "Uncovered: all above $100M." A slice from $100M to $200M is then refused, as "200% from $100M". That's the settled rule, but the refusal doesn't say that a percentage still counts above its limit.
3. **Saved work that can't be read is set aside without telling her how to get it.** With the saved text cut short by hand, the page warns and shows the example. "Start from" then asks nothing, and the warning goes. Her text survives in localStorage, under a key that ends in `scenario.unread`, but neither the page nor README.md says so. If an older build had saved a market too, that one is shown, though the warning calls it "the example".
