# Reviews

## January 9, 2027, of e3b1c2e

I read the code, and drove the built site in Chromium, served from a subfolder. Figures are visitors and then sign-ups, and the plan is 20%, Standard and an even split.

### Bugs

**1. Pasting a day-first sheet again counts its days twice, and can make a false winner.**

- Input: in a browser set to French or to US English, paste six rows, `01/12/2026` to `06/12/2026`, each with A 640, 27 and B 640, 33. Tick "Dates have the day first", and add them, as Dec 1 to 6. Then paste the same sheet with a seventh such row, `07/12/2026`, and press the Add button.
- Right answer: one new day, and "Keep going" with −5% to +52%. README.md says that a paste skips days that are already there, and she has already said how this sheet writes its dates.
- What it did: the box was unticked again, and it added seven days, as Jan 12, Feb 12 and so on to Jul 12. It then said "Stop and switch to B" with +2% to +43%, on 13 days, with no warning. The preview does list the wrong dates, and Undo takes them out, but only if she notices before a reload or her next entry.
- French, German and Brazilian browsers all start with the month first, though those countries write the day first. A British one starts with the day first.

**2. A day that was undone is said to have been moved.** This is only wording, and nothing is lost.

- Input: type Jan 8 in one tab, and open "Correct Jan 8" in a second. Press "Undo Jan 8" in the first, and then "Save the correction" in the second.
- Right answer: a refusal that says the day is no longer in the diary, so that she knows to enter it again.
- What it did: it said "That day has been moved in another tab.", as if the figures were still there under another date.

### For the owner to decide

- **Making room from another tab doesn't let a tab save again.** With storage full, I entered a day, which wasn't saved. I deleted an old experiment in a second tab, and entered two more days in the first. None of the three was saved, and a reload lost them. The page did warn throughout, and offered "Download them". If no other tab has saved meanwhile, saving does resume once there's room.
- **Setting a limit can put back an old name.** Open "Set a limit on the wait", rename the experiment in another tab, and then save a limit in the first. The new name is gone, without a word. That may come under "the later save wins", though the two tabs changed different things.
- **Undo can drop a bad day without the mark that excluding it leaves.** Seven days of A 640, 25 and B 640, 35 say that B wins, and an eighth of A 640, 45 and B 640, 20 brings back "Keep going". Undone and filed, it's "B won" without "rests on excluded days". Never entering the day would do the same.
- **Undoing a first day that went into the wrong experiment leaves that one's plan fixed.** This is README.md's open question.

These gaps are already settled in README.md, and do what it says:

- Six days of one visitor to each version, and one of A 640, 20 and B 640, 60, are a full week, and B wins. The only warning is about a typo.
- `640,000;27,000;640,000;30,000`, from a sheet with three decimals after a comma, weighs as a thousand days. After six days of A 640, 27 and B 640, 27, it makes B win with no warning.
- When a script made two tabs each add a day at the same instant, one of the two was lost in all ten tries, though both tabs said that theirs was in the diary. One person is unlikely to manage that.

### What else I tried, and found right

- The outcome and the range of 600 made-up experiments, against a separate calculation that tries every percentage. They had 3 to a billion visitors a day, uneven plans, flagged splits, excluded days and limits.
- Undo after other screens, Back, midnight, a failed save, a delete and restore, and on a later page of the log. Double clicks at six window sizes, and Enter pressed twice.
- Killing the browser just after an Undo, a saved diary that was cut short, and a tab that came back after another had saved.
- Backups that were cut short, empty, out of order, in the future or restored twice. Markup in a name, a formula in an exclusion's reason, and sorting the history.
- Dates back to the year 0, and time zones of +14 and −11 hours. Pasting and adding 3,650 days at a billion visitors each took about a second.

## January 9, 2027, of 819d00e

A second review of the same code, in Chromium, which looks where the one above didn't. Figures and plans are as above, and today is Jan 9, 2027.

### Bugs

**1. Pasting the sheet again brings back a day whose date she corrected, and can make a false winner.**

- Input: paste Jan 2 to 6, each with A 640, 27 and B 640, 33, and a row with last year's date by mistake, `2026-01-07`, with A 640, 25 and B 640, 38. Use "Correct Jan 7" to make it 2027, and reload. Then paste the same sheet with one more row, Jan 8 with A 640, 27 and B 640, 33, and press the Add button.
- Right answer: one new day, and "Keep going" with −2% to +57%, or else a warning about the sixth row. README.md says that a paste skips days that are already there. A corrected figure outlasts the next paste, and a corrected date should too.
- What it did: it added two days, so Jan 7's figures counted in both years. It said "Stop and switch to B" with +2% to +58%, on 8 days, with no warning. The preview lists the row as it does any new day. Mending the date in the sheet, and not in the diary, gives the same winner.
- This isn't the first review's bug 1, since every date here is read as it's written.

**2. A fair split of a third is flagged on a busy page, and the advice can't be followed.**

- Input: she sends one visitor in three to B, and plans 33%, the nearest that the form offers, with an improvement of 5%. Paste 14 days of A 12,000, 480 and B 6,000, 252, which is just a third every day.
- Right answer: a verdict on the evidence, as she has after 13 days, since the split is the one that she meant. Failing that, advice that she can act on.
- What it did: "Check the traffic split", with "B has had 33.3% of all visitors, and chance can't explain that if B is meant to get 33%", and more such days only add to it. It goes on, "If you meant this split, it needs a new experiment with that in its plan", but no plan can have it. With 34%, it's flagged by the seventh day.
- The flag does follow README.md's formula. In a separate simulation of that formula, a fair third was flagged on day 14 in 1% of tests at 1,500 visitors a day, 8% at 6,000 and 54% at 18,000.

**3. For up to half a minute after the device's date jumps, "Yesterday's figures" is the wrong day.**

- Input: start an experiment on Jan 9, and leave its tab open. Move the clock on a day without letting the page's timers run, to stand in for a laptop that sleeps overnight. Then type A 640, 20 and B 640, 40, and press "Add day" at once. I had no real sleep to try, so I moved the page's clock by script, and saw the same by changing the browser's time zone.
- Right answer: the figures go under Jan 9, which is yesterday by the device's date.
- What it did: they went under Jan 8, before the experiment began. The card then asked for "Yesterday's figures" again, and typing them again counts them twice. The date field and the toast do give the real date. Left alone, the form caught up after 28 seconds, and coming back to the tab didn't hurry it.

### For the owner to decide

- **Excluding days can clear a flagged split, and the winner isn't marked.** Fourteen days of A 672, 26 and B 628, 36 are flagged. Exclude six, though they're just like the others, and B wins with the same 48.3% of the visitors. Neither the Finish dialog nor the history says "rests on excluded days", since README.md's rule only looks at the path.
- **A sheet's headings are skipped unread.** Under "Date, B visitors, B sign-ups, A visitors, A sign-ups", seven rows of 640, 25, 640, 35 give "Stop and switch to B", though A did better. The dialog does say which order it wants.
- **Running totals are taken for daily figures.** A week of A 640, 27 and B 640, 31 says "Keep going". Pasted as the totals so far, as many dashboards give them, it makes B win with no warning.
- **Dates with dots always have the day first,** which README.md doesn't say. `12.01.2026` to `12.03.2026` come in as Jan 12, Feb 12 and Mar 12, and the box to say otherwise isn't shown.
- **The page's own CSV can't be pasted back if a day is excluded.** That row "doesn't have five columns", and holds back the rest.
- **After a restore, "This morning" can open an older experiment.** With two running, delete and restore the older one. After a reload it's the one that's shown, where README.md says the newest.
- **Near a line, the forecast is about twice too long for the other outcome.** After nine days of A 640, 27 and B 640, 27, "a verdict is about 23 days away if B is 20% better". Simulated, it came in 11 days on average, and nearly half of those verdicts kept A.

### What else I tried, and found right

- Typing a date key by key, a chosen date left for half a minute, and leaving for another site and coming back with a form half filled in.
- Ten browser languages, Thai and Persian among them, for today's date. Plain HTTP, opening it from a file, and a browser that blocks storage. Two copies in different folders of one host share a diary.
- Names with a cut emoji, control characters or slashes, through a reload and a CSV download. Some thirty odd rows in a paste, with huge numbers, times, weekdays and quotes.
- Twelve warnings from one restore, Back while it asks about deleting, and what a double click on a dialog's button would land on, at seven window sizes.
- A history of 400 experiments of 60 days, which opened in under a second, a chart of 366 days, and dark mode on a phone.
