# Reviews

## January 9, 2027, of e3b1c2e

I read the code, and drove the built site in Chromium, served from a subfolder. Figures are visitors and then sign-ups, and the plan is 20%, Standard and an even split.

### Bugs

**1. Pasting a day-first sheet again counts its days twice, and can make a false winner.**

- Input: in a browser set to French or to US English, paste six rows, `01/12/2026` to `06/12/2026`, each with A 640, 27 and B 640, 33. Tick "Dates have the day first", and add them, as Dec 1 to 6. Then paste the same sheet with a seventh such row, `07/12/2026`, and press the Add button.
- Right answer: one new day, and "Keep going" with −5% to +52%. README.md says that a paste skips days that are already there, and she has already said how this sheet writes its dates.
- What it did: the box was unticked again, and it added seven days, as Jan 12, Feb 12 and so on to Jul 12. It then said "Stop and switch to B" with +2% to +43%, on 13 days, with no warning. The preview does list the wrong dates, and Undo takes them out, but only if she notices before a reload or her next entry.
- French, German and Brazilian browsers all start with the month first, though those countries write the day first. A British one starts with the day first.

**2. A day that was undone is said to have been moved.** This is only wording, and nothing is lost.

- Input: type Jan 8 in one tab, and open "Correct Jan 8" in a second. Press "Undo Jan 8" in the first, and then "Save the correction" in the second.
- Right answer: a refusal that says the day is no longer in the diary, so that she knows to enter it again.
- What it did: it said "That day has been moved in another tab.", as if the figures were still there under another date.

### For the owner to decide

- **Making room from another tab doesn't let a tab save again.** With storage full, I entered a day, which wasn't saved. I deleted an old experiment in a second tab, and entered two more days in the first. None of the three was saved, and a reload lost them. The page did warn throughout, and offered "Download them". If no other tab has saved meanwhile, saving does resume once there's room.
- **Setting a limit can put back an old name.** Open "Set a limit on the wait", rename the experiment in another tab, and then save a limit in the first. The new name is gone, without a word. That may come under "the later save wins", though the two tabs changed different things.
- **Undo can drop a bad day without the mark that excluding it leaves.** Seven days of A 640, 25 and B 640, 35 say that B wins, and an eighth of A 640, 45 and B 640, 20 brings back "Keep going". Undone and filed, it's "B won" without "rests on excluded days". Never entering the day would do the same.
- **Undoing a first day that went into the wrong experiment leaves that one's plan fixed.** This is README.md's open question.

These gaps are already settled in README.md, and do what it says:

- Six days of one visitor to each version, and one of A 640, 20 and B 640, 60, are a full week, and B wins. The only warning is about a typo.
- `640,000;27,000;640,000;30,000`, from a sheet with three decimals after a comma, weighs as a thousand days. After six days of A 640, 27 and B 640, 27, it makes B win with no warning.
- When a script made two tabs each add a day at the same instant, one of the two was lost in all ten tries, though both tabs said that theirs was in the diary. One person is unlikely to manage that.

### What else I tried, and found right

- The outcome and the range of 600 made-up experiments, against a separate calculation that tries every percentage. They had 3 to a billion visitors a day, uneven plans, flagged splits, excluded days and limits.
- Undo after other screens, Back, midnight, a failed save, a delete and restore, and on a later page of the log. Double clicks at six window sizes, and Enter pressed twice.
- Killing the browser just after an Undo, a saved diary that was cut short, and a tab that came back after another had saved.
- Backups that were cut short, empty, out of order, in the future or restored twice. Markup in a name, a formula in an exclusion's reason, and sorting the history.
- Dates back to the year 0, and time zones of +14 and −11 hours. Pasting and adding 3,650 days at a billion visitors each took about a second.
