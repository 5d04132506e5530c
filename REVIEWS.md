# Reviews

## 2027-01-09, at ab3160c

I played the built page in Chromium, by mouse, keys and touch, and found two bugs. Both need two tabs, and storage that was full for a moment. To fill it, I grew a spare key in `localStorage` until no more fitted, and to make room I removed that key. Each case starts with empty storage.

### Bugs

**1. After one save that had no room, a tab can go on losing its mornings, though there's room again.**

1. In tab A, open `?wood=7`. Fill storage, and dig 1 minute at K7. The page says that it couldn't save. Dismiss that, and make room.
2. In tab B, open `?wood=8` and head home, which loses. Close B.
3. In A, dig 7 minutes at B7 and 1 at C2, and press "See how he did". Then open `?wood=7` again.

- Right: won 1, drawn 0 and lost 1, and wood 7 opens its review. There was room when the morning ended, and the README says that a morning that's over counts exactly once, and that a finished wood stays finished. Without step 2, the win is saved.
- Seen: "You beat the Reverend!", with won 1, drawn 0 and lost 0, and no new warning. Wood 7 then opens at 6:00, and the win is gone. In another run, a later morning in A, begun with room to spare, was lost too.

**2. Clearing the tally in such a tab doesn't clear it, and brings back mornings that were cleared before.**

1. In tab A, open `?wood=21`. Fill storage, head home, which is a dead heat, and make room.
2. In tab B, open `?wood=8`, head home, which loses, and clear the tally. B shows zeros.
3. In A, clear the tally. Then open `?wood=8` there.

- Right: zeros in both tabs, and after the reload. No morning has ended since either clearing, and there was room for both. The README says that a clearing holds in every tab, and the question says that the figures go for good.
- Seen: A shows zeros, but B goes from zeros back to won 0, drawn 0 and lost 1, with no warning. A shows that loss too once it's reloaded.

### For the owner to decide

I saw each of these. The README lists the first three as limits, and the last ticket lets the older ones stand.

- **Should damage to what's saved be announced?** With the diary's last three characters cut off, every morning left the tally without a word. With "slate" damaged, a cleared morning came back, also without a word.
- **Should a clearing that had no room show zeros?** It does, with a warning, and a reload brings the old figures back.
- **Should an unfinished morning be easier to get back to, or count?** After "New wood" and a move there, only the old wood's number finds it. So a player can also keep a loss out of the tally by walking away.
- **Should odds that nobody saw forfeit "Played with the odds hidden"?** I hid them in wood 7, dug, and minimized that window. Showing and hiding them in another window's wood 8 cost wood 7 its badge.

One limit is gloomier than what I saw. A tab that was still running the page from before the three pigs (974e50f) didn't drop any pig. It said that it couldn't save, and its own morning wasn't saved.

### What held

- **The odds and the clock.** I opened 18 mornings of 16 to 54 moves, with all three pigs. The times of the sniffs and empty digs matched a separate model, and so did all 88 squares' percentages, by exact Bayes' rule, in the 16 that were still going. Each review's result and instinct matched the rules run outside the browser.
- **The rival.** In woods 1 to 2000 he found 2.38, 2.31 and 2.35 truffles a morning with Clover, Pip and Duchess, within 2% of what his digs' chances promised. He never ended on a sniff when a dig fitted.
- **Clearing.** It held after Back, with 5,000 mornings saved, with another tab going home within 0 to 225 ms, and with a tab of the page from before the button. At 14 screen sizes, "Clear it" never opens under the button that asks.
- **Input.** I tried 11 odd addresses, shortcuts inside dialogs, Caps Lock, Ctrl, a held Enter and double taps on "Keep it".

I didn't try another browser, or listen to the sounds.
