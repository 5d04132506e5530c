# Reviews

## 2027-01-09, at ab3160c

I played the built page in Chromium, by mouse, keys and touch, and found two bugs. Both need two tabs, and storage that was full for a moment. To fill it, I grew a spare key in `localStorage` until no more fitted, and to make room I removed that key. Each case starts with empty storage.

### Bugs

**1. After one save that had no room, a tab can go on losing its mornings, though there's room again.**

1. In tab A, open `?wood=7`. Fill storage, and dig 1 minute at K7. The page says that it couldn't save. Dismiss that, and make room.
2. In tab B, open `?wood=8` and head home, which loses. Close B.
3. In A, dig 7 minutes at B7 and 1 at C2, and press "See how he did". Then open `?wood=7` again.

- Right: won 1, drawn 0 and lost 1, and wood 7 opens its review. There was room when the morning ended, and the README says that a morning that's over counts exactly once, and that a finished wood stays finished. Without step 2, the win is saved.
- Seen: "You beat the Reverend!", with won 1, drawn 0 and lost 0, and no new warning. Wood 7 then opens at 6:00, and the win is gone. In another run, a later morning in A, begun with room to spare, was lost too.

**2. Clearing the tally in such a tab doesn't clear it, and brings back mornings that were cleared before.**

1. In tab A, open `?wood=21`. Fill storage, head home, which is a dead heat, and make room.
2. In tab B, open `?wood=8`, head home, which loses, and clear the tally. B shows zeros.
3. In A, clear the tally. Then open `?wood=8` there.

- Right: zeros in both tabs, and after the reload. No morning has ended since either clearing, and there was room for both. The README says that a clearing holds in every tab, and the question says that the figures go for good.
- Seen: A shows zeros, but B goes from zeros back to won 0, drawn 0 and lost 1, with no warning. A shows that loss too once it's reloaded.

### For the owner to decide

I saw each of these. The README lists the first three as limits, and the last ticket lets the older ones stand.

- **Should damage to what's saved be announced?** With the diary's last three characters cut off, every morning left the tally without a word. With "slate" damaged, a cleared morning came back, also without a word.
- **Should a clearing that had no room show zeros?** It does, with a warning, and a reload brings the old figures back.
- **Should an unfinished morning be easier to get back to, or count?** After "New wood" and a move there, only the old wood's number finds it. So a player can also keep a loss out of the tally by walking away.
- **Should odds that nobody saw forfeit "Played with the odds hidden"?** I hid them in wood 7, dug, and minimized that window. Showing and hiding them in another window's wood 8 cost wood 7 its badge.

One limit is gloomier than what I saw. A tab that was still running the page from before the three pigs (974e50f) didn't drop any pig. It said that it couldn't save, and its own morning wasn't saved.

### What held

- **The odds and the clock.** I opened 18 mornings of 16 to 54 moves, with all three pigs. The times of the sniffs and empty digs matched a separate model, and so did all 88 squares' percentages, by exact Bayes' rule, in the 16 that were still going. Each review's result and instinct matched the rules run outside the browser.
- **The rival.** In woods 1 to 2000 he found 2.38, 2.31 and 2.35 truffles a morning with Clover, Pip and Duchess, within 2% of what his digs' chances promised. He never ended on a sniff when a dig fitted.
- **Clearing.** It held after Back, with 5,000 mornings saved, with another tab going home within 0 to 225 ms, and with a tab of the page from before the button. At 14 screen sizes, "Clear it" never opens under the button that asks.
- **Input.** I tried 11 odd addresses, shortcuts inside dialogs, Caps Lock, Ctrl, a held Enter and double taps on "Keep it".

I didn't try another browser, or listen to the sounds.

## 2027-01-09, a second look, at b4df0e6

I drove the released page in Chromium, where the first review hadn't looked, and found two more bugs. Neither loses saved data, and a reload mends each. Storage was filled and freed as above, and each case starts with it empty.

**Bug 1 above needs no second tab.** In its step 2, open `?wood=8` in the same tab, head home, and press Back. The win in wood 7 is lost just the same, with no new warning.

### Bugs

**3. When the browser restarts its graphics, the wood vanishes from the map and doesn't come back.** A graphics driver's reset can do that to any player.

1. Start Chromium with canvases on the GPU. With no real one, I used `--use-gl=angle --use-angle=swiftshader --enable-unsafe-swiftshader --ignore-gpu-blocklist --enable-gpu-rasterization`.
2. Open `?wood=7`, and send DevTools' `Browser.crashGpuProcess`. The map's canvas gets `contextlost`, and then `contextrestored`.
3. Wait 30 seconds, hide the odds, and sniff at C3.

- Right: the map as it was, since the browser has given the canvas back. The spec has the trees give the first hints, and the soils set what a dig costs.
- Seen: a navy blue field, with no trees, soils, grid, letters or row numbers. The pig, the fan and the odds are still drawn, and whatever moves leaves smears. The game goes on without a word, so with the odds hidden the map gives no hint of where to look. A restart during a review does the same to both of its maps.

**4. After a clearing that had no room, a tab ignores another tab's clearing, and goes on counting the mornings that it cleared.** This is near bug 2, but here every morning was saved, and it's the clearing that wasn't.

1. In tab A, open `?wood=21` and head home. Fill storage, and clear the tally. Dismiss the warning, and make room.
2. In tab B, open `?wood=8`, head home, which loses, and clear the tally. Look at A.
3. In A, press "Hunt another wood" and head home. Mine was a loss.

- Right: zeros in both tabs after step 2, and won 0, drawn 0 and lost 1 in both after step 3. B's clearing was saved, and the ticket says that a clearing holds in other tabs. The README also says that A tries again with its next save.
- Seen: B is right. A shows lost 1 after step 2, and lost 2 after step 3, with no new warning.

### For the owner to decide

- **Should "Hunt another wood" save a morning that had no room?** In wood 7, I filled storage before the winning dig, pressed "See how he did", made room, and pressed "Hunt another wood". The warning stayed up, and nothing was saved. Wood 7 then opened at 6:20, with its last truffle known and the win gone. The next move in any wood does save it, and the README lists full storage as a limit.
- **Should the chosen pig's card be marked in high contrast?** With forced colors, all three cards look the same. Only the sentence above them and the pig on the map tell which is chosen.
- **Should the map fit a phone that's on its side?** At 640 by 360, the first screen has rows 1 to 4 and part of 5, without the pig or either move's button. The README says that the whole map always fits.

### What held

- **Chance.** In woods 1 to 3000, the dice were even, both alone and in pairs from one square or from neighbors. The 9,000 truffles lay where the starting odds said, and as deep.
- **Aiming.** In 120 clicks near squares' corners, the right square was picked, and the slider matched its label. S and D work after a pig, the slider or the switch is used, and after a find. A held Enter on Sniff makes one move.
- **Double clicks and taps** on seven buttons that close a dialog or a notice, or change the screen, made no move and changed no pig, at ten screen sizes.
- **Interruptions.** I tried freezing the tab, Back and Mute during a move, and a morning that ends behind "Head home now?". With storage blocked, the page warns and plays on. One tab with full storage kept three mornings, and saved them all once there was room.
- **Size.** A review of 60 moves opens in about a second, and sorts by rating with its rows intact. Over 41 mornings with no reload, the heap stayed under 11 MB. The page works from a subfolder, and doesn't scroll sideways at 320 pixels.

I didn't try another browser, a real phone or GPU, or a screen reader, and didn't listen to the sounds.
