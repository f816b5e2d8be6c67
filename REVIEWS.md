# Reviews

## 2027-01-08, at 64720c5

### What I tried

In Chromium, with a software GPU and simulated touch:
- Two random sessions of 70 steps that paint, release, take back and play. After each step the census, the clouds' counts, the easel and the figures at the nests agreed with a twin valley.
- A double tap on "Take back" in five sizes of window, a full valley on a phone, a lost GPU, a reload, odd seeds, and 200 random clicks and keys. Nothing panicked, and no second tap changed the easel or took back another cloud.

Without the page:
- README.md's rough copies, in 150 new valleys. Two wrong panes lasted six days in 146, an exact copy did best, and eight wrong panes never lasted two days.
- Four valleys left alone for 300 days. Each had five to eight fashions at every thirtieth day.
- 2,400 random strays, each taken back with no time passing, in ten valleys up to 40 days old. Sixteen left the list of fashions with other names in it.

No proved rule failed.

### Bugs

Both were seen in the page.

**1. Taking back a stray can end a fashion that lost no butterfly, and wipe out its patch.**
- Input: open `?seed=9`, release nothing, and pause early in the night of day 13 (I paused at tick 13,830). The notebook lists six fashions, among them "Ruby lancers, 11 bitter, 28 tasty". Borrow their pattern. Paint amber on the forewing's front band and front tip, and on the hindwing's back band and back tip. Release a tasty cloud, which is counted with the lancers, and take it back. Then press Play.
- Right: the Ruby lancers are listed as before and keep their ground, and there's no news of them. No time has passed, and all 39 are alive. README.md only lets a stray cost a fashion its place by displacing it, and this one displaced nothing, with two of the eight places free.
- Seen: the lancers leave the list, and the same 39 are listed last as "Ruby pipers". Their patch, the valley's whole top right corner, goes bare or to its neighbors. The news says "The Ruby lancers have gone out of fashion." and "The birds have seen through the Ruby pipers." Without the stray it says neither.
- Without the page, I found such a stray in 10 of 12 valleys, always for a fashion of 40 or fewer. A very small one drops off the list altogether, as the 13 Amber corsairs do in the night of day 24 with seed 2.

**2. A stray's fashion can outlast the stray, and keep another fashion's impostors.** This is the milder, since every butterfly is still counted once.
- Input: open `?seed=1` with the first pattern on the easel, and pause at once. Paint azure on the forewing's eyespot and root, and release a tasty cloud. There are six fashions, with "Amber admirals, 100 bitter, 110 tasty". Paint azure on the forewing's front band and the hindwing's root too, release a stray, and take it back.
- Right: the same six fashions, with 110 tasty admirals. The butterflies are just those that were there before the stray, and the ticket says that the list follows at once, as it does in case 3.
- Seen: seven fashions. The stray's "Amber pipers" stay, with the first cloud's 40, and the admirals are down to 70 tasty. So the bluff that was being tried is no longer counted with its models.

### For the owner to decide

These look deliberate, but could spoil an experiment.
- **Should birds forget a cloud that's taken back?** They don't, as README.md says. I took back an exact tasty copy after 0.9 days. In two of three valleys, the bird at that spot was left 61% and 68% wary, against 92% and 94% without the stray. The stray's stripes also stay on the ground until they fade, which they don't do at night or in a pause.
- **Should a displaced fashion get its place back?** README.md says that it returns only as a newcomer, so one with under 16 wearers doesn't return. With seed 4 on day 32, a stray that was taken back at once cost the 8 Amber sentinels their place, and the news said that they had gone out of fashion.
- **Should taking back always make room?** The ticket says that "a full valley has room again", but births pass the limit. A valley that I filled at night had 2,692 after dawn. Taking a cloud back left 2,652, and the next release was refused.
- **May news cover "Take back" on a phone?** At 390 by 800, three notices that the valley is full hid most of the button until they went.
