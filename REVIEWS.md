# Reviews

Bugs 1 to 4 below have since been fixed. README.md has today's rules, and the limits that the owner chose to keep.

## 2027-01-08, at 64720c5

### What I tried

In Chromium, with a software GPU and simulated touch:
- Two random sessions of 70 steps that paint, release, take back and play. After each step the census, the clouds' counts, the easel and the figures at the nests agreed with a twin valley.
- A double tap on "Take back" in five sizes of window, a full valley on a phone, a lost GPU, a reload, odd seeds, and 200 random clicks and keys. Nothing panicked, and no second tap changed the easel or took back another cloud.

Without the page:
- README.md's rough copies, in 150 new valleys. Two wrong panes lasted six days in 146, an exact copy did best, and eight wrong panes never lasted two days.
- Four valleys left alone for 300 days. Each had five to eight fashions at every thirtieth day.
- 2,400 random strays, each taken back with no time passing, in ten valleys up to 40 days old. Sixteen left the list of fashions with other names in it.

No proved rule failed.

### Bugs

Both were seen in the page.

**1. Taking back a stray can end a fashion that lost no butterfly, and wipe out its patch.**
- Input: open `?seed=9`, release nothing, and pause early in the night of day 13 (I paused at tick 13,830). The notebook lists six fashions, among them "Ruby lancers, 11 bitter, 28 tasty". Borrow their pattern. Paint amber on the forewing's front band and front tip, and on the hindwing's back band and back tip. Release a tasty cloud, which is counted with the lancers, and take it back. Then press Play.
- Right: the Ruby lancers are listed as before and keep their ground, and there's no news of them. No time has passed, and all 39 are alive. README.md only lets a stray cost a fashion its place by displacing it, and this one displaced nothing, with two of the eight places free.
- Seen: the lancers leave the list, and the same 39 are listed last as "Ruby pipers". Their patch, the valley's whole top right corner, goes bare or to its neighbors. The news says "The Ruby lancers have gone out of fashion." and "The birds have seen through the Ruby pipers." Without the stray it says neither.
- Without the page, I found such a stray in 10 of 12 valleys, always for a fashion of 40 or fewer. A very small one drops off the list altogether, as the 13 Amber corsairs do in the night of day 24 with seed 2.

**2. A stray's fashion can outlast the stray, and keep another fashion's impostors.** This is the milder, since every butterfly is still counted once.
- Input: open `?seed=1` with the first pattern on the easel, and pause at once. Paint azure on the forewing's eyespot and root, and release a tasty cloud. There are six fashions, with "Amber admirals, 100 bitter, 110 tasty". Paint azure on the forewing's front band and the hindwing's root too, release a stray, and take it back.
- Right: the same six fashions, with 110 tasty admirals. The butterflies are just those that were there before the stray, and the ticket says that the list follows at once, as it does in case 3.
- Seen: seven fashions. The stray's "Amber pipers" stay, with the first cloud's 40, and the admirals are down to 70 tasty. So the bluff that was being tried is no longer counted with its models.

### For the owner to decide

These look deliberate, but could spoil an experiment.
- **Should birds forget a cloud that's taken back?** They don't, as README.md says. I took back an exact tasty copy after 0.9 days. In two of three valleys, the bird at that spot was left 61% and 68% wary, against 92% and 94% without the stray. The stray's stripes also stay on the ground until they fade, which they don't do at night or in a pause.
- **Should a displaced fashion get its place back?** README.md says that it returns only as a newcomer, so one with under 16 wearers doesn't return. With seed 4 on day 32, a stray that was taken back at once cost the 8 Amber sentinels their place, and the news said that they had gone out of fashion.
- **Should taking back always make room?** The ticket says that "a full valley has room again", but births pass the limit. A valley that I filled at night had 2,692 after dawn. Taking a cloud back left 2,652, and the next release was refused.
- **May news cover "Take back" on a phone?** At 390 by 800, three notices that the valley is full hid most of the button until they went.

## 2027-01-08, a second look, at 41f0b09

The code is as it was, so the two bugs above still stand. That review was mostly of taking back, and this one is of the rest.

### What I tried

The built page, in Chromium in real time, with a software GPU whose drawing was off except for pictures:
- Fifty days of fast forward, after which the heap was 5 MB. A full valley of eight patterns on one spot kept up 142 of 150 ticks a second, and its worst frame took just under a second.
- Slow clicks while time runs, two mouse buttons at once, a drag off the canvas, a click beside the field guide, huge turns of the wheel, a pinch from one point, three fingers, and windows from 1 by 1 to 5,000 by 3,000. Nothing panicked or upset the view.
- Leaving the page, painting in another valley, and coming Back. The easel had the newer pattern, and Undo couldn't erase it.

Without the page:
- Six valleys filled to the limit. Each had room again within four days, and had bitter butterflies throughout the next twenty.
- Sixty nights in each of six valleys, three of them with releases. Every bird got home, and so did every butterfly that was there at dusk. Under 0.2% slept next to wings that differ in eight panes or more.
- The news against the list of fashions in 60 valleys left alone for 80 days, and each displacement against a fresh count in 40 valleys left alone for 60.

I saw no proved rule fail.

### Bugs

Both were seen in the page, and neither needs "Take back". They upset the list, the patches and the news, and no butterfly is lost.

**3. At dawn, a newcomer can displace a fashion that's larger than itself.**
- Input: open `?seed=37`, and pause before the first tick, as a page test can. Choose "Release bitter". Fill every pane with chalk, and release by Enter in the middle. Do the same with ink, and then with jade. Play until day 3 dawns, at tick 2,160.
- Right: the Chalk pipers keep their place. README.md says that a newcomer displaces a fashion "that's under three quarters of its size". "Your clouds" shows 56 alive in chalk, 51 in ink and 52 in jade, so chalk is the largest of the three.
- Seen: "Jade dandies, 52 bitter" take the Chalk pipers' place, and the news says "The Chalk pipers have gone out of fashion.", just as they've grown from 38 to 56. Without the page, I saw that their patch is wiped too, and that they're back within a day as "Chalk sentinels".
- The same three releases broke the three-quarters rule within five days in 12 of 20 valleys, always at dawn. It also happened in 2 of the 40 that were left alone. To see it with no timing, open `?seed=13` and fast forward to the dawn of day 54. There 27 Amber lancers displace the Jade pilgrims, of whom a twin valley counts 29.

**4. The news can say that a fashion has gone while the notebook lists its name, with more wearers than before.** This is milder and rarer.
- Input: open `?seed=13`, release nothing, and fast forward to the morning of day 50, when the wind brings settlers at tick 53,190.
- Right: the settlers get a name other than that of the fashion which they displace, so that the news and the list agree.
- Seen: "Ruby jesters, 11 bitter, 83% feared" give way to "Ruby jesters, 60 bitter, 0% feared", and at that moment the news says "The Ruby jesters have gone out of fashion."
- It happened in 2 of the 60 valleys, and a viewer's release can do it too. The proof that no two fashions share a nickname still holds, since the two are never listed together.

### For the owner to decide

- **Should the hint fit a phone that's 320 wide?** With either release tool, its second line runs 12 pixels out of the toolbar, and lies under the title or the easel. It fits at 360.
- **Should a claim say how fast a bird grows hungry?** "A warning works" holds until hunger is over 80%, which takes about six seconds of patrol. In a scratch copy I made a bird starve at its first pang, so that no warning would protect anyone, and mind.stet still proved. README.md does say that growing hungry is only tested.
