# Borrowed Warning Colors

A valley where tasty butterflies shelter behind the patterns of bitter ones, until there are so many impostors that the birds start sampling again. Butterflies feed by day, roost with their apparent kind at night, and pass on slightly altered wings at dawn. Each fashion dyes the ground that it holds, and the dye wears into stripes where impostors abound, so you can watch the frontiers move.

It's written in Stet, and needs a browser that has WebGPU.

    stet run     # serves it at http://127.0.0.1:8080. Add ?seed=7 to get the same valley each time.
    stet prove
    stet test    # needs Chromium

## What you can do

- Paint a wing pattern, or borrow one from any butterfly or fashion.
- Tap the valley to release forty tasty butterflies in it, and follow their descendants. Or release bitter ones, and start a fashion of your own.
- Watch a bird, to see its last twelve meals, its hunger and its fear of your pattern.
- Unmask the tasty ones, read the census, pause or fast forward.
- Drag and zoom. With the valley focused, the arrows, + and - do that too, and Enter taps its middle.

## The rules

**A bird decides from markings, its hunger and its own meals, and can't see a taste.**
- Proved: two populations that differ only in taste give exactly the same sightings. Each sighting has its butterfly's true wings and place, and those are what the birds are shown.
- Proved: a bird fears just those wings that differ in at most seven panes from a bitter meal that it remembers. Closer wings never count as less alike.
- Proved: a bitter meal makes no wings look safer, and a tasty one makes none look riskier. The one exception is when it pushes out of a full memory a meal of the same taste that was more like those wings, which can't be so of the wings just bitten.
- Proved: a full bird would attack nothing, and a starving one anything. So would a hungry one that remembers nothing bitter.
- Proved: when a bird looks about, it chases the nearest butterfly in sight whose wings it would attack, and it starts no other chase. It snaps only at that one, by day and within reach, and bites it if it's still alive.
- Proved: a bird's meals are changed only by its own bite. That adds the true wings and taste once, and pushes out only the oldest of twelve meals.
- Proved: in its turn, a bird flies the same way and bites the same wings whatever the butterflies taste like, and whatever it remembers. Giving them other ids changes nothing either. Of two that are exactly as near, it takes the one that came first.
- Only tested: that no taste leaks through the rest of a tick. One test swaps every taste up to the first bite. Another follows experienced birds for a day, with new ids and every unbitten taste swapped. Taste does decide who survives a bite, how many children are born and whom the wind's impostors copy, and so who's there to be seen.
- Only tested: that birds look about often, catch up with their prey, and bite more gently what they fear.

**Identical wings always look equally risky.**
- Proved: birds with the same meals give the same wings the same risk, and make the same choice if they're equally hungry.

**Each population changes by exactly its releases and births minus its deaths.**
- Proved: the number of living bitter butterflies, and of tasty ones, always equals that population's releases and births minus its deaths. Each release, birth or death adds one to its own entry in the books, and changes no other.
- Proved: a butterfly keeps its wings, taste and cloud through every tick and release, and dies only of a bite or of old age.
- Proved: a child has its parent's taste and cloud, and wings that differ in at most one pane.
- Proved: the viewer's release adds exactly forty, as a new cloud with the given taste and wings. It's refused just if the crowd would pass 2,400, and then nothing in the valley changes.
- Only tested: that the page passes on the viewer's taste, pattern and place, and that the census shows the books.
- The first butterflies count as releases. So do the small flocks that the wind brings every few days, which keep an unattended valley changing.

A proof covers the calls that return. Some indexes and counters are only checked at run time, and would panic if they were out of range. No proof says that a tick makes anything happen.

Everything else is only tested, on a few seeds: feeding, roosting, brood sizes, that a good copy shelters its wearers, that birds sample more as impostors multiply, and that a valley stays lively for sixty days. So is a frontier's moving: a fashion spreads when impostors join it, and then loses ground to its rivals, unless the test keeps the birds from finding them out. Nothing guarantees that a population survives.

The picture isn't proved either. Page tests run a twin of the page's valley, and look in the picture for each kind of thing where the twin says that it should be. They use a software GPU, and the page hasn't been tried on a real one. Taps, drags, pinches and finger painting are tested with Chromium's simulated touch, and not on a real phone.

## The code

It's in site/src, and each folder uses only those above it in this list.

| Folder | What it has |
|-|-|
| rules/ | Wings, a bird's mind and the populations' books |
| life/ | The valley, which runs on the CPU. Start with valley.stet. Claims stand beside their code, except that those which compare two birds are in life/proofs/ |
| survey/ | Fashions, their map and the news, which watch the valley and never affect it |
| picture/ | The shaders and the camera |
| page/ | The easel, the tools and the notebook |

The page uses Stet's look, icons, tabs, dialog, toasts, tooltips, data table, gestures and zoom buttons. It leaves out `Zoomable`, which magnifies markup, where this canvas has to be drawn afresh at each zoom. It leaves out shortcuts too, since it has no keys but those of the focused control.
