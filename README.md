# Borrowed Warning Colors

A valley where tasty butterflies shelter behind the patterns of bitter ones, until there are so many impostors that the birds start sampling again. Butterflies feed by day, roost with their apparent kind at night, and pass on slightly altered wings at dawn. Each fashion dyes the ground that it holds, and the dye wears into stripes where impostors abound, so you can watch the frontiers move.

It's written in Stet, and needs a browser that has WebGPU.

    stet run     # serves it at http://127.0.0.1:8080. Add ?seed=7 to get the same valley each time.
    stet prove
    stet test    # needs Chromium

## What you can do

- Paint a wing pattern, or borrow one from any butterfly or fashion.
- Tap the valley to release forty tasty butterflies in it, and follow their descendants. Or release bitter ones, and start a fashion of your own.
- Watch a bird, to see its last twelve meals, its hunger and its fear of your pattern.
- Unmask the tasty ones, read the census, pause or fast forward.
- Drag and zoom. With the valley focused, the arrows, + and - do that too, and Enter taps its middle.

## The rules

**A bird decides from markings, its hunger and its own meals, and can't see a taste.**
- Proved: two populations that differ only in taste give exactly the same sightings, and each sighting has its butterfly's true wings.
- Proved: a bird fears just those wings that have some likeness to a bitter meal that it remembers. Apart from what it pushes out of memory, a bitter meal makes no wings look safer, and a tasty one makes none look riskier. Closer wings never count as less alike.
- Proved: a full bird would attack nothing, and a starving one anything. So would a hungry one that remembers nothing bitter.
- Proved: a bite teaches the bird the true wings and taste of what it bit.
- Only tested: that the hunt acts on those judgments, and that only the biter learns. The hunting code is handed sightings and no butterflies, and a test swaps every taste and finds that no bird flies differently up to the first bite.

**Identical wings always look equally risky.**
- Proved: birds with the same meals give the same wings the same risk, and make the same choice if they're equally hungry.

**Each population changes by exactly its releases and births minus its deaths.**
- Proved: the number of living bitter butterflies, and of tasty ones, always equals that population's releases and births minus its deaths. Each release, birth or death adds one to its own entry in the books, and changes no other.
- Proved: a child has its parent's taste, and wings that differ in at most one pane.
- The first butterflies count as releases. So do the small flocks that the wind brings every few days, which keep an unattended valley changing. The viewer can't release into a crowd that would pass 2,400.

Everything else is only tested, on a few seeds: feeding, roosting, brood sizes, that a good copy shelters its wearers, that birds sample more as impostors multiply, and that a valley stays lively for sixty days. Nothing guarantees that a population survives.

The picture isn't proved either. Page tests run a twin of the page's valley, and look in the picture for each kind of thing where the twin says that it should be. They use a software GPU, and the page hasn't been tried on a real one.

## The code

It's in site/src, and each folder uses only those above it in this list.

| Folder | What it has |
|-|-|
| rules/ | Wings, a bird's mind and the populations' books, with all of the claims |
| life/ | The valley, which runs on the CPU. Start with valley.stet |
| survey/ | Fashions, their map and the news, which watch the valley and never affect it |
| picture/ | The shaders and the camera |
| page/ | The easel, the tools and the notebook |

The page uses Stet's look, icons, tabs, dialog, toasts, tooltips, data table, gestures and zoom buttons. It leaves out `Zoomable`, which magnifies markup, where this canvas has to be drawn afresh at each zoom. It leaves out shortcuts too, since it has no keys but those of the focused control.
