# Borrowed Warning Colors

A valley where tasty butterflies shelter behind the patterns of bitter ones, until there are so many impostors that the birds start sampling again. Butterflies feed by day, roost with their apparent kind at night, and pass on slightly altered wings at dawn. Each fashion dyes the ground that it holds, and the dye wears into stripes where its own impostors abound, so you can watch the frontiers move.

It's written in Stet, and needs a browser that has WebGPU. The page is made for widths from 360 pixels.

    stet run     # serves it at http://127.0.0.1:8080. Add ?seed=7 to get the same valley each time.
    stet prove
    stet test    # needs Chromium

## What you can do

- Paint a wing pattern, or borrow one from any butterfly or fashion. The browser keeps it, and Undo goes back through those before it, until you reload or paint in another tab.
- Show where your pattern is feared. The map has a legend, and a figure at each nest. While it's on, the hint gives the fear under the pointer or a sliding finger, whatever the tool.
- Tap the valley to release forty tasty butterflies in it, and follow their descendants. Or release bitter ones, and start a fashion of your own.
- Read a cloud's story: its books, a chart of its life, its peak, its days, how feared it was at first, and its painted wings beside its commonest. Tap either to put it on the easel. The marked cloud's story is the open one, so a release opens its own.
- Undo a stray release with “Take back” in its story, until that reads 1.0 days. The easel, the tool and the pace stay as they are.
- Watch a bird, to see its last twelve meals, its hunger and its fear of your pattern.
- Unmask the tasty ones, read the census, pause or fast forward.
- Drag and zoom. With the valley focused, the arrows, + and - do that too, and Enter taps its middle, where a hoop shows the aim.

Borrowing and watching take the nearest butterfly or bird, however far it is from the tap. The notebook and the patches follow eight fashions at a time, and a newcomer displaces only one that's under three quarters of its size, with both counted at that moment. The notebook lists every cloud of yours that's alive, and the latest twelve even if they aren't. It also keeps the record, and the cloud whose story is open.

## The rules

- **A bird forgets its oldest meal.** It keeps twelve, so a bitter meal in one pattern can push out its only lesson about another.
- **A valley, with its stories, lasts for one visit.** A reload starts a new one, and only the easel's pattern is kept.
- **A tie in distance goes to the first,** whether it's between two butterflies or two nests.
- **A population may die out.** Nothing prevents it, though the wind brings more.
- **A crowded spot refuses nothing, and may sleep badly.** One spot takes releases up to the valley's limit of 2,400. If they're of several patterns, hundreds then sleep beside strangers or don't reach a roost by dawn. Births can pass 2,400, so taking a cloud back doesn't always make room for another.
- **A rough copy gets a chance.** An azure copy with two wrong panes, released among its models on day 2, is alive six days later in at least half of all valleys. An exact copy does best on average, and one with eight wrong panes is nearly always gone within two days.
- **The map of fear** shows, at each place, how much the bird that nests nearest fears the easel's pattern. It gives the same figure as the hint and that bird's card, and follows every meal and every change at the easel, even while paused.
- **A story counts a cloud and all its descendants.** Its peak is the most that were alive after any tick. Its days are rounded down to a tenth, and stop at its last death. Its fear is what the hint said at the tap that released it, even if that was in the forest and the cloud came down at the meadow's edge.
- **A cloud's commonest wings** are those with the most living wearers. A tie goes to the wings nearer the painting, and then to those with the oldest wearer. A dead cloud keeps the last that it had.
- **The record** is the viewer's longest-lasting tasty cloud, living or dead. It goes by the exact time, not the rounded days, and a tie goes to the earlier release.
- **A cloud can be taken back** if it's the viewer's, it's alive and its story doesn't yet read 1.0 days. That's the valley's time, so a pause uses none of it. The cloud and its descendants leave at once, with their story, rings and ripple, and their seats in the night's roosts are free again. No other cloud loses a butterfly. It never comes back, in the valley, in the list or as the record, and the news never says that it died out.
- **The census forgets a cloud that's taken back.** Its births and deaths go with its forty, so the books still balance. What it did meanwhile stays done: birds remember their meals, its stripes fade as usual, and the census's chart keeps its past counts.
- **A cloud that's taken straight back leaves no trace on the fashions.** Their names, patterns, order, counts and patches are as they were, even if it displaced one, and there's no news of them. Once time has passed or another cloud has been released, a displaced fashion can only come back as a newcomer. That's also so if the stray only took the last free place, and a later crowd did the displacing.
- **A stray costs no earlier fashion its name or ground,** unless it displaces it. A cloud is counted at once, but while it can be taken back it doesn't change an older fashion's pattern, and a fashion that it starts takes no earlier butterfly from another.
- **A stray's fashion goes with it,** unless the butterflies that are left would start a like one. Then it keeps its name and ground.
- **The news never says that a listed name has gone.** A newcomer doesn't get the nickname, such as “jesters”, of any of the last five fashions to end.
- **News never covers** the watched bird's card or the zoom buttons. If a window has no room for all of it, the oldest is cut off. On a phone, it may cover the notebook.

## What's proved and what's tested

**A bird decides from markings, its hunger and its own meals, and can't see a taste.**
- Proved: two populations that differ only in taste give exactly the same sightings. Each sighting has its butterfly's true wings and place, and those are what the birds are shown.
- Proved: two patterns count as similar just if they differ in at most seven panes. A bird fears just the wings that are similar to a bitter meal that it remembers.
- A close copy is feared almost as much as its model. It's proved that wings one or two panes off count as 95% to 99% alike, and that closer wings never count as less alike. How much fear that likeness earns them is only tested.
- Proved: a bitter meal never makes the bitten wings look safer, and a tasty one never makes them look riskier. That's so of all other wings too, unless the bird has to forget a meal of the same taste that was more like them.
- Proved: a full bird would attack nothing, and a starving one anything. So would a hungry one that remembers nothing bitter.
- Proved: a warning works. A bird that remembers some wings as bitter, and no similar ones as tasty, wouldn't attack them until its hunger is over 80%.
- Proved: a bluff wears thin. If a bird remembers as many tasty meals in some wings as bitter meals in those or similar ones, it would attack them once its hunger is 50%.
- Proved: when a bird looks about, it chases the nearest butterfly in sight whose wings it would attack, and it starts no other chase. It snaps only at that one, by day and within reach, and bites it if it's still alive.
- Proved: a bird's meals are changed only by its own bite. That adds the true wings and taste once, and pushes out only the oldest of twelve meals.
- Proved: each bird has one turn in a tick, which is a thirtieth of a second. Changing the butterflies' tastes wouldn't change how it flies in that turn, or which wings it bites. Nor can it guess a taste from a butterfly's serial number.
- The compiler checks that a tick calls the code that moves a bird, teaches it or makes it hungrier only in a bird's turn.
- Only tested: that no taste leaks through a tick in some other way, as by the dice or by replacing a bird. One test swaps every taste up to the first bite. Another follows experienced birds for a day, with new serial numbers and every unbitten taste swapped. Taste does decide who survives a bite, how many children are born and whom the wind's impostors copy, and so who's there to be seen.
- Only tested: that birds look about often, grow hungry, catch up with their prey, and bite more gently what they fear.

**Identical wings always look equally risky.**
- Proved: birds with the same meals give the same wings the same risk, and make the same choice if they're equally hungry.

**Each population changes by exactly its releases and births minus its deaths.**
- Proved: the number of living bitter butterflies, and of tasty ones, always equals that population's releases and births minus its deaths. Each release, birth or death adds one to its own entry in the books, and changes no other. A cloud that's taken back is struck from the books, as if it had never been released.
- Proved: as time passes, the count of releases only grows when a new cloud arrives, by that cloud's size and under its taste.
- Proved: a butterfly keeps its wings, taste and cloud through every tick and release, and those only remove it if it dies of a bite or of old age.
- Proved: a child has its parent's taste and cloud, and wings that differ in at most one pane.
- Proved: the viewer's release adds exactly forty, as a new cloud with the given taste and wings. It's refused just if the crowd would pass 2,400, and then nothing in the valley changes.
- Only tested: that the page passes on the viewer's taste, pattern and place, and that the census shows the books.
- The first butterflies count as releases. So do the small flocks that the wind brings every few days, which keep an unattended valley changing.

**Every cloud's living equal its releases and births minus its deaths, and the clouds add up to the census.**
- Proved: that's so of every cloud, whether it's the viewer's, the wind's or the wild butterflies', and together they add up to each entry of each taste's books. A release, birth or death is entered under its own cloud and no other, and a bite that's survived enters nothing.
- Proved: updating a story gives it its cloud's books and age, and raises its peak to the number alive if that's more. An update loses no story, and changes none that has ended. Days are rounded down to a tenth.
- A cloud's commonest wings are its most worn. Picking them from a list is proved, with a tie going to those nearest the painting. Making that list, and the tie that goes to the oldest wearer, are only tested.
- Proved: the record is the tasty story that has lasted longest, and a tie goes to the earlier story.
- Only tested: that each of the viewer's clouds gets a story, and that it's updated after every tick and release. So are its chart, how feared it was at first, the news, and what the notebook shows.

**Taking a cloud back removes that cloud alone, and for good.**
- Proved: the valley takes a cloud back just if it's the viewer's, has a living butterfly and is less than a day old. Otherwise nothing in the valley changes.
- Proved: all of that cloud's butterflies go, and every other stays just as it was, whatever it wears and wherever it is. No bird changes, and no time passes.
- Proved: the cloud's ledger is left blank, each taste's books lose just what was in it, and no other cloud's ledger changes.
- Proved: no later tick or release gives that cloud a butterfly.
- Its story goes, so it can't hold the record. It's proved that dropping that story drops no other, and that it's never started again. That the button drops it is only tested.
- Only tested: that the button shows when it should, and what then becomes of the list of clouds, the rings, the roosts' seats and the news.

**Fashions keep their names and ground.**
- Proved: releasing any cloud and taking it straight back leaves the fashions, their patches and what the news has noted of them exactly as they were. That the page reports each release and take-back to the survey is only tested.
- Proved: a newcomer only displaces a fashion whose living wearers are under three quarters of its own crowd, which is those that pass for no fashion and are within three panes of its wings. Which fashion a butterfly passes for, and that a large enough crowd does get a place, are only tested.
- Proved: no two fashions share a nickname at the same time.
- Proved: the names that are picked for the news as gone include none that's listed, and every other that has ended. Their wording is only tested, and so is that a name doesn't come back while its notice is showing.
- Only tested: what a stray leaves once time has passed or another cloud has come. Drawn valleys are compared with a survey that never sees the stray.

**Looking at the map or a story never changes what happens in the valley.**
- This isn't proved. The compiler lets only page/game.stet change the valley, and all that it offers is a tick, a release and taking a cloud back. A tap still uses your tool while the map is on.
- Only tested: on a phone with the map on and a story open, a valley reaches day 10 with the same census as a twin that nobody looks at.
- Proved: the figure worked out for each nest is that bird's own fear, which is 0% if it remembers nothing bitter. That the map follows the easel, draws those figures and agrees with the hint is only tested.

No proof says that the page can't stop with an error, since some indexes and counters are only checked as it runs. No proof says that a tick makes any butterfly move or breed.

Everything else is only tested, on a few seeds: feeding, roosting, brood sizes, that a good copy shelters its wearers, how long rough copies last in twelve valleys, that birds sample more as impostors multiply, and that a valley stays lively for sixty days. So is a frontier's moving: a fashion spreads when impostors join it, and then loses ground to its rivals, unless the test keeps the birds from finding them out.

The picture isn't proved either, and the empty parts of the gauges were only checked by eye. Page tests run a twin of the page's valley, and look in the picture for each kind of thing where the twin says that it should be. They use a software GPU, and the page hasn't been tried on a real one. Taps, drags, pinches and finger painting are tested with Chromium's simulated touch, and not on a real phone.

## The code

It's in site/src, and each folder uses only those above it in this list.

| Folder | What it has |
|-|-|
| rules/ | Wings, a bird's mind and the books of the populations and their clouds |
| life/ | The valley, which runs on the CPU. Start with valley.stet. Claims stand beside their code, except that those which compare two birds are in life/proofs/ |
| survey/ | Fashions and their patches, the birds' fears, the clouds' stories and the news, which watch the valley and never affect it |
| picture/ | The shaders and the camera |
| page/ | The easel, the tools and the notebook |

saved/, at the top, records the type of the pattern that browsers keep. `stet accept` writes it.

The page uses Stet's look, icons, tabs, dialog, toasts, tooltips, data table, gestures and zoom buttons. It leaves out `Zoomable`, which magnifies markup, where this canvas has to be drawn afresh at each zoom. A story's books are one sum, and so aren't a data table. It leaves out shortcuts too, since it has no keys but those of the focused control.
