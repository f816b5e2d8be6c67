# Borrowed Warning Colors

This is a living valley to watch and experiment with, in a browser. It shows how mimicry works, and why it fails. Birds learn to shun the wings of bitter butterflies, and tasty impostors shelter behind the same patterns, until there are so many that the birds start sampling again. You paint a bluff, release it, and see how long it lasts.

The butterflies feed by day, roost with their apparent kind at night, and pass on slightly altered wings at dawn. A day takes 36 seconds, in ticks of a thirtieth of a second. These words come up throughout:

- A **pattern** gives a color to each of the twelve **panes** of a butterfly's wings. You paint one on the **easel**.
- A **cloud** is a group of butterflies that were released together, with all their descendants. Each of yours starts with forty, and has a **story** in the notebook.
- A **fashion** is a pattern that many butterflies wear, exactly or nearly, such as the “Ruby heralds”. It dyes a **patch** of ground, and the dye wears into stripes where its own impostors abound.
- A **stray** is a cloud that you release and then take back.

## Run it, and try a bluff

The program is written in Stet. It needs a browser that has WebGPU, in a window at least 360 pixels wide.

    stet run

1. Open http://127.0.0.1:8080/?seed=1 and press Pause, at the top of the valley. A seed gives the same valley each time.
2. Click the Ruby heralds in the notebook. They're all bitter, and their pattern is now on your easel.
3. Tap the ruby patch in the middle of the valley. That releases your cloud, and the heralds' entry now counts 40 tasty.
4. Press Fast forward, and open “Your clouds”. Your impostors breed, and stripes spread over the patch. Usually between days 5 and 11, the news says “The birds have seen through the Ruby heralds.” The day depends on just when and where you tapped.

You can also release bitter butterflies to start a fashion, borrow any butterfly's wings, unmask the tasty ones, or watch a bird to see its meals, hunger and fear. Drag the valley to move it, and zoom to look closer. While it has the focus, the arrows, + and - do that too, and Enter taps the hoop in its middle. The page's field guide has more to try.

## The rules

### The valley and its birds

- A valley and its stories last for one visit. A reload keeps only the easel's pattern. Undo goes back through earlier patterns, until you reload or paint in another tab.
- A bird remembers its last twelve meals, so a meal in one pattern can push out its only lesson about another.
- Nothing stops a population from dying out, though the wind brings a small cloud every few days. Those clouds and the first, wild butterflies count as releases in the census.
- A release is refused if it would take the valley past 2,400 butterflies. Births can pass that limit, so taking a cloud back doesn't always make room for another.
- One spot takes any number of releases. If they're in several patterns, hundreds may sleep beside strangers, or not reach a roost by dawn.
- A rough copy gets a chance. An azure copy with two wrong panes, released among its models on day 2, is alive six days later in at least half of all valleys. An exact copy does best on average, and one with eight wrong panes is nearly always gone within two days.

### The tools and the map of fear

- Borrowing and watching take the nearest butterfly or bird, however far it is from the tap. A tie in distance goes to the first, and so does one between two nests.
- “Show where your pattern is feared” turns on a map, with a legend and a figure at each nest. Each place shows how much the bird that nests nearest fears the easel's pattern. The map agrees with the hint under the valley and with that bird's card, and follows every meal and brushstroke, even in a pause.
- While the map is on, the hint gives the fear under the pointer or a sliding finger, whatever the tool. A tap still uses the tool.

### Clouds and their stories

- A story has its cloud's books and a chart of its life. Its peak is the most that were alive after any tick. Its days are rounded down to a tenth, and stop at its last death. Its fear is what the hint said at your tap, even if that was in the forest and the cloud came down at the meadow's edge.
- A story also shows the painted wings and the commonest, and a tap puts either on the easel. The commonest have the most living wearers. A tie goes to those nearer the painting, and then to those with the oldest wearer. A dead cloud keeps the last that it had.
- The record is your longest-lasting tasty cloud, living or dead. It goes by the exact time, and a tie goes to the earlier release.
- A release opens its own story, and the open story's cloud is ringed in white. The notebook lists that cloud, the record, your latest twelve, and all your others that are alive.

### Fashions and the news

- The notebook and the patches follow eight fashions at a time. When all eight places are taken, a newcomer displaces only a fashion that's under three quarters of its size, with both counted at that moment.
- The news never says that a listed name has gone. A newcomer doesn't get the nickname, such as “heralds”, of any of the last five fashions to end.
- News never covers the watched bird's card or the zoom buttons, though on a phone it may cover the notebook. If there's no room for all of it, the oldest is cut off.

### Taking a cloud back

- **When you can.** Your cloud's story has a “Take back” button while the cloud is alive, until the story reads 1.0 days. A pause uses none of that time.
- **What goes.** The cloud leaves at once and for good, with its story, rings and ripple, and its seats in the night's roosts are free again. It can't hold the record, and the news never says that it died out. The census forgets its releases, births and deaths, so the books still balance.
- **What stays.** No other cloud loses a butterfly, and the easel, tool and pace don't change. Birds remember their meals, the stray's stripes fade as usual, and the census's chart keeps its past counts.
- **The other fashions.** A cloud is counted at once. But while it can be taken back, it doesn't change an older fashion's pattern, and a fashion that it starts takes no earlier butterfly from another. So a stray costs no earlier fashion its name or ground, unless it displaces it. The stray's own fashion goes with it, unless the butterflies that are left would start a like one, and then it keeps its name and ground.
- **A displaced fashion.** If you take a cloud straight back, the fashions' names, patterns, order, counts and patches are as they were, even if it displaced one, and there's no news of them. Once time has passed or another cloud has been released, a displaced fashion can only come back as a newcomer. That's also so if the stray only took the last free place, and a later crowd did the displacing.

## What's proved, and what's only tested

`stet prove` proves the claims for every input. `stet test` tries examples, and needs Chromium and a good many minutes.

### Proved

- **A bird can't see a taste.** It's shown only true wings and places. Changing the butterflies' tastes wouldn't change how it flies in its turn or which wings it bites, and it reads nothing into their serial numbers. Only its own bite changes its meals.
- **Identical wings look equally risky** to birds with the same meals. A bird fears just the wings within seven panes of a bitter meal that it remembers, and wings one or two panes off count as 95% to 99% alike.
- **Birds learn the right way.** A bitter meal never makes the bitten wings look safer, nor a tasty one riskier. That's so of other wings too, unless the bird has to forget a meal of the same taste that was more like them.
- **A warning works, and a bluff wears thin.** A bird that remembers some wings as bitter, and no similar ones as tasty, wouldn't attack them until its hunger is over 80%. With as many tasty meals in them as bitter meals in those or similar ones, it would at 50%. A full bird would attack nothing, and a starving one anything.
- **A bird chases the nearest butterfly in sight that it would attack.** It snaps only at that one, by day and within reach.
- **The books balance.** The living of each taste and cloud equal its releases and births minus its deaths, and the clouds add up to the census. Your release adds exactly forty, or changes nothing if that would pass 2,400.
- **A butterfly keeps its wings, taste and cloud,** and dies only of a bite or of old age. A child has its parent's taste and cloud, and differs in at most one pane.
- **Updating a story gives it its cloud's books, age and peak,** unless it has ended. Its days and the record follow the rules above, and the wings picked from its list are the most worn.
- **Taking back removes that cloud alone, and for good.** It happens just if the cloud is yours, alive and under a day old, and changes no bird, other butterfly or other cloud's books.
- **A cloud that's taken straight back leaves no trace** on the fashions, their patches or what the news has noted of them.
- **A fashion is only displaced by a crowd that has outgrown it,** by the three-quarters rule. The crowd is those that pass for no fashion and are within three panes of the newcomer's wings.
- **No two fashions share a nickname** at once. The names picked for the news as gone include none that's listed, and every other that has ended.
- **The figure worked out for each nest is that bird's own fear.**

### Only tested

- **No taste leaks through a tick in some other way,** as by the dice or by replacing a bird. The compiler does check that a tick calls the code that moves a bird, teaches it or makes it hungrier only in its turn. Taste decides who survives a bite, how many children are born and whom the wind's impostors copy, and so who's there to be seen.
- **The valley is lively.** A few seeds show that butterflies feed, roost and breed, and that birds look about, grow hungry, catch their prey and bite more gently what they fear. They also show how much fear and shelter a copy earns, that frontiers move as a bluff wears thin, and that all this lasts sixty days. No proof says that a tick makes anything move or breed.
- **The survey keeps the rest of its rules.** That covers starting and updating each story, its chart, first fear, list of wings and tie by age. It also covers which fashion a butterfly passes for, that a large crowd gets a place, the rest of the news, and what a stray leaves once time has passed or another cloud has come.
- **The page passes on what you do, and shows what happens.** That covers releases, the “Take back” button and what it clears away, the notebook, the hint and the map.
- **Looking never changes the valley.** The compiler lets only page/game.stet change it, by a tick, a release or a take-back. A test compares a watched valley with a twin that nobody looks at.
- **The picture is right.** Tests look for each kind of thing where a twin valley says that it should be. They use a software GPU and simulated touch, and nothing has been tried on a real GPU or phone. The empty parts of the gauges were only checked by eye.

No proof says that the page can't stop with an error, since some indexes and counters are only checked as it runs.

## The code

It's in site/src, and each folder uses only those above it in this list.

| Folder | What it has |
|-|-|
| rules/ | Wings, a bird's mind, and the books of the populations and their clouds |
| life/ | The valley, which runs on the CPU. Start with valley.stet |
| survey/ | The fashions, patches, fears, stories and news, which watch the valley and never affect it. Start with survey.stet |
| picture/ | The shaders and the camera |
| page/ | The easel, the tools and the notebook |

Claims stand beside their code, and functions that are only there to be proved are in life/proofs/ and survey/proofs/. Tests set up a valley with life/valley.fakes, drive it and its survey with survey/visit.tests, and drive the page with helpers.tests. saved/, at the top, records the type of the pattern that browsers keep, and `stet accept` writes it.

The page uses Stet's look, icons, tabs, dialog, toasts, tooltips, data table, gestures and zoom buttons. It leaves out `Zoomable`, which magnifies markup, where this canvas has to be drawn afresh at each zoom. A story's books are one sum, and so aren't a data table. It leaves out shortcuts too, since it has no keys but those of the focused control.
