# Pack a Sky Flower

This is a toy for anyone who loves fireworks. You pack a round shell with colored pellets, and watch it open over a lake at night. The burst pushes each pellet outward by its place and its weight, so a packed heart opens into a heart. You can put your shells on a timeline, and save the whole show as a long-exposure poster.

## Run it

The program is a web page that's written in Stet, and it needs a browser that has WebGPU. Run `stet run`, and open http://127.0.0.1:8080. The first show begins to play. The bench has one shell lying open, and under the sky are the rack of twelve shells and the timeline.

To make a show of your own:

1. Press "Clear" to empty the timeline, and choose "Your own" in the rack.
2. Take the "Ring of pellets" tool, which is the circle. Press in the open shell, drag out past its wall, and let go. The bench says "56 pieces · mass 8,064".
3. Press "Fire", and the ring opens over the lake.
4. Click the timeline below "5 s". That adds a cue, which fires your shell at that time.
5. Press "Start over", then "Poster", and choose "Exposing now". About ten seconds later, the caption settles at "1 shell and 8,160 sparks in one exposure". Each unit of mass has become a spark, and the comet that marks the shell's way up has added 96.
6. Press "Save as a picture" to download the poster.

## What is proved, and what is only tested

The rules of packing, of burning and of playing the timeline are proved for every input, up to the sparks and bursts that the sky hands to the page. They include the three that the toy is built on, about a pellet's mass, the order of its colors and the order in which nested shells open.

The page itself is only tested. That covers what a tap, a drag or a button asks for, what's saved or undone, how fast time passes, where things are aimed and fly, and what's drawn. Below, each subject lists what's **proved** of it. Its other rules are only tested, unless they say that they're checked as the program runs.

    stet prove
    stet test              # takes 10 to 40 minutes, since the pictures are drawn in software
    stet test --scripts    # also runs test/lost_gpu.py, which needs Python

The tests read pixels for pellets and their colors, sparks, fuses, flashes, smoke, the scenery, the open shell, its selection and the poster. They compare the times of bursts, and the times and colors of sparks, with a plain model. test/lost_gpu.py crashes a real Chromium's GPU at each point of a save.

The tests use Chromium's software GPU and its emulation of a phone. So the frame rate on a real GPU hasn't been measured, and no real phone or pen has been tried. The sound plays without an error, but nobody has listened to it.

## The rules

Time is counted in ticks, and there are 60 in a second. A piece is a pellet or a smaller shell.

### Packing a shell

You can draw pellets freehand, mirrored or sixfold, or size a ring, a heart, a star or a flower of them. A pellet has three layers of color, a weight and a kind of spark. You can also add dividers, pack any shell of the rack inside another, and scoop things out. With a keyboard, Tab to the open shell, move by the arrows, and tap or hold Space. The bench fits a screen that's 320 pixels wide.

If the limit on pieces or on dividers cuts a drag short, the page says so once, and keeps what fit.

Proved:
- Pieces stay inside the casing and never overlap. A shell holds at most 1,200 of them, and is at most three deep.
- A shell has at most 36 dividers. Each has a length, is inside the casing and is there once.
- A shell accepts any piece or divider that keeps to those rules of packing.
- A scoop takes just the pieces that it reaches. The same goes for dividers, but finding which of those it reaches is only tested.

### Selecting and reworking

With the Select tool, a tap adds a piece or a divider to the selection, or takes it out. A tap on nothing clears the selection. A drag from something that's selected moves the selection, and any other drag draws a box. That adds the pieces whose centers are in it and the dividers with both ends in it, and it includes its edges. "Select all" takes everything, and "Select alike" adds each pellet with the same colors, weight and sparks as a selected one. A selected pellet is ringed in white, and all three of its layers show.

The selection is cleared by Undo, Redo, another tool, another shell on the bench, or any change to its packing but a rework. Another tab's change to a name, or to anything outside the shell on the bench, doesn't clear it.

To rework the selection, move it, Turn it a quarter clockwise or Flip it left to right about the charge, or Remove it. Turn and Flip carry a nested shell to its new place, and don't turn or mirror what's inside it. You can also choose one layer's color, a weight or a kind of spark for the selected pellets, or a fuse for the selected shells. Such a choice doesn't change what the other tools pack. If a rework is refused, the page says "There's no room there."

Proved:
- A rework changes all that's selected or nothing, and nothing else. It's refused only if the result would break a rule of packing.
- A move, a turn or a flip keeps every piece and divider, and the exact distances between the selected ones.
- A color, a weight, a spark or a fuse changes just that, and nothing inside a nested shell.
- A choice of fuse never changes a shell's count of pieces or its mass.
- Remove leaves just what wasn't selected.

### Working inside a nested shell

When one nested shell is all that's selected, "Open" puts it on the bench, where every tool but "Surprise me" works on it. The outermost shell is still the one that's fired and cued. A trail leads back out, and so does pressing the outermost shell in the rack. Adding or choosing one of its cues doesn't.

The shell on the bench is known by its place in its holder. If Undo, Redo, Reset or another tab leaves no shell there, the bench goes back to the outermost one, and a drag that's under way is dropped.

Proved:
- An edit of a nested shell changes just that shell, and nothing else in the rack or among the cues.
- The limits count from the outermost shell, which keeps the rules of packing however deep the edit is. An edit is refused only if that shell would have too many pieces or be too deep. That each tool stops at those limits is tested, and checked on every change.

### Copying a shell

"Copy to…" puts the shell on the bench in another slot, whose cues then fire the copy. The page asks before it replaces a shell that has anything in it. If a nested shell goes while the page is asking about its copy, nothing is copied, and the page says so. The copy's name is the outermost shell's with " copy" added, cut to 16 characters.

Proved:
- A copy has the same packing as the shell that it was made from, and changes no other slot and no cue.

### Firing and burning

Tap the sky to fire the shell on the bench. It bursts at the top of its flight, where it was aimed. A lower burst is a smaller one, and so is a nested shell's. Pellets of one weight keep their packed shape, and heavy ones fall short and droop more. There's sound to turn on.

The wind carries them all. It's a whole number from -8 to 8, and is part of the show. Reset puts it back to 1, and Shuffle and Clear don't change it.

An aim is kept within a mortar's reach, which is checked as the program runs. That's 4 to 156 across and 16 to 66 down, on a stage of 160 by 100. The sky is full while 3,000 or more pieces are in it and in the mortars, and a shot by hand is then ignored.

Proved:
- A pellet's whole-number mass equals the sparks that it has shed plus what's left.
- All the mass that was fired is in a mortar, in a shell or in a pellet, or has been shed as sparks. So an empty sky has shed it all. That the sky does empty is only tested.
- A pellet's colors appear from the outer layer inward. The first third of its sparks have its outer color, the next its middle one, and the last its core's.
- A burning pellet sheds one spark on each tick. It stays in the sky until its last spark, and no longer.

### Dividers and fuses

A smaller shell has a short, medium, long or together fuse. The first show and "Surprise me" use just the first three.

Proved:
- A nested shell never opens before the one that holds it. Each shell stays shut until it's due, bursts once, and lets out each of its pieces once. The shells among them are due at least a tick later.
- Each divider between the charge and a piece holds up the flame by 20 ticks, which is a third of a second. Whether a divider crosses the line from the charge to the piece's center is proved too. Counting those dividers is only tested, as is one that has just its end on the line.
- A shell on a short, medium or long fuse is due 36, 66 or 100 ticks after the flame reaches it. The flame sets out when its holder opens.
- A shell on together is due 90 ticks after its own outermost shell bursts, whatever its depth and the dividers in front of it, and however long that shell waited in its mortar. If its holder opens at 90 or later, it's due one tick after the holder.

### The timeline

The timeline is 36 seconds long, holds 60 cues, and repeats. One playing of it is a run, in which each cue fires once. Tap the timeline to add a cue, and drag the cue or its faint shell in the sky to time and aim it.

With Record on, each shell that you fire goes on the timeline. It goes up once in that run, even if its cue is then moved later, unless the playhead is moved back. Once the playhead is at 36 s, a shell is fired but not recorded, and the page says so, until the show repeats or the playhead is moved back.

Proved:
- On each tick, the timeline fires just that tick's cues, once each, and moves on. It leaves out those that it knows were recorded in this run. It waits instead only at its end, or while the sky is full.
- Recording a shell adds its cue, and gives the run neither more nor less to fire, even at 0 s. Keeping track of that cue when it's moved, removed or brought back is only tested.
- Moving or removing a cue loses no cue that differs from it, even if Undo or another tab has changed the timeline since it was chosen.

### The poster

Every spark of a run marks a long exposure, which you can give a title and save as a PNG. The show doesn't repeat while the poster is open. "Start over", Shuffle and Reset each begin a new run and a blank poster. Earlier shells burn out in the sky and count in the line of mass, but nothing of theirs is on the new poster or in its caption.

When a whole run ends, its poster becomes "Last whole show". A run isn't whole if a move of the playhead skipped or repeated a cue, as the timeline was at that moment. Nor is it whole if its poster is blank, or has counted fewer sparks than the mass that was fired in it, as when some of its picture is lost with the GPU. That's checked at the end of every run. Pausing, editing, firing by hand and any other move leave a run whole, and so does losing the GPU before its first spark. A run that isn't whole can still be saved from "Exposing now".

If a save is cut short, or there's no poster because the GPU is away, the page says "The picture couldn't be saved." once. Losing the GPU never stops a later poster from being saved.

Proved:
- Each spark belongs to the run in which its shell was fired, however long the shell waited in its mortar. That includes the sparks of its rising comet and of the shells inside it. That the poster takes just its own run's sparks and shells is only tested.
- A new run puts nothing out, and nothing that was fired earlier belongs to it.
- A run remembers any move of the playhead that skips or repeats a cue, and no other move. That such a run isn't kept is only tested.

### Taps, drags and swipes

A hand may wobble by 3 pixels with a mouse, and by 8 with a finger or a pen. On a cue or its faint shell, and with Select or Divider, a press is a tap until it strays farther than that, or until an arrow moves the tool. From then on it's a drag, even if it comes back. A tap chooses a cue without moving it, and packs no divider. With Select, a tap that misses by no more than a wobble takes the nearest thing, even from outside the casing.

On the sky, a mouse fires as it's pressed. A finger or a pen fires as it lifts, aimed where it landed, unless it has strayed.

A swipe that scrolls the page never changes the show, the sky or the playhead, even if it begins on the sky, the wind's slider or the ruler. A tap or a sideways drag sets the wind or the time.

### Saving and undoing

The browser keeps your shells, timeline, wind and title. The last 100 changes can be undone, where a drag, a held arrow, a renaming, a rework or a copy is one. Selecting, opening a nested shell and a refused change are none. Two tabs keep each other's changes, and neither can undo the other's.

A saved show is checked as it's read, against the rules of packing, the rack's size and the limits of the timeline and the wind. If it breaks one, the page says so and opens the first show in its place. At the next save, the browser keeps the old text as "show.unread".

An older save still opens with all that it had. If it has no wind, it gets a wind of 1. If it's from before aims had bounds, an aim that's out of reach moves to the nearest place in reach.

## Limits
- One bad shell sets a whole saved show aside, and the page has no way to bring it back.
- A tab that still runs the page from before the together fuse can't read a show that uses it. That tab says that it can't read the show or save, and the show comes to no harm.
- A browser that's killed may lose its last minute of saves.
- A divider whose end is exactly in line with a piece counts on one side only, so Flip can change when that piece lights. It does for six of Wheel's pellets.
- The posters are gone if the browser takes the GPU away, and after a reload.
- A right-click picks up a cue. If the browser's menu keeps the release, the cue follows the mouse until the next click.
- The playhead can't be moved back to the start of the second that it's in.
- The wind's thumb may jump under a finger until a scroll begins, though the wind doesn't change.

## The code
The code is in site/src, where app.stet runs the frames.

| Folder | What's in it |
|-|-|
| rules | Pellets, shells, selections, fuses and the show, in whole numbers. Start here. |
| flight | Motion, the stars and rockets in the air, and playing the timeline |
| packing | Outlines, the bench's tools, drafts and gestures, and the ready-made and random designs |
| draw | The shaders. Pellets move on the CPU, and each spark is sent to the GPU once. |
| page | The views and their state |
| testing | The helpers that the tests share |

The page uses Stet's look, icons, dialog, tabs, menus, toasts, tooltips, shortcuts and extra/undo. It doesn't use extra/sortable, since cues have a time and a height and not an order. Nor does it use extra/panes or extra/zoomable, since the layout has to stack on a phone and the poster is always shown whole.
