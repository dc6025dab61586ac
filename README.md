# Pack a Sky Flower

Pack a firework by hand, and watch the packing open over a lake at night. The burst pushes each pellet outward by its place and its weight, so a packed heart opens into a heart. It's written in Stet, and needs a browser that has WebGPU.

    stet run      # serves it at http://127.0.0.1:8080
    stet prove
    stet test     # takes up to half an hour, since the pictures are drawn in software
    stet test --scripts    # also runs test/lost_gpu.py

## What you can do
- **Pack a shell.** Draw pellets freehand, mirrored or sixfold, or size a ring, a heart, a star or a flower of them. A pellet has three layers of color, a weight and a kind of spark. With a keyboard, Tab to the open shell, move by the arrows, and tap or hold Space.
- **Add dividers and smaller shells.** Each divider between the charge and a piece makes it light a third of a second later. Any shell in the rack fits inside another, up to three deep and 1,200 pieces in all. A shell holds 36 dividers. If the 1,200 or the 36 cuts a drag short, the page says so once, and keeps what fit.
- **Choose a smaller shell's fuse.** A short, medium or long one burns for 36, 66 or 100 ticks, at 60 a second, from when the flame reaches it. A shell on **together** opens 90 ticks after the burst of the shell that left the mortar, whatever its depth and the dividers in front of it. If its holder is still shut then, it opens one tick after that, as Help says. What's inside it counts from its own opening. The first show and "Surprise me" don't use that fuse.
- **Select** pieces and dividers. A tap adds one or takes it out, and a tap on nothing clears the selection. A drag from something selected moves the selection, and any other draws a box, which adds the pieces whose centers are in it and the dividers with both ends in it. "Select all" takes everything, and "Select alike" adds each pellet with the same colors, weight and sparks as a selected one. Undo, Redo, another tool, another shell on the bench, or any change to its packing but a rework clears the selection. A selected pellet is ringed in white, and all three of its layers show.
- **Rework the selection.** Move it, Turn it a quarter clockwise or Flip it left to right about the charge, or Remove it. Choose one layer's color, a weight or a kind of spark for its pellets, or a fuse for its shells. If the result would put anything outside the casing, overlap two pieces or have a divider twice, nothing changes, and the page says "There's no room there."
- **Open a nested shell,** when it's all that's selected. Every tool but "Surprise me" works on it, and changes no other. The 1,200 pieces and three deep count from the outermost shell, which is still the one that's fired and cued. A trail leads back out. An open shell is known by its place in its holder, and if Undo, Redo, Reset or another tab leaves no shell there, the bench goes back to the outermost one and a drag under way is dropped.
- **Copy the shell on the bench** to another slot, whose cues then fire the copy. It asks before replacing a shell that has anything in it. The name is the outermost shell's with " copy" added, cut to 16 characters.
- **Fire it.** Tap the sky. A lower burst is a smaller one. There's sound to turn on. A mouse fires as it's pressed. A finger or a pen fires as it lifts, aimed where it landed, unless it has strayed more than 8 pixels.
- **Set the wind,** from -8 to 8. It's part of the show. Reset puts it back to 1, and Shuffle and Clear leave it.
- **Make a show.** The timeline is 36 seconds long, holds 60 shells, and repeats. Tap it to add a shell, or record your taps on the sky, and drag to time and aim each one. A shell goes up once in the run that records it, even at 0 s and even if its cue is then moved later, unless the playhead is moved back. Once the playhead is at 36 s, a tap fires a shell but isn't recorded, and the page says so, until the show repeats or the playhead is moved back. If the sky gets very crowded, the show waits and taps are ignored.
- **Keep the poster.** Every spark marks a long exposure, which starts afresh with each run of the show. Give it a title, and save it as a PNG. The show doesn't repeat while the poster is open. If a save is cut short, as when the browser takes the GPU away, the page says "The picture couldn't be saved." once. It also says so if there's no poster because the GPU is away. Losing the GPU never stops a later poster from being saved.
- **Go back to the last whole show.** A run isn't whole if a move of the playhead skipped or repeated a cue, or if some of its picture was lost with the GPU. It can still be saved from "Exposing now", but when it ends, "Last whole show" stays as it was. Pausing, editing, firing by hand and any other move leave a run whole, and so does losing the GPU before the run's first spark. A move is judged by the timeline as it is at that moment.
- **Start over.** That begins a new run and a blank poster, as Shuffle and Reset do. Earlier shells burn out in the sky and count in the line of mass, but nothing of theirs is on the new poster or in its caption.
- **Scroll with a finger.** A swipe that scrolls the page never changes the show, the sky or the playhead, even if it begins on the sky, the wind's slider or the ruler. A tap or a sideways drag sets the wind or the time.

On a cue or its faint shell, and with Select or Divider, a press is a tap until it strays more than 3 pixels, or 8 for a finger or a pen, or until an arrow moves the tool. From then on it's a drag, even if it comes back. A tap chooses a cue without moving it, and packs no divider.

The browser keeps your shells, timeline and wind. The last 100 changes can be undone, where a drag, a held arrow, a renaming, a rework or a copy is one. Selecting, opening and a refused change are none.

Decided where the ticket on reworking is silent:
- Turn and Flip carry a nested shell to its new place, and don't turn or mirror what's inside it.
- What's chosen for a selection doesn't change what the other tools pack.
- With Select, a tap that misses by no more than 3 pixels, or 8 for a finger or a pen, takes the nearest thing, even from outside the casing. A box includes its edges.
- Another tab's change to a name, or to anything outside the shell on the bench, leaves the selection.
- Pressing the outermost shell in the rack leads back out to it. Adding or choosing one of its cues doesn't.
- If the nested shell that's being copied goes while the page is asking, nothing is copied, and the page says so.

## Limits
- One bad shell sets a whole saved show aside. The page says so, and has no way to bring it back.
- A tab that still runs the page from before the together fuse can't read a show that uses it. That tab says that it can't read the show or save, and the show comes to no harm.
- A browser that's killed may lose its last minute of saves.
- A divider whose end is exactly in line with a piece counts on one side only, so Flip can change when that piece lights. It does for six of Wheel's pellets.
- The posters are gone if the browser takes the GPU away, and after a reload.
- A right-click picks up a cue. If the browser's menu keeps the release, the cue follows the mouse until the next click.
- The playhead can't be moved back to the start of the second that it's in.
- The wind's thumb may jump under a finger until a scroll begins, though the wind doesn't change.

## The rules

The proofs cover the rules of packing, of the timeline and of burning, up to the sparks and bursts that the sky hands to the page. The page itself is only tested: what a tap, a drag or a button asks for, what's saved or undone, how fast time passes, where things are aimed and fly, and what's drawn.

Proved of the sky, for every input:
- **A pellet's whole-number mass equals the sparks that it has shed plus what's left.** The same goes for the whole sky: all the mass that was fired is in a mortar, in a shell or in a pellet, or has been shed as sparks. So an empty sky has shed it all. That the sky does empty is only tested.
- **Its colors appear from the outer layer inward.** A burning pellet sheds one spark on each tick. The first third of its sparks have its outer color, the next its middle one, and the last its core's. It stays in the sky until its last spark, and no longer.
- **A nested shell never opens before the one that holds it.** Each shell stays shut until it's due, bursts once, and lets out each of its pieces once. The shells among them are due at least a tick later.
- **Each divider between the charge and a piece holds up the flame by 20 ticks.** The delay for each is proved, and so is whether a divider crosses the line from the charge to the piece's center. Counting those dividers is only tested, as is one that has just its end on the line.
- **Each fuse keeps its time.** A shell on a short, medium or long one is due 36, 66 or 100 ticks after the flame reaches it. A shell on together is due 90 ticks after its own outermost shell bursts, however long that waited in its mortar. If its holder opens at 90 or later, it's due one tick after the holder.
- **Each spark belongs to the run in which its shell was fired,** however long the shell waited in its mortar. That includes the sparks of its rising comet and of the shells inside it. A new run puts nothing out, and nothing that was fired earlier belongs to it. That the poster takes just its own run's sparks and shells is only tested.

Proved of packing, for every input:
- **Pellets and nested shells stay inside the casing and never overlap.** A shell holds at most 1,200 of them, and is at most three deep. It has at most 36 dividers, each of which has a length, is inside the casing and is there once. A shell accepts any piece or divider that keeps to these rules of packing.
- **A rework changes all that's selected or nothing, and nothing else.** A move, a turn or a flip keeps every piece and divider, and the exact distances between the selected ones. A color, a weight, a spark or a fuse changes just that, and nothing inside a nested shell. A rework is refused only if the result would break a rule of packing. Remove leaves just what wasn't selected.
- **A choice of fuse never changes a shell's count of pieces or its mass,** so the shell has shed as many sparks once it has burned out.
- **However deep the edit, the outermost shell keeps the rules of packing.** An edit of a nested shell changes just that shell, and leaves the rest of the rack and the cues as they were. It's refused only if the outermost shell would have more than 1,200 pieces, or be more than three deep. That each tool stops at those limits is tested, and checked on every change.
- **A copy has the same packing as the shell that it was made from,** and leaves the other slots and the cues as they were. Its name is only tested.
- **A scoop takes just the pieces that it reaches,** and leaves the others as they were. The same goes for dividers, but finding which of those it reaches is only tested.

Proved of the timeline, for every input:
- **On each tick, the timeline fires just that tick's cues, once each, and moves on.** It leaves out one for each cue that's known to have been recorded in this run, since the playhead last went back. It waits instead only at its end, or while 3,000 or more pieces are in the mortars and the sky.
- **Recording a shell adds its cue, and gives the run neither more nor less to fire.** Keeping track of that cue when it's moved, removed or brought back is only tested.
- **A run remembers any move of the playhead that skips or repeats a cue,** and no other move. That such a run isn't kept as "Last whole show" is only tested.
- **Moving or removing a cue loses no cue that differs from it,** even if Undo or another tab has changed the timeline since it was chosen.

Checked at run time:
- A saved show is checked as it's read, against the rules above for a shell, the rack's size, the timeline's limits and the wind's, which is a whole number from -8 to 8. If it breaks one, the page says so and opens the first show in its place, and the browser keeps the old text as "show.unread" at the next save.
- A run becomes "Last whole show" only if its poster has counted as many sparks as the mass that was fired in it.
- An aim is within a mortar's reach, which is 4 to 156 across and 16 to 66 down, on a stage of 160 by 100. One that was saved before aims had bounds moves to the nearest place in reach.
- A show that was saved without a wind opens with all that it had, and a wind of 1.

Only tested:
- A shell bursts at the top of its flight, where it was aimed. Pellets of one weight keep their packed shape, heavy ones fall short and droop more, a nested burst is smaller, and the wind carries them all.
- Each cue fires once in a run, and a full sky ignores a shot. The times of bursts and the times and colors of sparks are compared with a plain model.
- The first show and "Surprise me" don't use together, and a shell that was saved before that fuse opens as it was.
- Recording stops at 36 s, however a shell is fired, and goes on when the playhead is back on the timeline.
- The tools, the timeline and the wind, by pointer and by keyboard, and undo and saving, also with a second tab.
- Telling a tap from a drag, by mouse and by finger.
- A swipe that scrolls changes nothing, in Chromium's emulation of a phone. No real phone or pen has been tried.
- Selecting and moving by mouse, finger and keyboard, what clears a selection, opening a shell and going back out, and the message for a drag that the 1,200 cuts short. The bench, with its row of fuses, fits a screen that's 320 pixels wide.
- The pictures. Tests read pixels for pellets and their colors, sparks, fuses, flashes, smoke, the scenery, the open shell, its selection, the layers of a selected pellet and the poster. They run on Chromium's software GPU, so the frame rate on a real one hasn't been measured.
- Losing the GPU at each point of a save. test/lost_gpu.py crashes a real Chromium's, and needs Python.
- Sound plays without an error. Nobody has listened to it.

## The code
It's in site/src. app.stet runs the frames.

| Folder | What's in it |
|-|-|
| rules | Pellets, shells, selections, fuses and the show, in whole numbers. Start here. |
| flight | Motion, the stars and rockets in the air, and playing the timeline |
| packing | Outlines, the bench's tools and gestures, and the ready-made and random designs |
| draw | The shaders. Pellets move on the CPU, and each spark is sent to the GPU once. |
| page | The views and their state |

It uses Stet's look, icons, dialog, tabs, menus, toasts, tooltips, shortcuts and extra/undo. It leaves extra/sortable, since cues have a time and a height and not an order, and extra/panes and extra/zoomable, since the layout has to stack on a phone and the poster is always shown whole.
