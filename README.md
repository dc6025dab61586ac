# Pack a Sky Flower

Pack a firework by hand, and watch the packing open over a lake at night. The burst pushes each pellet outward by its place and its weight, so a packed heart opens into a heart. It's written in Stet, and needs a browser that has WebGPU.

    stet run      # serves it at http://127.0.0.1:8080
    stet prove
    stet test     # takes some minutes, since the pictures are drawn in software

## What you can do
- **Pack a shell.** Draw pellets freehand, mirrored or sixfold, or size a ring, a heart, a star or a flower of them. A pellet has three layers of color, a weight and a kind of spark.
- **Add dividers and smaller shells.** Each divider between the charge and a piece makes it light a third of a second later. Any shell in the rack fits inside another, up to three deep and 1,200 pieces in all.
- **Fire it.** Tap the sky. A lower burst is a smaller one. There's wind to set, and sound to turn on.
- **Make a show.** The timeline is 36 seconds long, holds 60 shells, and repeats. Tap it to add a shell, or record your taps on the sky, and drag to time and aim each one. If the sky gets very crowded, the show waits and taps are ignored.
- **Keep the poster.** Every spark marks a long exposure, which starts afresh with each run of the show. Give it a title, and save it as a PNG.

The browser keeps your shells and timeline, and changes can be undone. Exposures are gone after a reload.

## The rules

Proved, for every input:
- **A pellet's whole-number mass equals the sparks that it has shed plus what's left.** The same sum holds over all the pellets that have been set loose in the sky, and each tick hands out exactly as many sparks as it takes from them.
- **Its colors appear from the outer layer inward.** Each spark has the color of the layer on the surface, each layer is a third of the mass, and the fire never skips a layer or goes back to one.
- **A nested shell never opens before the one that holds it.** A lit shell gives up nothing before it's due. Then it gives up every piece as it was packed, and each shell among them is due strictly later. That the sky tells it the true time, and scatters all that comes out, is only tested.
- **Pellets and nested shells stay inside the casing and never overlap,** and a shell holds at most 1,200 of them. The proof uses the same distance formulas as the code. Those are only tested, as is that a piece which fits is accepted.

Only tested:
- A shell bursts at the top of its flight, where it was aimed. Pellets of one weight keep their packed shape, heavy ones fall short and droop more, and the wind carries them.
- Dividers delay just what they shade, and shells nest at most three deep.
- Each cue fires once in a run, and all the mass that was packed comes out as sparks.
- The tools, the timeline, undo and saving.
- The pictures. Tests read pixels for pellets and their colors, sparks, fuses, flashes, smoke, the scenery, the open shell and the poster. They run on Chromium's software GPU, so the frame rate on a real one hasn't been measured.
- Sound plays without an error. Nobody has listened to it.

## The code
It's in site/src. app.stet runs the frames.

| Folder | What's in it |
|-|-|
| rules | Pellets, shells, fuses and the show, in whole numbers. Start here. |
| flight | Motion, the stars and rockets in the air, and playing the timeline |
| packing | Outlines, the bench's tools, and the ready-made and random designs |
| draw | The shaders. Pellets move on the CPU, and each spark is sent to the GPU once. |
| page | The views and their state |

It uses Stet's look, icons, dialog, tabs, menus, toasts, tooltips, shortcuts and extra/undo. It leaves extra/sortable, since cues have a time and a height and not an order, and extra/panes and extra/zoomable, since the layout has to stack on a phone and the poster is always shown whole.
