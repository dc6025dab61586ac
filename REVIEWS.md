# Reviews

## 2027-01-08, at 7f067c5

There are two small bugs. Neither loses saved work, and I found none in the spec's rules of mass, color and nesting.

Each case begins with the first show. Places are in a casing of radius 1,000, with y running down. The phone is Chromium's emulation of one, at 390 by 800.

### Bugs

**1. A tap that just misses a pellet at the top, the bottom or a side of the casing clears the whole selection.**
- Input: on a phone, choose Wheel, Select and "Select all", which makes 201 selected. Tap with a finger at (0, -1010), under 3 pixels from the pellet at (0, -955).
- Right: 200 selected. README.md says that a finger's tap that misses by no more than 8 pixels takes the nearest thing. Taps at (505, -875) and (520, -901), as far out or farther, do leave 200.
- Seen: 0 selected, and Undo doesn't bring a selection back. The same happens at (0, 1010), and by mouse at (0, -1005), which misses by 2 pixels of its 3 and is on the pellet's white ring. With nothing selected, the finger's tap selects nothing.

**2. A shell that's recorded with the playhead at 0 s goes up twice.**
- Input: with an empty timeline, pause the show, and move the playhead back to 0 s. Press Record, Fire and Play, and open the poster 8 seconds later.
- Right: one Heart, and "1 shell and 14,208 sparks in one exposure". One was fired and one is on the timeline, and the same steps at 1 s give just that.
- Seen: a second Heart goes up at Play. The poster reads "2 shells and 28,416 sparks in one exposure", though the timeline has one cue.

### For the owner to decide
- **Should the bench warn when together can't keep its time?** README.md asks this too. Inside a shell on a long fuse it opens at 101, and inside another on together at 91. Dividers in front of its holder count as well: inside a medium one behind two, it opens at 107. Nothing on the bench shows that it will miss the crash.
- **Should a finger's tap on a cue be allowed to wobble,** as it is on the bench? On a phone, a tap on "Bouquet at 18.6 s" that slides 2 pixels chooses it, and also moves it to 18.8 s and saves that. Undo puts it back.
- **Should a swipe that scrolls the page fire a shell?** On a phone the sky stays over the top third of the screen. With Record on, a swipe that began there scrolled the page and also added a 26th cue.
- **Is the selection plain enough in a shell that's packed solid?** The edge of a selection is clear. But when one pellet in its midst is tapped out, its neighbors' rings cover its outer layer in white, so it shows more white than the selected ones around it.
- **Should Backspace remove a cue while pieces are selected?** Choose a cue, select pieces on the bench, and press Backspace: the pieces stay and the cue goes. Help does list the key as "Remove from the timeline", and Undo puts it back.

You've already accepted two limits that I tried. One shell with overlapping pellets sets the whole show aside, with a message. A Flip of Wheel changes when six pellets light: three by a third of a second, and three by 1.7 seconds.

### What else I tried, and found right
- 1,900 random steps by mouse on the built page: every tool, reworks, opening nested shells, copying, Undo and Redo. A separate model checked the saved show after each, for the rules of packing and for any change that wasn't asked for.
- The largest show, of twelve 1,200-piece shells and 60 cues. A Turn took under 0.1 s, and 100 were undone exactly. Sixty such shells fired at once shed all their mass, and left the sky empty after 115 seconds of the show's time.
- The ticket's case 4 on the page, which gave 62,592 sparks, and its poster saved with a title of the greatest length.
- Names with emoji, markup, Hebrew or only spaces, through a copy and a reload. A full storage, which the page reports.
- The wind by finger, shortcuts while a menu or Help is open, and windows from 320 pixels wide.
- A tab of the build from before together, beside a new one. It said that it couldn't read the show or save, and the show came to no harm. That's milder than README.md's Limits say.

I didn't try a real GPU, a real phone, another browser, the sound, or losing the GPU.
