# Reviews

## 2027-01-08, at 7f067c5

There are two small bugs. Neither loses saved work, and I found none in the spec's rules of mass, color and nesting.

Each case begins with the first show. Places are in a casing of radius 1,000, with y running down. The phone is Chromium's emulation of one, at 390 by 800.

### Bugs

**1. A tap that just misses a pellet at the top, the bottom or a side of the casing clears the whole selection.**
- Input: on a phone, choose Wheel, Select and "Select all", which makes 201 selected. Tap with a finger at (0, -1010), under 3 pixels from the pellet at (0, -955).
- Right: 200 selected. README.md says that a finger's tap that misses by no more than 8 pixels takes the nearest thing. Taps at (505, -875) and (520, -901), as far out or farther, do leave 200.
- Seen: 0 selected, and Undo doesn't bring a selection back. The same happens at (0, 1010), and by mouse at (0, -1005), which misses by 2 pixels of its 3 and is on the pellet's white ring. With nothing selected, the finger's tap selects nothing.

**2. A shell that's recorded with the playhead at 0 s goes up twice.**
- Input: with an empty timeline, pause the show, and move the playhead back to 0 s. Press Record, Fire and Play, and open the poster 8 seconds later.
- Right: one Heart, and "1 shell and 14,208 sparks in one exposure". One was fired and one is on the timeline, and the same steps at 1 s give just that.
- Seen: a second Heart goes up at Play. The poster reads "2 shells and 28,416 sparks in one exposure", though the timeline has one cue.

### For the owner to decide
- **Should the bench warn when together can't keep its time?** README.md asks this too. Inside a shell on a long fuse it opens at 101, and inside another on together at 91. Dividers in front of its holder count as well: inside a medium one behind two, it opens at 107. Nothing on the bench shows that it will miss the crash.
- **Should a finger's tap on a cue be allowed to wobble,** as it is on the bench? On a phone, a tap on "Bouquet at 18.6 s" that slides 2 pixels chooses it, and also moves it to 18.8 s and saves that. Undo puts it back.
- **Should a swipe that scrolls the page fire a shell?** On a phone the sky stays over the top third of the screen. With Record on, a swipe that began there scrolled the page and also added a 26th cue.
- **Is the selection plain enough in a shell that's packed solid?** The edge of a selection is clear. But when one pellet in its midst is tapped out, its neighbors' rings cover its outer layer in white, so it shows more white than the selected ones around it.
- **Should Backspace remove a cue while pieces are selected?** Choose a cue, select pieces on the bench, and press Backspace: the pieces stay and the cue goes. Help does list the key as "Remove from the timeline", and Undo puts it back.

You've already accepted two limits that I tried. One shell with overlapping pellets sets the whole show aside, with a message. A Flip of Wheel changes when six pellets light: three by a third of a second, and three by 1.7 seconds.

### What else I tried, and found right
- 1,900 random steps by mouse on the built page: every tool, reworks, opening nested shells, copying, Undo and Redo. A separate model checked the saved show after each, for the rules of packing and for any change that wasn't asked for.
- The largest show, of twelve 1,200-piece shells and 60 cues. A Turn took under 0.1 s, and 100 were undone exactly. Sixty such shells fired at once shed all their mass, and left the sky empty after 115 seconds of the show's time.
- The ticket's case 4 on the page, which gave 62,592 sparks, and its poster saved with a title of the greatest length.
- Names with emoji, markup, Hebrew or only spaces, through a copy and a reload. A full storage, which the page reports.
- The wind by finger, shortcuts while a menu or Help is open, and windows from 320 pixels wide.
- A tab of the build from before together, beside a new one. It said that it couldn't read the show or save, and the show came to no harm. That's milder than README.md's Limits say.

I didn't try a real GPU, a real phone, another browser, the sound, or losing the GPU.

## 2027-01-08, a second review, at 308ab8d

The code is the same as above, so that review's two bugs still stand. I looked where it didn't: losing the GPU, the sound, the timeline, the keys and long runs. There are three more bugs. The first can cost a poster, and the others are small. I found none in the spec's rules of mass, color and nesting.

Each case begins with the first show, on the built page in Chromium.

### Bugs

**1. If the GPU is lost while a poster is being saved, no poster can be saved again until a reload.**
- Input: open the poster, press "Save as a picture", and take the GPU away before the file arrives. I used DevTools' `Browser.crashGpuProcess`. Wait for the sky to come back and expose some shells, and press "Save as a picture" again.
- Right: a PNG of the new exposure. README.md's Limits give up only the posters that were there at the time. If the GPU is lost between saves, the next one does work.
- Seen: no file in two minutes, and no message, though the poster shows and its caption counts on. Closing and opening it doesn't help. A reload does, but that throws away the poster that was to be saved.
- `tab.lose_gpu` straight after `tab.click` doesn't show this, since that save has already finished.

**2. A right-click on a cue picks it up, and it then follows the mouse with no button held.**
- Input: press the right button on "Bouquet at 18.6 s". Move the mouse 100 pixels along the timeline, in a window of 1280 by 800, and then up into the sky, and click there. A browser's own menu keeps the release from the page on Linux and macOS. Headless Chromium showed no menu, so I left the release out by hand.
- Right: the cue stays at 18.6 s, aimed at (80, 30), and the click fires a shell. Nobody dragged it, and the bench, the sky and the wind all ignore the right button.
- Seen: the cue follows the mouse to 22.7 s, and its marker follows it across the sky. The click saves it at 22.7 s, aimed at (44, 49). With the release sent, a drag by the right button retimes it too.

**3. The playhead can't be moved back to the start of the second that it's in.**
- Input: press "Start over", and pause at about 0.7 s. Click "0 s" on the ruler, or press Home or Left there.
- Right: the playhead goes to 0 s, so that Play begins with the Heart. From 6.75 s, a click on "5 s" does go there.
- Seen: it stays where it was. So does a click on "5 s" when it's paused at 5.75 s.

### For the owner to decide
- **Should a swipe that scrolls the page change the wind or the time?** On a phone, an upright swipe that began on the wind's slider scrolled the page, and also saved a wind of -8 in place of 1. One that began on the ruler moved the playhead from 2 s to 16 s. That passes cues, so the run can't be "Last whole show", and Undo doesn't move the playhead.
- **Should a finger's tap with the Divider tool be allowed to wobble,** as it is with Select? A tap at (0, -100) that slid 2 pixels packed two mirrored dividers, each 2 pixels long. They cast a shadow out to the casing, so what's behind them lights late.

### What else I tried, and found right
- 900 random steps by mouse and keyboard, in two tabs: adding, dragging, aiming, nudging, removing and recording cues, Shuffle, Clear, the wind, renaming, Undo and Redo. A separate model checked each Undo and Redo, that nothing else changed, and that the timeline showed what was saved.
- Five and a half hours of the first show, on a quickened clock with the drawing skipped until the end. The line of mass added up, the script's memory stayed at 3 or 4 MB, the sky looked right, and the last whole show had 25 shells and 436,560 sparks. The show also keeps time at 30, 60 and 144 frames a second.
- The sound, rendered to samples and measured. The first show peaks at 0.88 of full scale. Ten Bouquets on together, fired at once, clip for about a millisecond in all. Off is silent.
- Losing the GPU between saves, and a poster that's saved while it's exposing, whose caption is that of the moment of the click.
- Storage that's blocked, and a saved show that's cut short. The page reports both. Going Back to the page after another tab's change keeps that change, and Undo doesn't erase it.
- Each outline at seven sizes and three weights, which all came out symmetric. A shell of 506 nested shells with 36 dividers in each, whose Turn took a quarter of a second. A phone on its side.

I didn't try a real GPU, a real phone or another browser, and nobody has listened to the sound.
