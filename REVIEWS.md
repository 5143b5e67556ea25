# Reviews

## 2027-01-09, at 34321ce
I found no broken rule, leaked secret, lost data or panic. There are two small bugs in how names are drawn.

### What I tried
All but the last line was on the built server, with Chromium for the page.
- Three tours of random choices at 360 pixels, with a tab for the parent, the child and a watcher. The balance, breath, trail, "Up to" number, marks, stars and board matched a model written from NOTES.md.
- Random steps on the pairing form while rides ended and friends came and went. Double clicks, Back after a tour had moved on, and the board's question and pages while its rows moved.
- A stranger and an admin, huge ids and stretch numbers, odd names, Readies racing a leaver or a pairing, and killing the server with a choice sealed and during a Ready.
- A host at 5,000 rides, nearly all played out with calls. The outing's page loaded in 0.4 s, the next pairing and Ready were refused, and deleting it took 0.7 s.
- In scenes, a tour's hidden tab through a lost reply, an outage and a wait of eight hours.

### Bugs
1. **A host's name in Hebrew garbles the outing's card.** A host named `אביגיל` starts an outing, and two friends join. The card on the home screen should read "Hosted by", the name, and then "3 people". It's drawn with the 3 before the name, as "Hosted by 3 · NAME people".
2. **A long name is cut off in the questions about removing and stopping.** At 360 pixels, with a rider named `maximiliana.konstantinopoulou@example.com`, press "Stop the tour". The name should wrap, as it does on the page behind. It runs off the dialog's side after the @, and has to be scrolled to. Removing a friend named with 100 Ws does the same. The buttons stay in view.

### For the owner to decide
- **On a phone, a second tap pairs two friends whom the host never chose.** With four friends free, at 390 pixels, scroll until the two names are off the top, and tap "Start the ride". The ride's card appears out of view, the button stays where it was, and the form quietly moves on to the next two. A second tap half a second later starts a ride for them. "Start a tour" does the same, and that tour stays on the board even once it's stopped. Taps up to 0.3 s apart count once.
- **The pairing form goes back to an earlier pick.** Start Pat and Kit, and then pick Oli as the next parent, leaving Hana as the child. When the first ride ends, the child changes to Kit by itself.
- **The child and watchers can be shown stars that are already lost** (the open question in NOTES.md). After an unseen hold on stretch 10, the parent had 0 and the others 3. The ticket asks for 0, which would give the hold away.
- **Nobody can close a disabled host's outing.** A newcomer still joined with its code. A friend couldn't remove them, and an admin couldn't change the code.
- **One account can take 30 MB of the server's memory in half a minute,** outside the limits on outings and rides. I asked for a new code over and over, each time with a new idempotency key. It was refused only after 100,000 calls, which also took 29 MB of disk. Anyone can make more accounts.

## 2027-01-09, again, at 95c9d0f
I looked where the review above didn't. The app can't be released as README.md says, and there are two smaller bugs on the page. I found no leaked secret, lost data or panic.

### What I tried
All but the first line was on the built server, with Chromium for the page.
- README.md's steps for putting it online, in a clean clone. They stop at the first (bug 1), so the Dockerfile and backups are untried.
- Joining from an invitation's link with a new, a taken and an invited address. Staff reinviting an admin and withdrawing a member. Being disabled or resetting a password during a ride, and the child signing in where the parent had been, with Back and a second tab.
- Fourteen replays, stepped through by keyboard. Each stretch's story, meters and calls, and the counts at the end, matched a model written from NOTES.md. Holding Enter down sealed only one choice.
- The pairing form after a reload and Back, which always started the ride that it showed. Sorting and paging "Past rides" as a ride was added.
- A ride on phones, a tablet and a laptop, in dark mode and in forced colors. Long names on each screen, from 320 to 1,280 pixels.
- Looking for secrets in the child's first page of HTML, and guessing the parent's results by their digests in the live updates.
- Sixty friends riding 90 tours, 30 at a time, while they all followed the outing's page. The totals, places and tally were right.
- A data file that was cut short, changed or missing, and a second server on one folder. Each was refused with a reason. When the file couldn't grow, the save was refused, and all 1,052 rides that had been accepted were there after a restart.

### Bugs
1. **The app can't be released.** In a clean clone, run `stet release --verify --target x86_64-linux-gnu`, as README.md says under "Putting it online". It should write the server to out/. It ends with "FAILED: 8 errors. Nothing was built", for unproved guards in src/game.stet, at lines 30, 45, 102, 117, 128 and 135. Plain `stet release` fails too, even with `--no-tests`, and `stet deploy docker` then refuses for want of a release. `stet build` and `stet prove --thorough` pass, and the gate makes no release, so it doesn't notice.
2. **On a phone, a rider who is choosing misses the other's calls.** At 390 by 664 pixels, or 360 by 640, open a ride as the child, and scroll down just far enough to read "Pedal". Have the parent call "I've got you!". NOTES.md says that everyone hears a call at once. Its bubble is above the screen or behind the header, and nothing in view says that there was a call. The parent misses the child's calls in the same way. At 390 by 750, it happens to the child once the whole of each button is in view.
3. **One rider's name can turn the game's sentences backward for everyone.** A parent is named `Kit` followed by U+202E, an invisible right-to-left override. The ride's card and heading should read "Kit is teaching Oli", since a name may be any text. They read "KitilO gnihcaet si". After a look back, the child is told "KituoY .no gnidloh saw .ecnalab 1 tsol". The first bug in the review above is of the same kind, but this takes someone who means it, or who pastes their name.

### For the owner to decide
- **On a phone, a tour's ride ends with Ready out of view.** At 390 by 664 pixels, a child who was at their buttons sees only "Watch the replay" and "Back to the outing". "Ready for the next ride" is above the screen, and so is the news that the other rider is waiting.
- **An invitation's link is refused in "Outing code".** A friend who pastes it there is told "That code doesn't open any outing. Ask your host for the latest one", though it has the latest code in it.
- **"Past rides" forgets its order and its page.** Sort it, go to page 2, open a ride and press Back. It's on page 1 again, newest first.
