# Reviews

## 2027-01-09, at 34321ce
I found no broken rule, leaked secret, lost data or panic. There are two small bugs in how names are drawn.

### What I tried
All but the last line was on the built server, with Chromium for the page.
- Three tours of random choices at 360 pixels, with a tab for the parent, the child and a watcher. The balance, breath, trail, "Up to" number, marks, stars and board matched a model written from NOTES.md.
- Random steps on the pairing form while rides ended and friends came and went. Double clicks, Back after a tour had moved on, and the board's question and pages while its rows moved.
- A stranger and an admin, huge ids and stretch numbers, odd names, Readies racing a leaver or a pairing, and killing the server with a choice sealed and during a Ready.
- A host at 5,000 rides, nearly all played out with calls. The outing's page loaded in 0.4 s, the next pairing and Ready were refused, and deleting it took 0.7 s.
- In scenes, a tour's hidden tab through a lost reply, an outage and a wait of eight hours.

### Bugs
1. **A host's name in Hebrew garbles the outing's card.** A host named `אביגיל` starts an outing, and two friends join. The card on the home screen should read "Hosted by", the name, and then "3 people". It's drawn with the 3 before the name, as "Hosted by 3 · NAME people".
2. **A long name is cut off in the questions about removing and stopping.** At 360 pixels, with a rider named `maximiliana.konstantinopoulou@example.com`, press "Stop the tour". The name should wrap, as it does on the page behind. It runs off the dialog's side after the @, and has to be scrolled to. Removing a friend named with 100 Ws does the same. The buttons stay in view.

### For the owner to decide
- **On a phone, a second tap pairs two friends whom the host never chose.** With four friends free, at 390 pixels, scroll until the two names are off the top, and tap "Start the ride". The ride's card appears out of view, the button stays where it was, and the form quietly moves on to the next two. A second tap half a second later starts a ride for them. "Start a tour" does the same, and that tour stays on the board even once it's stopped. Taps up to 0.3 s apart count once.
- **The pairing form goes back to an earlier pick.** Start Pat and Kit, and then pick Oli as the next parent, leaving Hana as the child. When the first ride ends, the child changes to Kit by itself.
- **The child and watchers can be shown stars that are already lost** (the open question in NOTES.md). After an unseen hold on stretch 10, the parent had 0 and the others 3. The ticket asks for 0, which would give the hold away.
- **Nobody can close a disabled host's outing.** A newcomer still joined with its code. A friend couldn't remove them, and an admin couldn't change the code.
- **One account can take 30 MB of the server's memory in half a minute,** outside the limits on outings and rides. I asked for a new code over and over, each time with a new idempotency key. It was refused only after 100,000 calls, which also took 29 MB of disk. Anyone can make more accounts.
