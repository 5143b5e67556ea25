# Are You Still Holding On

This is a cooperative game about trust, for two friends who each have a browser. One plays a child who is learning to ride a bicycle, and the other plays the parent who runs behind.

On each of a path's twelve stretches, both choose in secret. The parent sees the bumps ahead, and holds on or lets go, with breath for only five holds. The child feels their balance, and pedals, steadies or looks back. Looking back costs balance, but it's the only way to see whether the parent is still there. They win by finishing upright, with the last three stretches ridden alone, and a replay then shows them what really happened.

Friends meet in an *outing*, whose host pairs them up while the others watch. A won ride earns stars. The host can also send a pair on a *tour* of six rides, and the outing's board ranks its tours. SPEC.md is the brief, and NOTES.md has the rules in full.

## Your first ride
You need Stet, and Node 22.15 or later. To play both parts yourself, use two browser profiles, or an ordinary window and a private one.

1. Start the server from this folder, and wait until it says `Open http://127.0.0.1:8081`. It saves in data/, and Ctrl-C stops it.

       stet run --watch

2. Open that address in the first window, and press "Create an account". Enter `pat@example.com`, the name `Pat` and the password `two-wheels-good`, and press "Join".
3. The server prints its mail instead of sending it. Find these lines in its output, among the requests. Enter the code that you find there, and press "Join" again.

       mail: not sent, to "pat@example.com": "Your code to join"
       mail:   istk-4hsp-j6cj

4. Do the same in the second window, as `kit@example.com` and `Kit`.
5. As Pat, type `Sunday` in "Outing name", and press "Start an outing". Its code is under "Invite friends".
6. As Kit, type that in "Outing code", and press "Join the outing".
7. Pat's form now has Pat as the parent and Kit as the child. Press "Start the ride", and then "Ride as the parent". As Kit, press "Ride as the child".
8. As Pat, press "Hold on". Kit is only told "Pat has chosen, and is waiting for you."
9. As Kit, press "Look back". The bicycle rolls on to stretch 2. Pat reads "Kit looked back. You were holding on." Kit reads "You looked back. Pat was holding on. You lost 1 balance.", or a little more if Kit happened to wobble.

Pat has four holds left for the other eleven stretches. "How to play", at the top of the page, explains the rest.

## Known limits
- On a phone, and at 1280 by 720, riders scroll down to their choices.
- On a phone, a long name with no spaces runs off the side of the questions about stopping and removing.
- "Outing code" refuses a pasted invitation's link.
- "Past rides" forgets its order and its page after Back.
- Two riders with one name look alike in rides and on the board.
- Nobody can close a disabled host's outing.
- With no limit on the rate of requests, one account can take tens of megabytes of memory and disk. Anyone can make more accounts.
- An outing's page is sent all of its rides and tours at once.

## What's proved
These are proved of the server, for every course, choice and signed-in user.
- **The game.** Each move's cost, who wins, a ride's stars and its "Up to 5 stars" figure are as NOTES.md says. That figure never rises, and the ride never earns more.
- **Who sees what.** An outing's page, rides and board go to exactly the people in it, and a replay to its two riders once the ride is over. What they're sent of a game is true. A ride's page, its card and a tour's row give away nothing that's hidden from the viewer, and nor does being refused a choice, a call, a calling off or a stop.
- **Who does what.** A choice, a call, calling off a ride, stopping a tour, leaving, removing a friend and getting a new code are each accepted exactly when NOTES.md allows. Joining takes a code that matches the outing's latest.
- **The board** has each tour once, in the order and with the place that NOTES.md gives, going by the saved record of which started or finished first.
- **Every change to the saved data** keeps all but one of the rules in src/state_rules.stet, even a change by code that's added later. For example, only the parent holds on, no choice is taken back, a tour goes on only when both riders are ready, and a deleted outing leaves nothing behind.

The other rule, that a member can't set someone else's name, is checked on every change instead. The store also checks that no two outings share a code, and that within one, nobody shares a number or is on two rides or two tours at once.

The proofs trust the store and the server library. They don't cover a request that panics, rows that another release saved, or what a new route shows. Nor can they stop a player from working out a secret, as after a hard jolt, or from being told it.

## What's only tested
- The whole page is only tested, and so are accounts and mail. Layouts are tested in Chromium alone, with no real phone or screen reader. A second tap straight after the one that ends a ride is only tested as a double click, and the order of words around a name only by the screen's text.
- Starting or deleting an outing, joining, pairing, touring and listing your own outings, rides and tours are only tested to succeed when they should, up to the limits. So is counting a host's rides toward the limit.
- Drawing a course or a code, handing it to the change that saves it, and matching a typed code are only tested. So is the search that throws away a course that can't be won.
- Tests alone show that no other route gives away a secret, an outing or the new name of someone who has gone. They play a scene twice with one thing changed, and compare every reply.
- Tests alone show that "Up to 5 stars" can really be earned, that a page has the calls that were made and every friend, and that the order in which tours start and finish is recorded rightly.
- Tests alone cover people who act at the same moment, old screens, bad networks, crashes, and data that earlier releases saved.

## Working on it
Run `stet test` and `stet prove` after a change, and `stet accept` if a saved type has changed. Some tests need Chromium. AGENTS.md has what else to keep in mind.

- share/riding.stet has one stretch's arithmetic, src/game.stet has a whole ride, and src/sight.stet has what each person sees of it.
- src/state.stet has the saved data, and src/access.stet says who may do what. src/routes.stet lists the files that the page calls, and src/secrecy.stet has only proofs about them.
- The page starts in site/src/app.stet. Its tests are in src/*_screens.tests, with a file for each subject.

The page uses Stet's look, data table, dialogs, toasts, tooltips, avatars and icons. It leaves out shortcuts, since a stray key would seal a choice for good, and the combobox, since a host picks from a handful of friends. The trail under the picture is a list and not a data table, since it's a drawing of the path, with nothing to sort.

## Putting it online
Stet's pages are experimental, and `stet doc KNOWN.pages` lists their known bugs.

Back up before you upgrade from a release without numbers or without tours. The first start numbers every saved outing, and a release without numbers then refuses that data unless you let it drop the numbers and the saved names (`stet doc STORE-MIGRATIONS.back`). One without tours refuses it once a tour has been started.

For a hosting service, run `stet release --verify --target x86_64-linux-gnu` and then `stet deploy docker`, which adds a Dockerfile and out/backup. Ship everything in out/, and give it these settings. `stet doc DEPLOY BACKUPS` has the rest.
- HOST=0.0.0.0 serves other machines, and PORT is 8080 by default. HOSTS lists the names that people call it by, separated by commas, such as notes.example.com or a router's nas.lan or nas.fritz.box. The server refuses any other, apart from an address or a local name such as localhost.
- STET_BEHIND_PROXY=https says that a proxy in front of it handles TLS. With no proxy, as on a local network, set it to `none`. Passwords and cookies then travel unencrypted.
- DATA is the folder that it saves in, which has to be on a disk that lasts. After the first start, set DATA_THERE=1, so that it won't start empty if that disk is missing. Back it up with `out/backup --from FOLDER --to NEW_FOLDER`, and never with cp.
- ADMIN_EMAIL and ADMIN_PASSWORD add an admin. Use an address that's yours, since its mail can reset the password. If no admin can sign in, a new address adds another. At /people, staff invite and disable members, and admins give roles, and can demote or disable each other. The game needs neither.
- SMTP is the mail relay's HOST:PORT, and SMTP_LOGIN is user:password@HOST if it needs a login. MAIL_FROM is the sender's address, and SITE_URL is where a mail's links lead. Nobody can join until the server can send mail, so to try a built one on your own machine, give it `SMTP=log`.

### What has been tried
slow/release.sh takes the first step in a clean clone, and starts that server on saved data, with PORT, DATA, DATA_THERE and `SMTP=log`. `stet test --scripts` makes a release too (test/release.sh). These haven't been tried:
- The verifying that `--verify` asks for. It needs one of Stet's extra tools, and without that the step writes the server and ends "passed, but not verified".
- `stet deploy docker`, which stops for want of another of those tools. So the Dockerfile, out/backup and restoring a backup are untried too.
- A release with any of the other settings. That's serving other machines, with or without a proxy, adding an admin, and sending mail through a real relay.
- Going back to an older release.

Some copies of Stet leave out the pages DEPLOY, BACKUPS and KNOWN.pages.
