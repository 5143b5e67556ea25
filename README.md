# Are You Still Holding On

A cooperative game for two. A parent secretly decides when to let go of the bicycle, and the child can only check by risking a wobble.

Anyone can start an *outing*, invite friends with its code, and as its host pair them up on one of three paths. The two riders seal a choice on each of twelve stretches, call out to each other (truthfully or not), and then watch a replay of what really happened. The other friends can watch. A won ride earns stars, and more of them for looking back. Until it's over, it shows each person the most that it can still earn, as far as they can tell. The host can also send a pair on a *tour* of six rides, which they go through by themselves, and the outing's board ranks its tours. Two friends may have one name, so everyone in an outing has a number there, which is shown in "Who's here" and when the host pairs or removes them. Rides show names alone. SPEC.md is the brief, and NOTES.md has the rules.

    stet run --watch    # serves it at http://127.0.0.1:8081, and prints the codes that it would mail
    stet test           # checks the code and runs its tests
    stet prove          # proves its claims
    stet accept         # records the stored types, after they change
    stet release        # writes a release of the server, with the page in it, to out/

It needs Node 22.15 or later, and a few tests need Chromium. To try it alone, make two accounts in two browser profiles. A built server starts with no settings, but nobody can join until it can send mail, so on your own machine give it `SMTP=log`.

## What's proved
The proofs are about the server. What the page draws from its answers is only tested.

About the game, for every course and every choice:
- Each move costs what NOTES.md says. A bump costs nothing while the parent holds on, and being held never leaves the child worse off. Looking back always costs balance.
- The count of stretches alone is the run since the last hold. A ride is won exactly when it has twelve stretches, ends upright, wasn't called off, and had no hold on the last three.
- A ride's stars, and what's said to have earned them, are as NOTES.md says, and are the same for every viewer. A ride has at most 5, and has some exactly if it's won.
- While a ride is under way, and only then, each viewer is sent the "Up to 5 stars" figure and the two marks that NOTES.md gives them. Their figure never rises, and the ride never earns more. It counts only the holds that they know of, so the child and watchers may be shown stars that are already lost.
- Whatever the child feels on a stretch alone, a wobble could have felt the same while they were held.
- What each viewer is sent is true. Everyone gets the child's moves, and what the parent did on just the stretches where the child looked back. The child also gets their balance, and the parent the bumps, their breath and the count of stretches alone.
- A replay has each stretch that was ridden, with its true bump, wobble, choices, balance and count.

About who sees what, for anyone who is signed in, including staff and admins:
- An outing's page, its list of rides, its board and a ride's page are given to exactly the people in that outing. Only its host is shown the code.
- Your own lists have just the outings that you're in, and the rides and tours that you're on.
- You get a ride's replay exactly if you rode it and it's over.
- A ride's page, its card in a list and a tour's row on the board give away nothing that's hidden from you. Nor does being refused when you choose, call out, call off a ride or stop a tour (src/secrecy.stet). This is what isn't hidden:
  - from anyone in the outing, the child's moves, what they saw on looking back, who has chosen and how the ride ended
  - from the child, their balance and their own choice
  - from the parent, the bumps and their own choices
  - from both riders, everything, once the ride is over.
- A ride shows a rider by their current name while they're in the outing, and afterward by the name that was saved as they went, if one was. A later change of name doesn't show on its page or its card.
- Each friend in "Who's here" has their own number, and only your row is marked as you.
- A tour is shown with its own riders, named as in its rides, with each ride's true stars, their total, and who is ready.
- The board has each of its outing's tours once, in the order and with the places that NOTES.md gives. That's by the saved record of which tour started or finished first. Keeping that record right is only tested.

About what those people can do:
- Joining an outing, or seeing its invitation, takes a code that matches its latest one. How codes are matched is only tested.
- Whoever joins gets the lowest number that nobody in that outing has, and joining again changes nothing.
- The host, and nobody else, can get an outing a new code, which changes nothing else. Any friend but the host can leave. The host can remove anyone else, even if they've just left, and that sets a new code too. That a new code differs from the old one is only tested.
- A ride that the host starts has the parent, the child and the path that they asked for, and a tour has the riders.
- A choice is accepted exactly when it's that rider's to make, for the current stretch of a ride under way, they haven't chosen yet, and it isn't a sixth hold. Calling out is accepted exactly when it's one of that rider's own lines, and their first on the current stretch. Each is saved as it was sent.
- Its riders and the host, and nobody else, can call off a ride or stop a tour that's under way. A rider's leaving or removal stops their tour too, even on its sixth ride.
- Only a rider of a tour under way can press Ready, and one that's early is refused. One that's repeated, or is for a ride that has begun, changes nothing.
- The first rider's Ready is saved, and starts nothing. The other's either starts the ride or is refused. That only the host's limit on rides refuses it is only tested.

About every change to the saved data, even by code that's added later:
- Only its host changes or deletes an outing, or pairs two of its friends. Only you can put yourself in one, and only you or its host can take you out.
- Whoever joins an outing gets a number, which doesn't change until they go.
- When someone who has ridden in an outing goes, the name that they have then is saved. Only going again changes it, and only deleting the outing removes it.
- The host is always in their outing. Nobody goes from an outing and leaves their ride or their tour under way.
- Only the host starts a tour, for two friends who are on no ride or tour there. Nobody on a tour is given a ride outside it.
- A tour's next ride starts only when its last is over, one rider is ready and the other acts. It's one new ride, with the parent, the child and the path that come next, and the earlier rides stay. No other ride is made without the host.
- Nobody can be made ready by someone else. A rider stays ready until that ride starts or the tour is stopped.
- A tour is finished only when its sixth ride is over, and never stays under way after that. Only its riders or the host stop it, and its latest ride is then over. One that has ended never changes.
- Only the parent holds on or lets go, and only the child chooses a move. Neither choice can be changed, and a stretch is ridden only when both are in. The riders, the course, the past stretches and a finished ride never change.
- What a rider calls out is one of their own lines, on the stretch that they're on, and is never changed.
- A ride, a tour and what was called out are only deleted with their outing. A deleted outing leaves none of them behind, and no friend or saved name.
- Nobody joins more outings than the limit, and no host is given more rides than theirs. That the limits are 100 and 5,000, and adding up a host's rides, are only tested.

### Where the proofs stop
- They trust the store to keep its rows, and the server library to say who is asking and to send the answer. They say nothing of a request that panics, or of how long one takes.
- Starting an outing, joining, pairing, starting a tour and listing your own outings, rides and tours are proved right when they succeed. That they succeed when they should is only tested.
- The rules about saved data are about each change, so they don't cover rows that another release saved.
- The rules about who sees and does what are about today's routes. The compiler checks that no other route looks inside a game (src/main.stet). But a new one could still show an outing or who is on a ride, or compare a game with a guess without looking inside it, and only the tests could notice.
- The secrecy proofs are about what's sent, and not about what a player can work out. A child who feels a hard jolt has very likely been let go, and one who counts the calm stretches can sometimes be sure.
- Pairing, starting a tour, a Ready, removing and getting a new code each draw a random course or code, and then save. Only the saving is proved. That it's handed the right values is only tested.
- Pairing, starting a tour and a Ready can tell whether a ride is under way. That they give away nothing more is only tested, as is the order of your own rides. A Ready that's refused for the limit tells a rider that their host has reached it.

## What's checked as it runs
The store refuses a change that would put someone on two rides or two tours at once in an outing, give two outings one code, give two friends in an outing one number, or let a member set someone else's name. A drawn course is thrown away unless a search finds that it can be won. A call panics if it meets a tour whose rides or riders are missing or are another's, which the rules above never let a change save.

## What's only tested
- That no route at all gives away a sealed choice, a past hold, the breath, the bumps, the balance or a wobble. src/secrets.tests plays each scene twice with one secret changed, and compares every reply.
- That staff, admins and strangers can't tell by any route that an outing or a tour exists, unless they have its code (src/access.tests).
- That starting, joining, pairing, touring and deleting work when they should, right up to the limits, and that a removal or the host's request draws a new code. src/outing_model.tests compares most of that with a plain model.
- That losing or calling off a ride leaves its tour going, and finishes it rather than stops it if it's the sixth.
- That a ride which the last release without tours saved shows its stars, and that one which an earlier release saved under way shows what it can still earn (src/upgrade.tests).
- That a tour which an earlier version saved between rides goes on (src/upgrade.tests, slow/release.sh).
- That some way of riding on really earns the number that's shown, for all that the viewer knows and if the child stays upright. src/outlook.tests compares it with a model that tries every way.
- That the host is number 1, that "Who's here" leaves nobody out, and that outings from before there were numbers get theirs in order. src/upgrade.tests starts on a store that such a release wrote.
- That no route at all shows an outing's friends the new name of someone who has gone (src/parting.tests).
- That a new code is too long to guess, that only its letters and digits count, that a ride has its path's bumps in a new order, and that the search for a win is right.
- That the calls on a ride's page are those that were made.
- Choices, pairings, Readies and joins made at the same moment, from an old screen, over a bad network or across a crash.
- That after a start, the pairing form starts only a pair whom the host has picked. src/pairing_screens.tests compares it with a plain model.
- That no name reorders the words around it. src/name_screens.tests checks each screen's text, and trusts the browser to order it as Unicode says.
- That a rider at their choices sees the other's calls, and how a tour's ride ended. That's in Chromium alone, in four windows from 360 by 640 up. A second tap less than 0.7 seconds after the one that ends a ride is only tested as a double click, and was tried by hand at 0.4 and 0.48 seconds.
- The whole page, and accounts. That a hold and a letting go can be told apart without color was judged by eye.

Nothing stops two friends in one room from simply telling each other, or one person from making many accounts. There's no limit on how fast someone who is signed in makes calls.

## Finding your way
- share/riding.stet has one stretch's arithmetic, src/game.stet a whole ride, src/sight.stet what each person sees of it, src/stars.stet what it earns, and src/outlook.stet what it can still earn.
- src/state.stet has the saved data, src/state_rules.stet its rules, with src/fair_play.stet and src/fair_tours.stet, src/quotas.stet each account's share of it, and src/access.stet says who may do what. outings, rides, playing, tours, tour_cards and board.stet are what the page calls, and src/secrecy.stet has only proofs about them. src/numbers.stet gives out numbers, and src/parting.stet keeps the names of those who go.
- site/ is the page, which starts in site/src/app.stet. Its scenes are in src/*_screens.tests, and src/viewport.tests says what's in view in them. share/names.stet makes a name safe to put among other words.
- People join with a code that's mailed to them. At /people, staff invite and disable members, and admins give roles, and can demote or disable each other. The game needs neither.

The page uses Stet's look, data table, dialogs, toasts, tooltips, avatars and icons. It leaves out shortcuts, since a stray key would seal a choice for good, and the combobox, since a host picks from a handful of friends. The trail under the picture is a list and not a data table, since it's a drawing of the path, with nothing to sort.

## Putting it online
Stet's pages are experimental, and `stet doc KNOWN.pages` lists their known bugs.

Back up before you upgrade from a release without numbers. The first start numbers every saved outing, and the older release then refuses that data unless you let it drop the numbers and the saved names (`stet doc STORE-MIGRATIONS.back`).

The same goes for a release without tours, which refuses the data once a tour has been started. Stars aren't saved, so they change no data.

For a hosting service, run `stet release --verify --target x86_64-linux-gnu` and then `stet deploy docker`, which adds a Dockerfile and out/backup. Ship everything in out/, and give it these settings. `stet doc DEPLOY BACKUPS` has the rest.
- HOST=0.0.0.0 serves other machines, and PORT is 8080 by default. HOSTS lists the names that people call it by, separated by commas, such as notes.example.com or a router's nas.lan or nas.fritz.box. The server refuses any other, apart from an address or a local name such as localhost.
- STET_BEHIND_PROXY=https says that a proxy in front of it handles TLS. With no proxy, as on a local network, set it to `none`. Passwords and cookies then travel unencrypted.
- DATA is the folder that it saves in, which has to be on a disk that lasts. After the first start, set DATA_THERE=1, so that it won't start empty if that disk is missing. Back it up with `out/backup --from FOLDER --to NEW_FOLDER`, and never with cp.
- ADMIN_EMAIL and ADMIN_PASSWORD add an admin. Use an address that's yours, since its mail can reset the password. If no admin can sign in, a new address adds another.
- SMTP is the mail relay's HOST:PORT, and SMTP_LOGIN is user:password@HOST if it needs a login. MAIL_FROM is the sender's address, and SITE_URL is where a mail's links lead.

### What has been tried
slow/release.sh takes the first step in a clean clone, and starts that server on saved data, with PORT, DATA, DATA_THERE and `SMTP=log`. `stet test --scripts` makes a release too (test/release.sh). These haven't been tried:
- The verifying that `--verify` asks for. It needs one of Stet's extra tools, and without that the step writes the server and ends "passed, but not verified".
- `stet deploy docker`, which stops for want of another of those tools. So the Dockerfile, out/backup and restoring a backup are untried too.
- A release with any of the other settings. That's serving other machines, with or without a proxy, adding an admin, and sending mail through a real relay.
- Going back to an older release.

Some copies of Stet leave out the pages DEPLOY, BACKUPS and KNOWN.pages.
