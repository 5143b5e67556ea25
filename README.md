# Are You Still Holding On

A cooperative game for two. A parent secretly decides when to let go of the bicycle, and the child can only check by risking a wobble.

Anyone can start an *outing*, invite friends with its code, and as its host pair them up on one of three paths. The two riders seal a choice on each of twelve stretches, call out to each other (truthfully or not), and then watch a replay of what really happened. The other friends can watch. A won ride earns stars, and more of them for looking back. Until it's over, it shows each person the most that it can still earn, as far as they can tell. The host can also send a pair on a *tour* of six rides, which they go through by themselves, and the outing's board ranks its tours. Two friends may have one name, so everyone in an outing has a number there, which is shown in "Who's here" and when the host pairs or removes them. Rides show names alone. SPEC.md is the brief, and NOTES.md has the rules.

    stet run --watch    # serves it at http://127.0.0.1:8081, and prints the codes that it would mail
    stet test           # checks the code and runs its tests
    stet prove          # proves its claims
    stet accept         # records the stored types, after they change
    stet release        # writes a release of the server, with the page in it, to out/

It needs Node 22.15 or later, and a few tests need Chromium. To try it alone, make two accounts in two browser profiles. A built server starts with no settings, but nobody can join until it can send mail, so on your own machine give it `SMTP=log`.

## What's proved
About the game, for every course and every choice:
- Each move costs what NOTES.md says. A bump costs nothing while the parent holds on, and being held never leaves the child worse off. Looking back always costs balance.
- The count of stretches alone is the run since the last hold. A ride is won exactly when it has twelve stretches, ends upright, wasn't called off, and had no hold on the last three.
- A ride's stars, and what's said to have earned them, are as NOTES.md says, and are the same for every viewer. A ride has at most 5, and has some exactly if it's won.
- The stars that a ride can still earn, and its two marks, are as NOTES.md says for each seat, and are given exactly while it's under way. A seat's number never rises, and the ride never earns more than any number that a seat was given.
- Whatever the child feels on a stretch alone, a wobble could have felt the same while they were held.
- What each viewer is sent is true: the moves, a past grip just where the child looked back, the child's balances, and the parent's bumps, count and breath, which is five less their holds. A replay has a frame for each stretch that was ridden, with its true bump, wobble, choices, balance and count.

About the routes, for every caller, whether a member, staff or an admin:
- An outing's page, its list of rides, its board and a ride's page are given to exactly the people in that outing, and only its host is shown the code. Joining takes its latest code, and so does seeing an invitation. Your own lists have just the outings that you're in, and the rides and tours that you're on.
- Whoever joins gets the lowest number that nobody in that outing has, and joining again changes nothing. Each friend that the outing's page is sent has their saved number, and is marked as you just if they are.
- Exactly its host can get an outing a new code. That saves the code that was drawn for it, and changes nothing else.
- A ride's page and its card in a list don't depend on the current name of anyone outside its outing. A rider who is there has their current name, and one who has gone the name that was saved as they went, if any.
- Any friend but the host can leave. The host can remove anyone else, even if they've just left, and that saves the code that was drawn for it. A pairing that's accepted saves the riders, the seats and the path that it was given.
- A ride's page has the sight of your own seat, and a replay exactly if you rode it and it's over. It and the ride's cards are sent your own seat's number and marks for the stars that it can still earn.
- A ride's page, its card in a list, a tour's row on the board, and the refusal of a choice, a call, a calling off or a stop depend on nothing that's hidden from you (src/secrecy.stet). Everyone in the outing may know the child's moves, what they saw on looking back, who has chosen and how the ride ended. The child may also know their balance and their own choice, the parent the bumps and their own grips, and both of them everything once it's over.
- A choice is accepted exactly when it's that rider's to make, for the current stretch of a ride under way, they haven't chosen yet, and it isn't a sixth hold. A call is accepted exactly when it's a rider's own line and their first on that stretch. Each is saved as it was sent. Exactly its riders and the host can call off a ride that's under way.
- A tour that's accepted saves the riders that it was given. Exactly its riders and the host can stop one that's under way, and a rider's leaving or removal stops it too, even on its sixth ride.
- Only a rider of a tour under way can be ready. A Ready that's repeated, or is for a ride that has begun, changes nothing, and one that's early is refused. The first for a ride is saved, and starts nothing. The other rider's, if it's accepted, starts that ride on the course that was drawn for it. That only the limit on rides refuses it is only tested.
- A tour is shown with its own riders, named as in its rides, with each ride's true stars, their total, and who is ready. The board has each of its outing's tours once, in the order and with the places that NOTES.md gives. That goes by the tours' ids and their saved order of finishing, and that those follow what really happened is only tested.

About the saved data, for every mutation, including any that's added later:
- Only its host changes or deletes an outing, or pairs two of its friends. Only you can put yourself in one, and only you or its host can take you out.
- Whoever joins an outing gets a number, which doesn't change until they go.
- When someone who has ridden in an outing goes, the name that they have then is saved. Only going again changes it, and only deleting the outing removes it.
- The host is always in their outing, and nobody goes from one with a ride or a tour under way.
- Only the host starts a tour, for two friends who are on no ride or tour there. Nobody on a tour is given a ride outside it.
- A tour gains a ride only when its last is over, one rider is ready and the other acts. That's one new ride, with the seats and the path that come next, and its earlier rides stay. No other ride is made without the host. Only a rider makes themselves ready, and they stay so until that ride starts or the tour is stopped.
- A tour is finished only when its sixth ride is over, and never stays under way after that. Only its riders or the host stop it, and its latest ride is then over. One that has ended never changes.
- Only the parent chooses a grip, and only the child a move. Neither can be changed, and a stretch is ridden only when both are in. The riders, the course, the past stretches and a finished ride never change.
- A call is a rider's own line, on the stretch that they're on, and is never changed.
- A ride or a tour is only deleted with its outing, and a call with its ride. A deleted outing leaves no friend, saved name, ride, call or tour behind.
- Nobody is added to an outing if they're already in 100, and no ride is added if its host already keeps 5,000. Adding up a host's rides is only tested.

### Where the proofs stop
- They take the store's word for how it keeps rows, and the server library's for who the caller is and for sending what an export returns. They say nothing of a call that panics, or of how long one takes.
- The rules about saved data are about each change, so they don't cover rows that another release saved.
- The claims about routes are about today's routes. The compiler checks that no other route opens a game (src/main.stet). But a new one could still show an outing or who is on a ride, or compare a game with a guess without opening it, and only the tests could notice.
- The secrecy proofs are about what's sent, and not about what a player can work out. A child who feels a hard jolt has very likely been let go, and one who counts the calm stretches can sometimes be sure.
- Pairing, starting a tour, a Ready, removing and getting a new code first draw a course or a code, and their claims are about the save that follows. That the route hands it the right values is only tested.
- Pairing, starting a tour and a Ready can tell whether a ride is under way. That they give away nothing more is only tested, as is the order of your own rides. A Ready that's refused for the limit tells a rider that their host has reached it.

## What's checked as it runs
The store refuses a change that would put someone on two rides or two tours at once in an outing, give two outings one code, give two friends in an outing one number, or let a member set someone else's name. A drawn course is thrown away unless a search finds that it can be won. A call panics if it meets a tour whose rides or riders are missing or are another's, which the rules above never let a change save.

## What's only tested
- That no route at all gives away a sealed choice, a past hold, the breath, the bumps, the balance or a wobble. src/secrets.tests plays each scene twice with one secret changed, and compares every reply.
- That staff, admins and strangers can't tell by any route that an outing or a tour exists, unless they have its code (src/access.tests).
- That starting, joining, pairing, touring and deleting work when they should, right up to the limits, and that a removal or the host's request draws a new code. src/outing_model.tests compares most of that with a plain model.
- That losing or calling off a ride leaves its tour going, and finishes it rather than stops it if it's the sixth.
- That a ride which the last release without tours saved shows its stars, and that one which an earlier release saved under way shows what it can still earn (src/upgrade.tests).
- That some way of riding on really earns the number that's shown, for all that the viewer knows and if the child stays upright. src/outlook.tests compares it with a model that tries every way.
- That the host is number 1, that "Who's here" leaves nobody out, and that outings from before there were numbers get theirs in order. src/upgrade.tests starts on a store that such a release wrote.
- That no route at all shows an outing's friends the new name of someone who has gone (src/parting.tests).
- That a new code is too long to guess, that only its letters and digits count, that a ride has its path's bumps in a new order, and that the search for a win is right.
- That the calls on a ride's page are those that were made.
- Choices, pairings, Readies and joins made at the same moment, from an old screen, over a bad network or across a crash.
- The whole page, and accounts. That a hold and a letting go can be told apart without color was judged by eye.

Nothing stops two friends in one room from simply telling each other, or one person from making many accounts. There's no limit on how fast someone who is signed in makes calls.

## Finding your way
- share/riding.stet has one stretch's arithmetic, src/game.stet a whole ride, src/sight.stet what each person sees of it, src/stars.stet what it earns, and src/outlook.stet what it can still earn.
- src/state.stet has the saved data and its rules, with src/fair_play.stet and src/fair_tours.stet, src/quotas.stet each account's share of it, and src/access.stet says who may do what. outings, rides, playing, tours, tour_cards and board.stet are what the page calls, and src/secrecy.stet has only proofs about them. src/numbers.stet gives out numbers, and src/parting.stet keeps the names of those who go.
- site/ is the page, which starts in site/src/app.stet. Its scenes are in src/*_screens.tests.
- People join with a code that's mailed to them. At /people, staff invite and disable members, and admins give roles, and can demote or disable each other. The game needs neither.

The page uses Stet's look, data table, dialogs, toasts, tooltips, avatars and icons. It leaves out shortcuts, since a stray key would seal a choice for good, and the combobox, since a host picks from a handful of friends. The trail under the picture is a list and not a data table, since it's a drawing of the path, with nothing to sort.

## Putting it online
Stet's pages are experimental, and `stet doc KNOWN.pages` lists their known bugs.

Back up before you upgrade from a release without numbers. The first start numbers every saved outing, and the older release then refuses that data unless you let it drop the numbers and the saved names (`stet doc STORE-MIGRATIONS.back`).

The same goes for a release without tours, which refuses the data once a tour has been started. Stars aren't saved, so they change no data.

For a hosting service, run `stet release --verify --target x86_64-linux-gnu` and then `stet deploy docker`, which adds a Dockerfile and out/backup. Ship everything in out/, and give it these settings. `stet doc DEPLOY BACKUPS` has the rest.
- HOST=0.0.0.0 serves other machines, and PORT is 8080 by default. HOSTS lists the names that people call it by, separated by commas, such as notes.example.com or a router's nas.lan or nas.fritz.box. The server refuses any other, apart from an address or a local name such as localhost.
- STET_BEHIND_PROXY=https says that a proxy in front of it handles TLS. With no proxy, as on a local network, set it to `none`. Passwords and cookies then travel unencrypted.
- DATA is the folder that it saves in, which has to be on a disk that lasts. After the first start, set DATA_THERE=1, so that it won't start empty if that disk is missing. Back it up with `out/backup --from FOLDER --to NEW_FOLDER`, and never with cp.
- ADMIN_EMAIL and ADMIN_PASSWORD add an admin. Use an address that's yours, since its mail can reset the password. If no admin can sign in, a new address adds another.
- SMTP is the mail relay's HOST:PORT, and SMTP_LOGIN is user:password@HOST if it needs a login. MAIL_FROM is the sender's address, and SITE_URL is where a mail's links lead.
