# Are You Still Holding On

A cooperative game for two. A parent secretly decides when to let go of the bicycle, and the child can only check by risking a wobble.

Anyone can start an *outing*, invite friends with its code, and as its host pair them up on one of three paths. The two riders seal a choice on each of twelve stretches, call out to each other (truthfully or not), and then watch a replay of what really happened. The other friends can watch. SPEC.md is the brief, and NOTES.md has the rules and the open questions.

    stet run --watch    # serves it at http://127.0.0.1:8081, and prints the codes that it would mail
    stet test           # checks the code and runs its tests
    stet prove          # proves its claims
    stet accept         # records the stored types, after they change
    stet release        # writes a release of the server, with the page in it, to out/

It needs Node 22.15 or later, and a few tests need Chromium. To try it alone, make two accounts in two browser profiles. A built server starts with no settings, but nobody can join until it can send mail, so on your own machine give it `SMTP=log`.

## What's proved
About the game, for every course and every choice:
- A bump costs nothing while the parent holds on, and being held never leaves the child worse off. Looking back always costs balance.
- The count of stretches alone is the run since the last hold. A ride is won exactly when it has twelve stretches, ends upright, wasn't called off, and had no hold on the last three.
- The game takes a choice exactly when the ride is under way, that player hasn't chosen yet, and it isn't a sixth hold.
- What's worked out for each viewer has a past grip just where the child looked back, and it's the true one. Beyond that, the child's moves, who has chosen and how the ride ended, the child's view depends only on their balance and their own choice, the parent's only on the bumps and their own grips, and an onlooker's on nothing.
- Whatever the child feels on a stretch alone, a wobble could have felt the same while they were held.
- There's a replay exactly for the two riders of a ride that's over.

About the saved data, for every mutation:
- Only its host changes or deletes an outing, or pairs two of its friends. Only you can put yourself in one, and only you or its host can take you out.
- Only the parent chooses a grip, and only the child a move. Neither can be changed, and a stretch is ridden only when both are in. The riders, the course, the past stretches and a finished ride never change.
- A call is only saved under the name of whoever made it, and is never changed.

The proofs take the store's word for how it keeps rows. The compiler checks that only src/access.stet and the store's rules open a saved game.

## What's only tested
- That the routes send each person their own view and nothing more. src/secrets.tests plays a scene twice with one secret changed, and compares every reply.
- That the routes save the choice that was sent, and only for the current stretch, and that each rider can call out only their own lines.
- That joining takes the code, that only the host is shown it, and that strangers find no outing or ride.
- That nobody is on two rides at once in an outing, and that deleting one leaves nothing behind. The store checks both on every change.
- The exact cost of each move, what's in a replay, and that every course can be won.
- Choices made at the same moment, from an old screen, over a bad network or across a crash.
- The whole page, and accounts.

Nothing stops two friends in one room from simply telling each other, and there's no limit on how many outings or rides someone makes.

## Finding your way
- share/riding.stet has one stretch's arithmetic, src/game.stet a whole ride, and src/sight.stet what each person sees of it.
- src/state.stet has the saved data and its rules, and src/access.stet says who may do what. outings, rides and playing.stet are what the page calls.
- site/ is the page, which starts in site/src/app.stet. Its scenes are in src/*_screens.tests.
- People join with a code that's mailed to them. At /people, staff invite and disable members, and admins give roles, and can demote or disable each other. The game needs neither.

The page uses Stet's look, data table, dialogs, toasts, tooltips, avatars and icons. It leaves out shortcuts, since a stray key would seal a choice for good, and the combobox, since a host picks from a handful of friends. The trail under the picture is a list and not a data table, since it's a drawing of the path, with nothing to sort.

## Putting it online
Stet's pages are experimental, and `stet doc KNOWN.pages` lists their known bugs.

For a hosting service, run `stet release --verify --target x86_64-linux-gnu` and then `stet deploy docker`, which adds a Dockerfile and out/backup. Ship everything in out/, and give it these settings. `stet doc DEPLOY BACKUPS` has the rest.
- HOST=0.0.0.0 serves other machines, and PORT is 8080 by default. HOSTS lists the names that people call it by, separated by commas, such as notes.example.com or a router's nas.lan or nas.fritz.box. The server refuses any other, apart from an address or a local name such as localhost.
- STET_BEHIND_PROXY=https says that a proxy in front of it handles TLS. With no proxy, as on a local network, set it to `none`. Passwords and cookies then travel unencrypted.
- DATA is the folder that it saves in, which has to be on a disk that lasts. After the first start, set DATA_THERE=1, so that it won't start empty if that disk is missing. Back it up with `out/backup --from FOLDER --to NEW_FOLDER`, and never with cp.
- ADMIN_EMAIL and ADMIN_PASSWORD add an admin. Use an address that's yours, since its mail can reset the password. If no admin can sign in, a new address adds another.
- SMTP is the mail relay's HOST:PORT, and SMTP_LOGIN is user:password@HOST if it needs a login. MAIL_FROM is the sender's address, and SITE_URL is where a mail's links lead.
