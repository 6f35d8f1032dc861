# Stuck on the Inner Lane

A bluffing game for two to six drivers on a two-lane roundabout. Each has a secret exit. In every round they all signal in public and then move in secret, and each may break that promise twice. Cars that aim for the same space stall, and the first to take their own exit wins.

A host shares a link or a code, and can fill the grid with robots. Races can be watched, replayed and run again, and the first screen keeps the score between friends. Once a race is over, its log and its replay show who was really ahead after each round. NOTES.md has the rules, and what was decided where SPEC.md is silent.

The host can also pick a cup of three or five races. Every place scores, the leader starts the next race at the back, and that race starts once everyone is ready. A minute after the first "Ready", the others can go on without whoever is missing. That countdown survives a restart, and downtime counts. Someone who is sitting a race out can still call the tow truck and tow, so the cup goes on even if everyone who started that race walks away.

A driver who holds a race up can be towed, a minute after someone has called the tow truck. A call survives a restart, and **time that the server was down counts.** So an outage just after a call can use up its minute of warning, and if the server is back within three minutes of the call, a driver may be towed without having seen it. After that the call has lapsed, and they get a new warning.

Someone who is about to be towed or left out sees the countdown on any race of their cup, wherever they've scrolled to.

A driver sees the roundabout, their exit, their moves, their rivals' fibs and the button that seals all together, on any phone whose window is **at least 360 by 640,** upright or on its side. On a smaller one, or while a notice about the truck shows, they may have to scroll.

    stet run --watch    # serves it at http://127.0.0.1:8081, and needs Node 22.15 or later
    stet test           # runs the tests, some of them in Chromium
    stet prove          # proves the claims
    stet release        # writes a release of the server, with the page in it, to out/

Create an account on the first screen. That takes a code which is mailed to you, and with no mail settings the server prints it instead.

## What's proved, and what isn't
The numbers are those of the rules in NOTES.md. Every proof trusts Stet's libraries, such as the store and the sign-in, and says nothing about a call that panics, which saves nothing. Three things that many of these rules rely on are only tested:
- **That the server accepts every fair request.** Most proofs say what can't be saved or sent, and not that the server will do what you ask.
- **That the page shows what it's given.** The proofs stop at the server's reply, or at the running order that the page works out.
- **That a car's "rounds to go" is the fewest possible.** A cup's points and the running order both go by that count, which is tested from every space to every exit.

**Proved for every change that the server can save,** and also checked at each save (src/rulebook.stet and src/state.stet). Most of these proofs assume that the saved races make sense, with no two cars on one space, for example. Every change is proved to keep them so, and an earlier release's races are checked at start-up.
- Only the host starts a single race or a cup's first, or calls it off. Every race starts with two to six cars, all on the outer lane, and from then on no driver is added, replaced, renamed or repainted (1, 2).
- A new race's code has at least twelve characters. That they're random is only tested.
- In a lobby, people enter only themselves, once each. Only the host adds a robot or removes someone else.
- Every car is dealt an exit at the start. Each exit and each sealed move belongs to that car's driver, and never changes (3, 4, 7).
- Nobody signals, chooses, seals a move or retires for another person (5).
- Nobody chooses before the last signal is in. From then until the round is played, no signal changes and no choice is taken back (6, 7).
- A round is played once everyone who is still racing has chosen and no sooner, with the moves that they sealed (7). A race that's under way is always waiting for a person, and never for a robot.
- A fib is charged for each broken signal that's played, and for nothing else. No third fib is sealed, and no signal or move leaves the road (8).
- A car moves only when a round is played, and then goes where its move leads, unless it stalls. It stalls exactly when it aims for the same space as another car, or for the space of one that has stalled (9). Two cars are never on one space (10).
- The history tells just what each car did, and is never rewritten (13).
- A driver gets home exactly when the exit that they take is their own, and a result never changes (11).
- Only a person in the race, or in its cup's field, can call the tow truck or tow, and not while the race is waiting for them (12).
- The truck is called a minute or more into a turn, in the caller's own name. The call ends with that turn, and while it stands, nobody can backdate, withdraw or replace it.
- A driver is towed only while the race is waiting for them, one to three minutes after the truck was called for that very turn. So they get two minutes at least, counting any time that the server was down (12).
- Only the host picks a cup, and only before the start. Only a person in its field can move it on, between its races, and it never has more races than were picked.
- A cup never drops a race, or lists one twice. Each later race has only cars of the field, with their own names and paints, and each car starts on the outer lane with two fibs and a newly dealt exit (2).
- A cup's race is scored as it ends and no sooner, and no other race is. Each car gets a point for each car placed strictly behind it, and a winner two more. Points never change (16).
- Nobody says "Ready" for another person, or takes it back, and it counts for one race. The first "Ready" starts the countdown, which nobody can move (17).
- A cup's next race has everyone who is ready and every robot, and nobody else. Only a person who is ready can start it without someone, and only after the full minute (17).
- A cup is ended early only after that minute, by the driver of the one car that's ready, and then stays ended.

**Proved of the function that does the job.**
- Each move leads one space on, in the lane that it names, or out by the exit beside the car (share/roundabout.stet).
- A race is over exactly when someone is home, no person is left on the road, or 30 rounds have been played. The winners are those who are home with the fewest fibs (src/race.stet).
- What the six queries about races tell you never depends on someone else's sealed move, nor on their exit until that race is over (src/secrecy.stet, 3, 4). That includes their refusals, but not how long they take. It assumes that no account has the id "robot", and a new query isn't covered until it's listed there.
- Towing takes out the car that was named and no other. Calling the truck moves no car, and changes no signal, exit or sealed move (src/towing.stet, 14).
- Calling the truck and towing are offered exactly to those who may do them. A fair call for the truck is always accepted, even from someone who is out or sitting out. Everyone who asks about the truck is told of a call that stands, and who made it (src/towing.stet).
- Signaling puts the signal that was asked for on the caller's car, and choosing seals the move that was asked for. Until the round is played, the saved race shows only that they've chosen (src/driving.stet).
- A signal passes its checks exactly when someone has yet to signal and there's a road that way. A move passes exactly when all the signals are in, the driver hasn't chosen yet, there's a road that way, and it isn't a third fib (src/rounds.stet). A robot never picks a missing road or a third fib (src/tactics.stet).
- In a cup's race, a car scores less than any that's placed ahead of it. Given each race's points, the table adds up every car's total, and ranks the cars by points, then races won, and then the last race's points (src/scoring.stet and src/cup_view.stet, 16). That it's given every finished race just once is only tested. So are the name on each line, and that the champion is whoever tops it once the cup is over.
- Between races, each person in the field is offered "Ready" until they've said it. Once they have and the countdown is over, they're offered a way to go on, whatever the others do (src/next_race.stet). Whether that's the next race or the end of the cup, and who is shown as missing, are only tested.
- Given the cars' totals, the grid puts one with more points behind one with fewer (src/next_race.stet). That it's given the right totals, and that level cars are in random order, is only tested.
- Given a race's rounds and exits, a running order lists every car once, with the leader first, in the position that a cup would give it (share/running_order.stet, 19). That the page gives it the right rounds and exits is only tested.
- After each round that this release plays, the order has each car as it really stood: home, out or so many rounds to go, with the fibs told so far (src/true_order.stet, 19). That assumes that the race's earlier rounds recorded its fibs correctly, which nothing checks for a race that an earlier release saved.

**Checked by the compiler** (src/main.stet): only five listed functions can open a secret, and only the referee can reach the two that open a robot's exit or a round's moves. No code can put a secret in an index, and only the three functions that deal or seal one can make a guess to compare with it. Only the listed functions can read the tables of secrets at all, so no other code can ask whether two are equal, such as a driver's last move and their next.

**Only checked at each save, and tested:** only staff can set someone else's name, and nobody opens more than 500 races in a day, with a cup counted as one.

**Only tested:**
- That the server accepts every fair call. src/plain_game.tests plays whole races against a plain version of the game, some with people sitting out, and compares what's refused, what's shown and each round's running order. src/plain_cup.tests does the same for whole cups.
- That whoever stays can end a race when the others walk away (15), in src/towing.tests, and can finish a cup, even if they're sitting out (15), in src/next_race.tests.
- That no mutation, robot or other query gives away an exit or a sealed move, or whether it's the same as an earlier one, and that nobody finds a race without its code. src/access.tests finds each route by itself.
- That no running order is shown until the race is over (3), in src/running_order.tests.
- That a turn fits on a phone, from the start of the race (20), in src/phones.tests, and that the countdowns stay in view (18), in src/warnings.tests. Both measure the page in Chromium alone, at the usual text size. The warnings are drawn from three of the six queries that are proved to keep the secrets.
- That a spent fib has no mask. The tests can't turn on high contrast, so they check that none is drawn at all.
- The order on a first race's grid, which exits are dealt, how well the robots drive, rematches, the list of races, the standings, the seconds on each countdown, the paint after a shared name, the accounts, the limit on calls, and everything that the page shows.

## Finding your way
- share/ has the roundabout, its traffic and how cars are placed, which both the server and the page use.
- src/ is the server. race.stet is what's saved of a race, access.stet says who may see and do what, referee.stet moves a race on after each call, and rulebook.stet judges every change. cup.stet is what's saved of a cup, scoring.stet works out its points, and next_race.stet takes it from race to race.
- site/src/ is the page. Start at race_screen.stet. race_screen.css fits it to each kind of screen, and warning.stet keeps a countdown in view.

The page uses Stet's look, icons, avatar, data table, dialogs, toasts, tooltips and shortcuts. It leaves out tabs, since a driver needs the signals and the controls in view together, and each of a cup's races has its own address. A running order is a plain list, like a cup's placings, and not a data table: a log has up to thirty, and each has to run in columns with no header to fit by the board. The page leaves out relative_time for the countdowns, since that goes by the device's clock. The keys are heard by a listener on the document, which passes them to the shortcuts.

Accounts are managed at /people. Staff can invite members and disable them. Admins give roles, and can demote or disable each other.

## Putting it online
Stet's pages are experimental, and `stet doc KNOWN.pages` lists their known bugs.

For a hosting service, run `stet release --verify --target x86_64-linux-gnu` and then `stet deploy docker`, which adds a Dockerfile and out/backup. Ship everything in out/, and give it these settings. `stet doc DEPLOY BACKUPS` has the rest.
- HOST=0.0.0.0 serves other machines, and PORT is 8080 by default. HOSTS lists the names that people call it by, separated by commas, such as notes.example.com or a router's nas.lan or nas.fritz.box. The server refuses any other, apart from an address or a local name such as localhost.
- STET_BEHIND_PROXY=https says that a proxy in front of it handles TLS. With no proxy, as on a local network, set it to `none`. Passwords and cookies then travel unencrypted.
- DATA is the folder that it saves in, which has to be on a disk that lasts. After the first start, set DATA_THERE=1, so that it won't start empty if that disk is missing. Back it up with `out/backup --from FOLDER --to NEW_FOLDER`, and never with cp.
- ADMIN_EMAIL and ADMIN_PASSWORD add an admin. Use an address that's yours, since its mail can reset the password. If no admin can sign in, a new address adds another.
- CALLS_PER_SECOND is how many calls one account may make each second, which is 25 by default.
- SMTP is the mail relay's HOST:PORT, and SMTP_LOGIN is user:password@HOST if it needs a login. MAIL_FROM is the sender's address, and SITE_URL is where a mail's links lead.
