# Stuck on the Inner Lane

This is a bluffing game for friends to play in their browsers. Two to six cars race round a two-lane roundabout, and each driver has a secret exit. In every round they all signal in public and then move in secret, and each may break that promise twice. Cars that aim for the same space stall, and the first driver to take their own exit wins.

You can play one race, or a cup of three or five, and robots can fill the empty places. NOTES.md has the finer rules.

## Your first race
You need Stet, and Node 22.15 or later. Start the server from this folder, and open http://127.0.0.1:8080.

    stet run

1. Press **Create an account.** Enter an email address such as `ann@example.com`, the name `Ann` and a password such as `round-and-round`, and press **Join.**
2. The page says that it has emailed you a code, but `stet run` prints the mail in your terminal instead. Enter the code that you see there, which will differ from this one, and press **Join** again.

       mail: not sent, to "ann@example.com": "Your code to join"
       mail:   g5dh-bmgp-zp5j

3. Press **Host a race,** then **Add a robot,** and then **Start the race.** You drive the red car, and the robot Gasket drives the blue one. The yellow sign is your secret exit.
4. Signal by pressing a move that says "On course". The inner lane is quicker, so that's often **Move in** at first.
5. Press **Seal my move** to do as you signaled, and both cars move. If you're told that you'll clash with Gasket, you can pick another move first, which spends one of your two fibs.
6. Do the same in each round until you're on the outer lane beside your exit, where **Move out** says "Your exit!". Signal that and seal it. If you're the first one home, the page says "You win!".

The exits are dealt at random, so Gasket may get there first. If so, press **Race again,** add a robot and have another go.

To race friends, put the server online as described below, and send them the link or the code from the lobby. If one of them stops answering, the others can call the tow truck and have them towed out.

## What's proved, and what's only tested
**These are proved of every change that the server can save,** and are checked again at each save (src/rulebook.stet and src/state.stet).
- Only the host picks a cup, starts a first race or calls it off. A race starts with two to six cars, and keeps those drivers.
- Nobody joins, signals, chooses, retires or says "Ready" for another person.
- Nobody chooses before the last signal is in, and from then on no signal changes. Exits and sealed moves never change, and a round is played with the moves that were sealed, once everyone who is racing has chosen.
- Each broken signal that's played costs a fib, nothing else does, and no third fib is sealed.
- A car goes where its move leads, unless it clashes or is blocked. Two cars never share a space, and a driver gets home only by their own exit. The history tells what happened, and neither it nor a result is ever rewritten.
- A driver is towed only while the race is waiting for them, by a person in that race or its cup, one to three minutes after the truck was called for that turn.
- A cup's race is scored once, as it ends, by how its cars are placed, and its points never change. The next race leaves out only those who aren't ready, and only after the full minute.

**These are proved of the functions that do the job.**
- None of the six queries about races gives a reply that depends on another driver's sealed move, or on their exit before that race is over (src/secrecy.stet). The compiler also checks that only the functions listed in src/main.stet can read a secret.
- The signal and the move that are saved are the ones that you asked for. A race is over exactly when someone is home, no person is left on the road, or 30 rounds have been played. Its winners are those who are home with the fewest fibs.
- Whoever may call the truck or tow is offered that, and a fair call for the truck is accepted. Between a cup's races, everyone in its field is offered "Ready", and whoever has said it is offered a way to go on after the countdown.
- Given each race's points, a cup's table has the right totals and order, and given those totals, the grid has the leader at the back. Given a race's rounds and exits, a running order places the cars as a cup would. Passing the right values to those three is only tested.

**The proofs assume** that Stet's libraries work, such as the store and the sign-in, and that no account has the id "robot". Most assume that the saved races make sense, which is proved of each change and checked at start-up. They say nothing about how long a reply takes, or about a call that panics, which saves nothing. The running order also trusts the fibs that an earlier release recorded.

**Everything else is only tested,** and these matter most.
- The server accepts every fair request, and whoever stays can finish a race or a cup. src/plain_game.tests and src/plain_cup.tests compare it with a plain version of the rules.
- A car's "rounds to go" is the fewest possible. Points and running orders both depend on that.
- No mutation or robot gives a secret away, and nobody finds a race without its code (src/access.tests).
- The page shows what the server sent, holds back the running order until the race is over, fits a turn on a phone and keeps warnings in view. Its layout is measured only in Chromium, at the usual text size.
- The deal, the robots' driving, the naming of a champion, rematches, the first screen and the accounts work as they should. The limit of 500 races a day is also checked at each save.

## Known limits
**Someone can miss a warning.**
- The first screen shows no countdown, so someone who waits there sees only "Your turn" until they're towed or left out. It doesn't tell someone who is sitting out that the race is stuck, either.
- Countdowns survive a restart, and the time that the server was down counts. After an outage, a driver may be towed or left out at once, or a cup ended, before they've had a chance to answer.

**Names can mislead.**
- Two cars can still look as if they have the same name. Someone whose own name is "Sam (blue)" keeps it as it is, and no paint is added to names that differ only by a doubled or an invisible space.
- A running order cuts long names short, so two Christophers lose the paint that follows, and only their cars' colors tell them apart.
- A name with a right-to-left override (U+202E) in it turns the rest of its log entry backwards for everyone.

**The page has some rough edges.**
- A whole turn fits in a window of 360 by 640 or more, upright or on its side. In a smaller one, or while a notice about the truck shows, you may have to scroll. At 320 pixels wide, the page also slides sideways.
- On a very slow connection, the buttons show a few seconds before they work, and a press in that time is lost with no notice.
- The keys 1, 2, 3 and S depend on the keyboard's layout. S does nothing on a Russian one, and the digits need Shift on a French or a Czech one. After Enter on "Seal my move" ends a round, Tab skips the next round's moves.
- "Join the rematch" is still offered when the rematch is full. It then only says so, and you can't open another from that result until the first has started.
- You can't see who is really ahead until the race is over, since that would give the exits away.

**Old races are open to guessing.** An early release gave races six-character codes, and those still work. A stranger who guesses one can watch that race, or join it if it hasn't started.

## Putting it online
`stet release` writes the server, with the page in it, to out/. Ship everything in that folder, and run out/main with the settings below. Stet's pages are still experimental.

**The built server lets nobody join until SMTP is set,** and tells them "This site can't send email yet." Only `stet run` prints the mail by itself. To try a built server on your own machine, set `SMTP=log`.
- SMTP is the mail relay's HOST:PORT, and SMTP_LOGIN is user:password@HOST if it needs a login. MAIL_FROM is the sender's address, and SITE_URL is where a mail's links lead.
- HOST=0.0.0.0 serves other machines, and PORT is 8080 by default. HOSTS lists the names that people call it by, such as race.example.com, separated by commas. The server refuses any other, apart from an address or a local name such as localhost.
- STET_BEHIND_PROXY=https says that a proxy in front of it handles TLS. With no proxy, as on a local network, set it to `none`. Passwords and cookies then travel unencrypted.
- DATA is the folder that it saves in, which has to be on a disk that lasts. After the first start, set DATA_THERE=1, so that it won't start empty if that disk is missing.
- ADMIN_EMAIL and ADMIN_PASSWORD add an admin. Use an address that's yours, since its mail can reset the password. If no admin can sign in, a new address adds another.
- CALLS_PER_SECOND is how many calls one account may make each second, which is 25 by default.

This copy of Stet can't write a Dockerfile or a backup tool. So to make a backup, stop the server, copy the whole DATA folder with `cp -a`, and start it again. Never copy the folder while the server is running. To restore a backup, start the server with DATA set to a copy of it.

Accounts are managed at /people. Staff can invite members and disable them. Admins give roles, and can demote or disable each other.

## Working on it

    stet run --watch    # serves it at http://127.0.0.1:8081, and rebuilds it as you edit
    stet test           # runs the tests, some of them in Chromium
    stet prove          # proves the claims

The server is in src/, the page is in site/, and what both use is in share/. AGENTS.md says where to start reading.

The page uses Stet's look, icons, avatar, data table, dialogs, toasts, tooltips and shortcuts. It leaves out tabs, since a driver needs the signals and the controls in view together, and each of a cup's races has its own address. A running order is a plain list and not a data table, since a log has up to thirty, and each has to run in columns with no header. The countdowns don't use relative_time, since that goes by the device's clock.
