# Stuck on the Inner Lane

A bluffing game for two to six drivers on a two-lane roundabout. Each has a secret exit. In every round they all signal in public and then move in secret, and each may break that promise twice. Cars that aim for the same space stall, and the first to take their own exit wins.

A host shares a link or a code, and can fill the grid with robots. Races can be watched, replayed and run again, and the first screen keeps the score between friends. NOTES.md has the rules, and what was decided where SPEC.md is silent.

    stet run --watch    # serves it at http://127.0.0.1:8081, and needs Node 22.15 or later
    stet test           # runs the tests, some of them in Chromium
    stet prove          # proves the claims
    stet release        # writes a release of the server, with the page in it, to out/

Create an account on the first screen. That takes a code which is mailed to you, and with no mail settings the server prints it instead.

## What's proved, and what isn't
**Proved for every change that the server can save** (src/state.stet):
- Only the host starts a race, with at least two cars. From then on, no driver is added or replaced.
- No signal changes between the last one being given and the round being played.
- A sealed move, a dealt exit and a finished race's result never change.

**Proved of the function that does the job.** That the server calls it with the right values is only tested.
- What you're sent about a race is the same whatever move someone else has sealed, and until the race is over, whatever exit they were dealt (src/secrecy.stet).
- The moves are unsealed exactly when every driver who is still racing has chosen (src/access.stet). The compiler checks that only the five functions listed in src/main.stet can read a secret.
- In a race that's under way, a move is accepted exactly when all the signals are in, the driver hasn't chosen yet, there's a road that way, and it isn't a third fib (src/rounds.stet).
- Cars stall exactly when they aim for the same space, or for that of a stalled car (share/traffic.stet).
- A round charges one fib for each broken signal and for nothing else, moves a car only where its move leads, and never puts two cars on one space (src/playing.stet).

**Checked at every save, and tested:** nobody joins, signals, chooses or retires for someone else; nobody is towed early; a round is played with the moves that were sealed; and a driver gets home only by their own exit.

**Only tested:** which space each move leads to, that a car which hasn't stalled does advance, the deal, the limit of six cars, who wins and when, the robots, the standings, the accounts, that no other call gives a sealed move away, and everything that the page shows.

## Finding your way
- share/ has the roundabout and its traffic, which both the server and the page use.
- src/ is the server. race.stet is what's saved of a race, access.stet says who may see and do what, and referee.stet moves a race on after each call.
- site/src/ is the page. Start at race_screen.stet.

The page uses Stet's look, icons, avatar, data table, dialogs, toasts, tooltips and shortcuts. It leaves out tabs, since a driver needs the signals and the controls in view together.

Accounts are managed at /people. Staff can invite members and disable them. Admins give roles, and can demote or disable each other.

## Putting it online
Stet's pages are experimental, and `stet doc KNOWN.pages` lists their known bugs.

For a hosting service, run `stet release --verify --target x86_64-linux-gnu` and then `stet deploy docker`, which adds a Dockerfile and out/backup. Ship everything in out/, and give it these settings. `stet doc DEPLOY BACKUPS` has the rest.
- HOST=0.0.0.0 serves other machines, and PORT is 8080 by default. HOSTS lists the names that people call it by, separated by commas, such as notes.example.com or a router's nas.lan or nas.fritz.box. The server refuses any other, apart from an address or a local name such as localhost.
- STET_BEHIND_PROXY=https says that a proxy in front of it handles TLS. With no proxy, as on a local network, set it to `none`. Passwords and cookies then travel unencrypted.
- DATA is the folder that it saves in, which has to be on a disk that lasts. After the first start, set DATA_THERE=1, so that it won't start empty if that disk is missing. Back it up with `out/backup --from FOLDER --to NEW_FOLDER`, and never with cp.
- ADMIN_EMAIL and ADMIN_PASSWORD add an admin. Use an address that's yours, since its mail can reset the password. If no admin can sign in, a new address adds another.
- SMTP is the mail relay's HOST:PORT, and SMTP_LOGIN is user:password@HOST if it needs a login. MAIL_FROM is the sender's address, and SITE_URL is where a mail's links lead.
