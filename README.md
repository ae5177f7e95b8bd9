# What Helpers Always Ask

A help forum for a supercomputer. Researchers post problems, and staff reply with reusable clarifying questions. A question that was needed in three of a topic's last ten threads is put to new askers up front. Each topic shows its tally, and charts the rounds of clarification that its threads take. NOTES.md has the rules.

    ADMIN_EMAIL=you@example.com ADMIN_PASSWORD=… stet run --watch    # http://127.0.0.1:8081
    stet test

Both need Node 22.15 or later. Sign in as the admin, choose "Start with the usual topics and questions", and invite staff under People. Researchers join by themselves with a mailed code, which `stet run` prints. Admins can demote or disable each other.

## What's proved, and what's tested

Proved:

- No mutation lets anyone write or change a problem or a reply in someone else's name.
- No mutation lets a researcher close a thread, reopen someone else's, or change a topic or a question. None deletes a topic or a question.
- Given a topic's threads, a question qualifies exactly when at least three of the last ten needed it, each counting once. Fetching those threads and listing the questions that qualify is only tested.
- The server accepts a well-formed post whenever its topic exists, whatever the up-front questions are. That its answers are then saved is only tested.
- The answer fields that are worked out for a form include everything in its draft, whatever the questions have become. Keeping the draft and drawing the fields is only tested.
- While staff are waiting for details, asking again adds a round if the asker has written in between, and not if someone else has. Telling who wrote is only tested.

Checked by the server on every write, and tested, but not proved:

- Only the asker answers a clarifying question, and only staff ask one.
- Only staff mark what helped, as they close the thread.
- A closed thread takes no new questions or answers.

Everything else is only tested, including the charts' figures, who may read what, and lost replies, races and restarts.

## The code

src/rows.stet and src/state.stet have the saved data, src/rules.stet how it may change, and src/access.stet who may do what in a thread. src/learning.stet decides what goes up front. The screens are in site/src/. No table is private, since every member reads the whole forum.

The page uses Stet's look, data_table, code_view, combobox, dialog and menus. Stet has no part for charts, so those are drawn here. It leaves out tabs, since each screen has its own address, and the People screen is still the starter's list.

## Putting it online
Stet's pages are experimental, and `stet doc KNOWN.pages` lists their known bugs.

For a hosting service, run `stet release --verify --target x86_64-linux-gnu` and then `stet deploy docker`, which adds a Dockerfile and out/backup. Ship everything in out/, and give it these settings. `stet doc DEPLOY BACKUPS` has the rest.
- HOST=0.0.0.0 serves other machines, and PORT is 8080 by default. HOSTS lists the names that people call it by, separated by commas, such as notes.example.com or a router's nas.lan or nas.fritz.box. The server refuses any other, apart from an address or a local name such as localhost.
- STET_BEHIND_PROXY=https says that a proxy in front of it handles TLS. With no proxy, as on a local network, set it to `none`. Passwords and cookies then travel unencrypted.
- DATA is the folder that it saves in, which has to be on a disk that lasts. After the first start, set DATA_THERE=1, so that it won't start empty if that disk is missing. Back it up with `out/backup --from FOLDER --to NEW_FOLDER`, and never with cp.
- ADMIN_EMAIL and ADMIN_PASSWORD add an admin. Use an address that's yours, since its mail can reset the password. If no admin can sign in, a new address adds another.
- SMTP is the mail relay's HOST:PORT, and SMTP_LOGIN is user:password@HOST if it needs a login. MAIL_FROM is the sender's address, and SITE_URL is where a mail's links lead.
