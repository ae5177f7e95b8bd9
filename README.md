# What Helpers Always Ask

A help forum for a supercomputer. Researchers post problems, and staff reply with reusable clarifying questions, which they can chase if one is skipped. An asker can correct a mistyped answer, and its earlier versions are kept. A question that was needed in three of a topic's last ten threads is put to new askers up front. Each topic shows its tally, and charts the rounds of clarification that its threads take. Staff can move a misfiled thread, remove and restore what shouldn't be there, and clear up after a spammer, and researchers can remove their own words. A reply is stopped once if the asker writes while staff are typing, or if the thread is closed while its asker is. NOTES.md has the rules.

    ADMIN_EMAIL=you@example.com ADMIN_PASSWORD=… stet run --watch    # http://127.0.0.1:8081
    stet test

Both need Node 22.15 or later. Sign in as the admin, choose "Start with the usual topics and questions", and invite staff under People. Researchers join by themselves with a mailed code, which `stet run` prints. Admins can demote or disable each other.

## What's proved, and what's tested

The proofs are about what the server saves and sends, apart from one about the fields for answers. What a screen draws, what a refusal says, and that a form keeps what was typed, are only tested.

Proved of every change to the saved data, including any kind that's added later, and also checked on every write:

- A problem or a reply is only written or changed by its author's own account, and a researcher can't change someone else's name. But names aren't unique, so anyone can join as "Admin".
- Only the asker answers a clarifying question, or corrects the answer. Only staff ask or chase one, never a retired one, and it keeps its wording.
- An answer changes at most three times. Each earlier version is kept, in order, and so is the time of the latest correction.
- A question is only chased while it's waiting, once the round in which it was last asked has ended. Each chase is recorded under a new message that asks.
- Only staff close a thread, and only they or its asker reopen it. Only staff mark what helped, as they close it, and an answer never changes while it's marked.
- A closed thread takes no new questions, chases, answers or corrections, and up-front answers only come with their post.
- Only staff change a topic or a question. None is deleted, and no wording is forgotten.
- A message is saved as from staff just if its author was staff when they wrote it. It only says that it closed, reopened or moved the thread if it did. It only says that it asked if it's from staff, during a round.
- A thread's count of rounds goes up by one just when staff ask or chase outside a round. Only the asker ends a round. Their plain reply, answer or correction always does, and closing or reopening never does.
- Nothing that a researcher writes takes them past 10 threads or 100 plain replies in 24 hours, by the server's clock. Each thread and message keeps the time that it was written.
- Only staff move a thread, and each move adds a message that names the two topics.
- Only staff remove a thread, only they or its author remove a text, and only staff restore either. Each record says truly who and when, has a reason if the writing was someone else's, and stays as it is until the thing is restored.
- A removed thread takes no message, question, answer, correction, closing, reopening or move, and a removed text keeps its words.
- Moving, removing and restoring change no words, answers, marks, status, rounds or time of last activity. A screen that hasn't shown one of them can't close or reopen the thread.
- A thread records when its asker last replied, answered and corrected, and when it was last closed. Each of those moves just when that happens, so nobody else's writing moves the first three.
- Each thread's topic exists, and so do the thread and the question that a message, a clarifying question or an answer belongs to. A release also checks that of the rows that it starts with. The other rules here say nothing of what an earlier release saved.

Checked on every write, but not proved: a new thread has at most one answer to each question.

Proved of particular calls:

- A topic's up-front questions are just those that aren't retired and were needed in at least three of its last ten threads, each thread counting once. Those are the last ten posted that are now in that topic and aren't removed.
- A tally has every up-front question, marks just those as up front, and has no wrong count. That it lists the other questions that came up, its squares and its order are only tested.
- A post within the limits on length is accepted whenever its topic exists, it answers no question twice and its asker has allowance left, whatever the up-front questions are. Its title and body are saved, and so is each answer to a question that exists, with no others. An answer keeps the wording that it was sent with, if the question ever had it.
- A plain reply, a closing and a reopening are accepted just when NOTES.md allows them. The last two are refused if anything in the thread has changed since it was shown, and closing marks just the answers that were ticked. A reply's words are saved. Saving a closing note is only tested.
- A reply that says when it was begun is refused, and changes nothing, if it's from staff and the asker has written since, or if it's from the asker and the thread has been closed since and still is. No other plain reply is stopped like that. That the form sends the right beginning, says what happened, and goes through the next time, is only tested.
- An allowance only refuses a researcher who has 10 threads, or 100 plain replies, of their own that are under 24 hours old, removed or not. The time at which it says that they can write again is only tested.
- A reply that's accepted chases just those of its picked questions that can be chased, and never adds a second copy of one that's waiting. A later answer that's accepted is saved under the wording that it was sent with. That asking, chasing and answering are accepted when they should be, and that the new questions are the ones that staff picked, is only tested.
- A correction is accepted just when NOTES.md allows it and its form began from the present answer, whatever allowance is left. It takes that answer's place, and counts as the thread's latest activity, so the thread needs staff. It changes no other answer, no wording or mark, no count in a tally, no count of rounds, and not whether the answer was up front. That a repeated call counts once is only tested.
- A topic's totals of threads and rounds cover each of its closed threads once, and leave out those that are open or removed. Its columns are the thirty of those that were posted last, and the overview leaves out no topic. The averages, the bars, the figures for the whole forum and the split by up-front answers are only tested.
- A move, and removing or restoring a thread or a text, are accepted just when NOTES.md allows them, and take effect. Restoring one thing restores no other.
- If clearing up after a spammer is accepted, it removes all of that person's threads and replies and nothing else, and leaves earlier records as they were. That it's accepted when it should be, and the numbers that staff are told, are only tested.
- Each text that's sent with a thread or its earlier replies is just as it was written, unless it's removed. Then the reader gets only whether its author removed it, and the reason if they're staff or its author. At most a hundred messages are sent at a time.
- Each answer that's sent has the time of its latest correction, and says that the reader may correct it just if they can. Its earlier versions are sent on asking, as they were saved.
- A researcher is refused a removed thread, its earlier replies, and the earlier versions of an answer that's removed or in such a thread. The list, the tallies and a topic's chart have no removed thread. That no search, refusal or other call gives removed words away is only tested.
- A form's list of answer fields has every question that it's given, and every answer that's in its draft. A field takes a new wording only while it's empty.

It isn't proved that a thread opens at all, or that it comes with every message, question and answer, in order and under the right names, labels and wordings. Nor is it proved that the list has every thread that it should. Those are only tested.

The proofs take the store's word for what its tables do, and for ids sorting in the order of posting. They take the sign-in's word for who is calling and in what role, and say nothing of a call that panics.

Everything else is only tested:

- Visitors and disabled staff are refused by every route but those for signing in. Demoted staff lose their powers at once.
- No reply to a researcher or a visitor depends on someone else's email address.
- No reply to another researcher depends on a removed thread's title or texts, on a removed text or its earlier versions, or on a reason. Only staff can read a removed text or list what's removed.
- Random runs of 200 steps agree with a plain model of the forum (src/routes.tests). That's what checks whose turn it is in a thread.
- The built server answers promptly when a text or a list in a call to list, read, post, reply, answer, correct, move, remove or restore is as large as it takes, and it can still send and close a flooded thread. Of a researcher's 2,000 long replies, sent 25 at once, it accepts 100. It removes a spammer's 1,000 long threads and 2,080 long replies in one step (test/largest.mjs).
- In Chromium, a flooded thread opens within ten seconds, and can be answered, replied to, closed and removed (test/floods.mjs). slow/drawn_floods.mjs tries 122 more floods, and takes minutes, so run it by hand after changing how a text is drawn.
- The screens, the search, distinct names and wordings, lost replies, races and restarts.

## Limits on drawing a thread

A text is folded if it has over 100 blocks of code, over 1,000 commands, over 2,000 lines outside its code, over 30 accents or other invisible characters in a row, or a line of code with over 1,000 characters that aren't plain ASCII. "Show all" gives the whole of it as plain text, which can take two seconds.

If a batch of replies, or an opening post with its answers, is too much to draw at once, each of its heavier texts is drawn as the reader scrolls near it. That can happen to ordinary words too, once there are about 20,000 characters that aren't ASCII. Such a text looks the same, but can hold up scrolling for a second.

- The slowest flood that's been found opened in about five seconds, and most take one or two. That was in Chromium on a server. Other browsers and phones haven't been timed.
- Each press of "Show earlier replies" makes the page longer, and Chromium scrolls no further than 33 million pixels. Eight batches of the tallest replies that aren't folded can reach that, once they've all been scrolled through. A reload puts the forms back in reach.
- An answer is drawn under each message that asked for it, and nothing limits how many questions staff ask. Only threads with eight have been timed.

## The code

src/rows.stet and src/state.stet have the saved data, src/rules.stet how it may change, and src/access.stet who may do what in a thread. src/details.stet makes every change to a thread's questions and answers, apart from corrections, which are in src/correcting.stet. src/chasing.stet says which can be chased, src/overtaking.stet when a reply is stopped, and src/allowance.stet who may still write. src/learning.stet and src/up_front.stet decide what goes up front. src/moving.stet, src/removing.stet and src/spam.stet put things right. The screens are in site/src/, where a text has to be drawn by `Prose`, which asks effort.stet whether to fold it or wait. No table is private, since every member reads whatever isn't removed. So a new query has to get its thread from src/access.stet, and pass each text through `texts.shown`. An answer's earlier versions are removed along with it.

The page uses Stet's look, data_table, code_view, combobox, dialog, menus and toasts. Stet has no part for charts, so those are drawn here. It leaves out tabs, since each screen has its own address, and diff_view, since earlier versions are listed whole, as they were shown, and not compared. The People screen is still the starter's list.

## Putting it online
Stet's pages are experimental, and `stet doc KNOWN.pages` lists their known bugs.

A researcher may post 10 threads and 100 plain replies in any 24 hours, and staff have no limit. That allowance is for each account, and anyone may join, so a new email address brings a new allowance. A refused call saves none of its text, but the server keeps about 500 bytes for a day to recognize a repeat, for up to 100,000 calls from each account. If strangers can reach the server, set `anyone_may_join` to false in share/joining.stet.

**Removed words stay on the server and in its backups,** and people may have read them already. So a password that was posted must still be changed. Removing frees no space either. Correcting an answer hides nothing, since any reader can ask for its earlier versions until the answer is removed.

Clearing up after a spammer is one change, which has to fit in a request's 256 MB. By hand, 2,500 threads of the greatest length and 25,000 replies took 2 seconds. With 3,650 and 36,500, a year's allowance, it was refused and nothing was removed.

Data from earlier builds opens as it is. To go back to one after this build has saved, restore a backup. A tab that's open from before replies could be stopped is asked to reload when it sends one, and keeps its draft. An answer's draft from such a build is listed without its words until it's next edited.

For a hosting service, run `stet release --verify --target x86_64-linux-gnu` and then `stet deploy docker`, which adds a Dockerfile and out/backup. Ship everything in out/, and give it these settings. `stet doc DEPLOY BACKUPS` has the rest.
- HOST=0.0.0.0 serves other machines, and PORT is 8080 by default. HOSTS lists the names that people call it by, separated by commas, such as notes.example.com or a router's nas.lan or nas.fritz.box. The server refuses any other, apart from an address or a local name such as localhost.
- STET_BEHIND_PROXY=https says that a proxy in front of it handles TLS. With no proxy, as on a local network, set it to `none`. Passwords and cookies then travel unencrypted.
- DATA is the folder that it saves in, which has to be on a disk that lasts. After the first start, set DATA_THERE=1, so that it won't start empty if that disk is missing. Back it up with `out/backup --from FOLDER --to NEW_FOLDER`, and never with cp.
- ADMIN_EMAIL and ADMIN_PASSWORD add an admin. Use an address that's yours, since its mail can reset the password. If no admin can sign in, a new address adds another.
- SMTP is the mail relay's HOST:PORT, and SMTP_LOGIN is user:password@HOST if it needs a login. MAIL_FROM is the sender's address, and SITE_URL is where a mail's links lead.
