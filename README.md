# What Helpers Always Ask

This is a help forum for a supercomputer. Researchers post problems under topics, and staff reply, often with a reusable clarifying question such as "What is the job ID?". Once a question has been needed in three of a topic's last ten threads, new askers meet it before they post, which saves a round of back and forth. The forum charts how many rounds each topic takes.

Askers can also correct their answers, and staff can move threads, remove and restore writing, and clear up after a spammer. NOTES.md has all the rules.

## Try it

You need Stet, and Node 22.15 or later. Run this in the project's folder. It saves its data in data/, and starts with an empty forum if that isn't there.

    ADMIN_EMAIL=admin@example.com ADMIN_PASSWORD=a-long-password stet run

1. Open http://127.0.0.1:8080, and sign in with that address and password. Choose "Start with the usual topics and questions". As the admin, you count as staff, and can invite more staff under "People".
2. Open the same address in a private window, choose "Create an account", and join as Ann, with ann@example.com. No mail is sent, so take her code from the terminal.
3. As Ann, choose "Ask for help" and then "Stalled jobs", give a title and say what happened, and choose "Post". Go back to "Threads" and do it twice more, so that there are three.
4. As the admin, open each of the three threads. Type "job ID" under "Clarifying questions", press Enter to pick the question, and choose "Send reply".
5. As Ann, open one of them, answer "48213", and choose "Send answers".
6. As the admin, open that thread and choose "Close thread". Tick her answer as one that helped, and choose "Close it".
7. In the private window, sign out and join as Bo, with bo@example.com. Choose "Ask for help" and then "Stalled jobs". The form now asks him "What is the job ID?" before he has posted anything.
8. Choose "Rounds". The chart has one closed thread under "Stalled jobs", with 1.00 rounds on average. Choose that topic to see why its question is up front.

## What's proved, and what's only tested

`stet prove` runs the proofs, and `stet test --scripts` runs the tests, some of which need Chromium.

The proofs are about what the server saves and sends. They trust Stet's store, its ids to sort in the order of posting, and its sign-in to say who is calling. They say nothing of a call that panics, or of what an earlier release saved. The rules on saved data in src/rules.stet are also checked on every write, and the rule that a new thread has at most one answer to each question is only checked.

- **Who may do what.** It's proved that a problem or a reply is only written by its author's own account, that only the asker answers or corrects, and that only staff ask, mark, close, move, restore, remove others' writing or change topics and questions. It's only tested that visitors and disabled people are kept out, and that researchers can't learn anyone's email address.
- **Up-front questions.** It's proved that a topic's are just those that aren't retired and were needed in three of its last ten threads, and that a tally has no wrong count. Whatever they are, a valid post within the allowance is accepted, and each answer keeps the wording that it was sent with, if its question ever had it. The rest of a tally, such as its order, is only tested.
- **Rounds and charts.** It's proved that a round is counted just when staff ask or chase outside one, that only the asker ends one, and that a question is only chased once its round has ended. It's also proved that a topic's totals cover each closed thread once, unless it's removed. The averages and bars, whose turn it is, and that asking, chasing and answering are accepted when they should be, are only tested.
- **Replies and the allowance.** It's proved that a plain reply is accepted just when the rules allow it, and that one which is overtaken is refused and changes nothing. It's also proved that a researcher's allowance stops them at 10 threads or 100 plain replies in 24 hours, and no sooner. That the form says truly when a reply began, and the time at which someone may write again, are only tested.
- **Closing and correcting.** It's proved that closing, reopening and correcting are accepted just when the rules allow them and the screen was up to date, and that a closed thread takes no question or answer. It's also proved that an answer changes at most three times, keeps its earlier versions, and never changes while it's marked. Saving a closing note is only tested.
- **Moving and removing.** It's proved that moving, removing and restoring change no words, status or rounds, and that a researcher who opens a thread isn't sent what's removed. It's also proved that clearing up after a spammer, if it's accepted, removes just their threads and replies. That no search or other call gives removed words away is only tested.
- **Screens.** It's proved that a form's list of answer fields has every question that it's given and every answer that's been typed. All else on a screen is only tested, including what a refusal says and that a form keeps its typing. It's also only tested that a thread opens with all its messages in order, and that the list has every thread that it should.

The tests also compare random runs with a plain model of the forum, and try lost replies, races, restarts, the largest calls and flooded threads.

## Limits

**Names and spam**

- Names aren't unique, so anyone can join as "Admin". Only the "Staff" label tells them apart.
- No screen changes a name, so a spammer's name stays beside their removed replies, even once they're disabled.
- The allowance is for each account, so a new email address brings a new one, even bo+2@example.com beside bo@example.com.
- Junk posts count among a topic's last ten threads. Eight of them, which is within one allowance, can push a question off the form until they're removed.
- Clearing up after a spammer has to fit in one request's 256 MB. It managed 2,500 of the longest threads with 25,000 replies, but was refused for 3,650 threads of 20,000 emoji, and for 3,500 replies that were each in another thread of that size. Staff then have to remove things one at a time.
- A refused call saves none of its text, but the server keeps about 500 bytes of it for a day, for up to 100,000 calls from each account.

**Removed words**

- **They stay on the server and in its backups,** and people may have read them already. So a password that was posted must still be changed, and removing frees no space.
- A title can be read and searched for until staff remove its whole thread. An answer's earlier versions can be read until the whole answer is removed, so correcting it hides nothing.
- An unsent correction can keep a removed answer in its author's browser, and a repeated one gets back the words that it carried.

**Reading**

- A search covers titles and opening posts, and skips replies and answers.
- Backticks around a command aren't shown, so ``export A=`hostname` `` reads as `export A=hostname`, with only its style to tell. To keep them, put the text between two lines of three backticks.
- A text is folded, with "Show all", if it has over 100 blocks of code, over 1,000 commands, over 2,000 lines outside its code, over 30 accents or other invisible characters in a row, or a line of code with over 1,000 characters that aren't plain ASCII. Unfolding it can take two seconds.
- If a batch of replies, or an opening post with its answers, is too much to draw at once, its heavier texts are drawn as the reader scrolls near them, which can hold up scrolling for a second. About 20,000 characters that aren't ASCII are enough for that.
- The slowest flooded thread that's been found opened in about five seconds. Only Chromium on a server has been timed, and only with up to eight questions in a thread, though staff can ask any number.
- Chromium scrolls no further than 33 million pixels, which eight batches of the tallest replies can reach after "Show earlier replies". A reload puts the forms back in reach.

## Putting it online

Stet's pages are experimental. For a hosting service, run `stet release --verify --target x86_64-linux-gnu` and then `stet deploy docker`, which adds a Dockerfile and out/backup. The Dockerfile, out/backup and `--verify` haven't been tried with this forum. Ship everything in out/, and give it the settings below. In Stet's full download, `stet doc DEPLOY BACKUPS` has the rest.

- HOST=0.0.0.0 serves other machines, and PORT is 8080 by default. HOSTS lists the names that people call it by, separated by commas, such as notes.example.com or a router's nas.lan or nas.fritz.box. The server refuses any other, apart from an address or a local name such as localhost.
- STET_BEHIND_PROXY=https says that a proxy in front of it handles TLS. With no proxy, as on a local network, set it to `none`. Passwords and cookies then travel unencrypted.
- DATA is the folder that it saves in, which has to be on a disk that lasts. After the first start, set DATA_THERE=1, so that it won't start empty if that disk is missing. Back it up with `out/backup --from FOLDER --to NEW_FOLDER`, and never with cp.
- ADMIN_EMAIL and ADMIN_PASSWORD add an admin. Use an address that's yours, since its mail can reset the password. If no admin can sign in, a new address adds another.
- SMTP is the mail relay's HOST:PORT, and SMTP_LOGIN is user:password@HOST if it needs a login. MAIL_FROM is the sender's address, and SITE_URL is where a mail's links lead.

Anyone who can reach the server can join and read it. If that includes strangers, set `anyone_may_join` to false in share/joining.stet, and have staff invite people. Admins can demote or disable each other, so give that role with care.

Data from earlier builds opens as it is. To go back to an earlier build after this one has saved, restore a backup. A tab that's open from before replies could be stopped is asked to reload when it sends one, and keeps its draft. An answer's draft from such a build is listed without its words until it's next edited.

## The code

The server is in src/, with a file for each feature and its tests beside it. Start with rows.stet and state.stet, which have the saved data, and access.stet, which says who may do what in a thread. learning.stet and up_front.stet decide what goes up front, and turns.stet counts the rounds. The screens are in site/src/. AGENTS.md says what to keep in mind as you change them.

The page uses Stet's look, data_table, code_view, combobox, dialog, menus and toasts. Stet has no part for charts, so those are drawn here. It leaves out tabs, since each screen has its own address, and diff_view, since earlier versions are listed whole and not compared. The People screen is still the starter's list.
