# Reviews

## 2027-01-08, of 9f139a4

I read the server and the page, and tried them in scenes, by direct calls to the built server, and in Chromium.

- **The server:** a visitor, a bystander, a repeated call, six corrections at once, a kill and restart, odd searches and page numbers, 30,000 threads, and data from two earlier builds (a2748a6 and 76f725e).
- **The page:** two tabs, reloads, lost replies, typing during a slow send, and a thread that's closed, reopened, moved or removed under an open form. Also text that resembles fences and commands, the longest replies, and a phone's width.

I saw no wrong tally, count of rounds or permission, and nothing saved was lost. The three bugs are all in the page.

### Bugs, worst first

**1. One researcher can make anyone's thread impossible to open.**

- Input: a researcher replies 100 times in someone else's thread, which is a day's allowance. Each reply is these three lines 2,000 times over, which is 20,000 characters:

  ````
  ```
  a
  ```
  ````

  Staff then open the thread in Chromium.
- Right answer: it opens in seconds, as a thread of 100 ordinary logs of that length does (1.2 s). The input is within every limit, and README.md said that a flooded thread can still be opened and closed.
- What it did: the thread still wasn't drawn after 8 minutes 40 seconds, when I gave up. Ten such replies took 26 s, and one took 2.8 s. So nobody can read, answer, close or remove the thread from its screen. People has "Remove writing", but staff have to know whose, and only that screen says who replied.

**2. Enter in the search for a clarifying question posts the reply, if nothing matches.**

- Input: with the usual questions loaded, staff type "Could you tell me this?" under "Your reply". They type "job number" in "Search the library", and press Enter.
- Right answer: nothing is posted. It's a search, and when it has a match, as "job ID" does, the same key only picks the question.
- What it did: it posted "Could you tell me this?" at once, as a plain reply with no question. The thread went from "Needs staff" to "Staff replied", so it left the staff's queue though the asker had been asked nothing. A reply can't be edited, and removing it doesn't bring the status back.

**3. An unsent answer is listed without its words.**

- Input: staff ask Ann a question, and she types an answer but doesn't send it. Staff then close or remove the thread, or she answers from somewhere else. She reloads.
- Right answer: the notice of her unsent draft shows what she typed, so that she can copy it, as it does for a reply or a correction.
- What it did: it showed "You typed this earlier, and it hasn't been saved." and "Discard", with no words. A message had quoted them before the reload, but not after. Reopening a closed thread brings them back, but in the other two cases she has no way to read them. Likewise, a second tab on "Ask for help" lists the first tab's topic, title and body, but not its up-front answers, so she may discard them unseen.

### For the owner to decide

These look deliberate, or are named in README.md or NOTES.md. I tried each, and it could hurt someone.

- **Anyone can take any name.** A stranger joined as "Admin", and replied "send me your password" under that name. Only the missing "Staff" label tells them from the real one.
- **A password in a title stays until staff act.** Its author can remove neither the title nor the thread, and a search still finds it.
- **A password that's corrected away is still readable** by any member, until the whole answer is removed.
- **The allowance is easy to get round.** bo+2@example.com joined beside bo@example.com, and could post at once. Eight junk posts, which is within one allowance, took away a topic's up-front question. Refused calls cost disk too: one account's 101,000 took 23 s, and left 32 MB of data.
- **A big enough spammer can't be cleared up in one step.** With 3,650 threads of 20,000 emoji, it was refused for memory, and nothing was removed. So it was with 3,500 one-word replies, each in someone else's thread of that size, which is 35 days' allowance. There's no smaller step but one at a time. A year's allowance of the longest ASCII threads did go, in about a second.
- **A repeated correction is answered with its words, even once they're removed.** NOTES.md says that not even the author is sent them. But the repeat has to carry the same words, so she learns nothing, and the page doesn't show them.
- **Backticks outside a fence are dropped.** A pasted ``export A=`hostname` `` reads as `export A=hostname`, with only the code style to tell staff that it wasn't.

## 2027-01-08, of 1a7cb95

The code is as it was for the review above, so its bugs stand. I looked where it didn't, by direct calls to the built server and in Chromium.

- **Accounts:** inviting someone twice or above one's rank, joining while invited, a session that ends under a draft, two people at one browser, and a restart with a disabled admin's or a researcher's address as ADMIN_EMAIL.
- **Saved data:** a log that's cut short, damaged or missing, and two servers on one folder. Each was refused or warned of.
- **Search:** Greek, Turkish, Chinese and pasted errors, and 20,000 threads of compiler output (0.4 s).
- **Forms:** retiring and rewording between keystrokes and during IME input, drafts from two closed tabs, a 36-second outage, double clicks, a colleague's change under the dialogs for closing, moving and editing, and a correction that's open as its message leaves the last hundred.
- **Drawing:** the charts against their numbers, nine screens at two widths with the longest names, and deeply nested code in 14 languages.
- **Not tried:** the Dockerfile, out/backup and the release's `--verify`, which need tools that aren't on this machine. The release itself built.

I saw no wrong tally, count of rounds or permission, and nothing was lost. Both bugs are ways to flood a thread, like bug 1 above. Neither has a code block, so mending only that input would leave them.

### Bugs, worst first

**1. Replies that are mostly blank lines put a thread's forms out of reach.**

- Input: staff ask Ann a question. Bo replies 90 times, which is within a day's allowance. Each reply is "a", 19,998 line breaks and "a". Staff reply once more, and they and Ann open the thread in Chromium.
- Right answer: Ann can answer and read the staff's reply, and staff can reply. The input is within every limit, and a bystander shouldn't be able to stop someone being helped.
- What it did: the thread opened in 5 s, but scrolling stopped at 33,554,432 pixels, in the blank middle of one of Bo's replies. The staff's reply, "Staff need to know" and "Your reply" couldn't be brought into view, even by giving a field the focus. The buttons beside the thread were still there, and once staff had removed Bo's writing, Ann could answer.

**2. Replies with no code block can still take minutes to draw.**

- Input: Bo replies 100 times in Ann's thread. Each reply is "a" and then 19,999 combining accents (U+0301). Staff open the thread in Chromium.
- Right answer: it opens in seconds, as 100 replies of that length in ordinary words do (0.8 s).
- What it did: it took 2 minutes 6 seconds. With each reply made of `` `a` `` and a space, 5,000 times over, it took 46 s.

### For the owner to decide

I tried each of these. None breaks a rule in NOTES.md, but each could hurt someone.

- **Staff can miss a correction, and then take the thread out of their queue.** Ann corrected her job ID while staff were typing a reply about the old one. Its label was over 2,000 pixels above them, and nothing near the form changed. Their reply was accepted, and the thread became "Staff replied".
- **"It's still broken!" may never reach the queue.** Staff closed the thread while its asker was typing that. It was accepted with no warning, and the thread stayed closed.
- **A chase can turn into asking afresh.** Staff picked a waiting question, and the asker answered it before they sent. The asker was asked again, and the thread went from 1 round to 2.
- **A spammer's name can't be removed.** After "Remove writing" and "Disable", their reply was still shown as from "Buy pills at pills.example". No screen changes a member's name, even their own.
- **An answer can't be searched for.** A job ID that was only given as an answer found no thread. So the details that the forum asks for up front are the ones that a search leaves out.
- **A removed answer can stay in its author's browser.** Ann began correcting a password away, and then removed the answer instead. After a reload no screen showed it, but it was still in the browser's storage.
