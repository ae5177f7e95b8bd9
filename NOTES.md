# Notes

## Open questions about the spec

- **What stops a member who floods the forum?** Only being disabled, and anyone can join again with another address. There's no quota, and nothing can be hidden or deleted, not even a password that was pasted by mistake. One account can post about 45 MB a second until the server's memory is full, and ten junk posts make a topic forget its up-front questions. The alternatives are joining by invitation (share/joining.stet), a daily allowance, and letting staff remove posts.
- **Which are a topic's "last ten threads"?** We take the ten that were posted last, open or closed. A topic with fewer than ten still needs three. So a rush of threads that staff haven't reached yet, as in an outage, can push a question off the form. The alternative is to count only threads that staff have written in.
- **What is a "round of clarification"?** We count one each time staff put clarifying questions to the asker. Questions that are added before the asker has written back join the same round, even if the thread was closed and reopened in between. Reopening isn't writing back, whoever does it. A reply in plain words is never a round.
- **Is chasing an unanswered question another round?** We say no. If the asker answers one of two, staff can't ask the other again, and their reminder is a plain reply. The chart then has one round where the thread went back and forth twice, and the thread says "Staff replied". The alternative is to let that question be asked again once the asker has written back.
- **Which threads are charted?** Only closed ones, since an open one may take more rounds yet.
- **Does an asker have to answer the up-front questions?** No. Someone who doesn't know the answer still needs help.
- **May staff overrule the count?** Only by retiring a question, as when its machine has gone. It then can't be asked or go up front, whatever its count. Where it's already waiting, the asker can still answer it.
- **Are any threads confidential?** No. Anyone can join, and everyone who has joined reads every thread.

## Rules that always hold

Who may see and do what:

- A visitor sees nothing until they sign in.
- A researcher (the role "member") reads every thread and chart, posts problems, and replies to anyone's.
- Only staff ask clarifying questions, close threads, and look after the topics and the questions.
- Only staff see email addresses. An admin is staff, and also gives out roles.
- Nobody writes in someone else's name, or changes what someone else wrote.
- Only the asker or staff can reopen a thread.
- A message is labeled "Staff" just if its author was staff when they wrote it. It only says that it asked, closed or reopened if it did.
- Someone who has been disabled can see and do nothing.

Clarifying questions:

- New askers meet a question up front when it was needed in at least three of that topic's last ten threads.
- A question was needed in a thread if staff asked it there, or marked its up-front answer as helpful. It counts once per thread, however often either happened.
- Only the asker can answer a clarifying question. Not even an admin can do it for them.
- Only staff mark which details helped, only as they close the thread, and only among those that were answered. An answer that's marked never changes.
- A closed thread takes no new questions or answers.
- A change in the up-front questions never rejects or erases a post that's being written.
- An answer always stays under the wording that the asker was shown.
- Up-front answers only come with their post, at most one for each question. The form never sends two, and a direct call that does is refused.
- Topics and questions are never deleted, and a thread stays in its topic.
- A round begins when staff ask a question, and lasts until the asker replies or answers. A thread counts each round once.

## Other rules that a user would notice

- No two topics have the same name, and no two questions the same wording, whatever their capitals, spacing or invisible marks.
- While there are no topics, staff can load four usual ones and eight questions.
- A reworded question keeps its count.
- A search looks for all of its words in each thread's title and opening post. It can be up to 2,000 characters long, and about 250 topics can be ticked at once.
- A thread opens with its last hundred messages, and "Show earlier replies" adds a hundred at a time.
- A thread needs staff until they reply, and again whenever its asker writes. Another researcher's reply changes nothing.
- Staff can ask a question again once it's been answered, but not while it's still waiting. The asker may answer some now and the rest later.
- If staff reword a question and ask it again, an answer that was typed under the earlier wording is refused. It stays on the form, and clearing it shows the new wording.
- A thread can't be closed or reopened from a screen that hasn't shown its latest change.
- Staff who leave the dialog for closing a thread find their note and their ticks there when they come back.
- A closed thread still takes plain replies, which don't reopen it.
- A reopened thread keeps its helpful marks until staff close it again.
- An up-front answer that's been typed stays on the form and is posted, even if its question stops being up front or the asker picks another topic.
- If a direct call gives a wording that the question never had, the answer is saved under its current one. An answer to a question that doesn't exist is dropped.
- A topic's chart draws the last thirty of its closed threads. Its averages cover them all.
