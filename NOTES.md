# Notes

## Open questions about the spec

- **Does what someone wrote as staff count, once they're demoted?** We say yes: an allowance counts all of the account's threads and plain replies from the last 24 hours, whatever its role was then. So someone who was busy as staff may have to wait up to a day. The alternative is to count only what they wrote as a researcher.

## Rules that always hold

Who may see and do what:

- A visitor sees nothing until they sign in.
- Anyone may join, and no thread is confidential. A researcher (the role "member") reads every thread and chart, posts problems, and replies to anyone's.
- Only staff ask clarifying questions, close threads, and look after the topics and the questions.
- Only staff see email addresses. An admin is staff, and also gives out roles.
- Nobody writes in someone else's name, or changes what someone else wrote.
- Only the asker or staff can reopen a thread.
- A message is labeled "Staff" just if its author was staff when they wrote it. It only says that it asked, closed or reopened if it did.
- Someone who has been disabled can see and do nothing.

Clarifying questions:

- New askers meet a question up front when it was needed in at least three of that topic's last ten threads. Those are the ten that were posted last, open or closed, and a topic with fewer still needs three.
- Retiring a question overrules its count. It then can't go up front, be asked or be asked again. Where it's already waiting, the asker can still answer it.
- A question was needed in a thread if staff asked it there, or marked its up-front answer as helpful. It counts once per thread, however often it was asked, chased or marked.
- Only the asker can answer a clarifying question. Not even an admin can do it for them.
- Only staff mark which details helped, only as they close the thread, and only among those that were answered. An answer that's marked never changes.
- A closed thread takes no new questions or answers.
- Up-front questions are optional. A change in them never rejects or erases a post that's being written, and within the allowance a post is accepted whatever they are.
- An answer always stays under the wording that the asker was shown.
- Up-front answers only come with their post, at most one for each question. A post that answers one question twice is refused.
- Topics and questions are never deleted, and a thread stays in its topic.

Rounds and chasing:

- A round begins when staff ask or chase a question, and lasts until the asker replies or answers. A thread counts each round once. A reply in plain words never begins one.
- Questions that are asked or chased during a round join it, even if the thread was closed and reopened in between. Reopening isn't replying or answering, whoever does it.
- Staff may chase a waiting question, which is to ask it again, once the asker has replied or answered since it was last asked. The thread then needs details, and shows which questions that message asked for.
- A chased question keeps the wording that it's waiting under, even if the library's has changed. The asker has one field for it, with anything that they'd typed, and one answer settles it.
- Only closed threads are charted.

The daily allowance:

- A researcher may post 10 threads and 100 plain replies in any 24 hours, across all topics and threads. The two are counted apart, and something stops counting when it's exactly 24 hours old.
- Nobody gets past their allowance, even by sending several calls at once, and nobody's writing uses up someone else's.
- One more is refused, with a message that says which allowance is used up and when they can write again. All that they typed stays on the form, up-front answers included.
- Refused attempts don't count, a call that's repeated after a lost reply counts once, and a restart forgets nothing.
- Answering clarifying questions and reopening are never counted or limited. Staff have no allowance.

## Other rules that a user would notice

- No two topics have the same name, and no two questions the same wording, whatever their capitals, spacing or invisible marks.
- While there are no topics, staff can load four usual ones and eight questions.
- A reworded question keeps its count.
- A search looks for all of its words in each thread's title and opening post. It can be up to 2,000 characters long, and about 250 topics can be ticked at once.
- A thread opens with its last hundred messages, and "Show earlier replies" adds a hundred at a time.
- A thread needs staff until they reply, and again whenever its asker writes. Another researcher's reply changes nothing.
- The asker may answer some questions now and the rest later. Once one has been answered, staff can ask it afresh, in the library's wording.
- The picker only offers a waiting question when it can be chased. If it's sent sooner, it's left out of the message. With no other question, that message is a plain reply, or is refused if it has no text.
- A chased question is marked "Asked again", and its answer shows under each message that asked for it.
- If staff reword a question that's been answered and ask it afresh, an answer that was typed under the earlier wording is refused. It stays on the form, and clearing it shows the new wording.
- A thread can't be closed or reopened from a screen that hasn't shown its latest change.
- Staff who leave the dialog for closing a thread find their note and their ticks there when they come back.
- A closed thread still takes plain replies, which don't reopen it.
- A reopened thread keeps its helpful marks until staff close it again.
- An up-front answer that's been typed stays on the form and is posted, even if its question stops being up front or the asker picks another topic.
- If a direct call gives a wording that the question never had, the answer is saved under its current one. An answer to a question that doesn't exist is dropped.
- A refusal for a used-up allowance gives the time by the reader's own clock, rounded up to a second.
- A topic's chart draws the last thirty of its closed threads. Its averages cover them all.
