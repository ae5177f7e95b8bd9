# Notes

## Open questions about the spec

None.

## Rules that always hold

Who may see and do what:

- A visitor sees nothing until they sign in, and someone who has been disabled can see and do nothing.
- Anyone may join, and no thread is confidential. A researcher (the role "member") reads every chart and whatever isn't removed, posts problems, and replies to anyone's.
- Only staff ask clarifying questions, look after the topics and the questions, and see email addresses. An admin is staff, and also gives out roles.
- Only the asker answers a clarifying question or corrects an answer. Not even an admin can do it for them.
- Nobody writes in someone else's name, or changes what someone else wrote.
- A message is labeled "Staff" just if its author was staff when they wrote it. It only says that it asked, closed, reopened or moved if it did.

Clarifying questions:

- New askers meet a question up front when it was needed in at least three of that topic's last ten threads. Those are the ten that were posted last, open or closed, and a topic with fewer still needs three.
- A question was needed in a thread if staff asked it there, or marked its up-front answer as helpful. It counts once per thread, however often it was asked, chased or marked.
- Tallies, up-front questions and charts are always what they'd be if every thread had been posted in its present topic, and removed threads had never been posted. Only closed threads are charted.
- Topics and questions are never deleted. Retiring a question overrules its count, so it can't go up front, be asked or be chased. Where it's already waiting, the asker can still answer it.
- Up-front questions are optional. A change in them never rejects or erases a post that's being written, and within the allowance a post is accepted whatever they are.
- Up-front answers only come with their post. A post that answers one question twice is refused.
- An answer always stays under the wording that the asker was shown, wherever it's drawn. That includes a draft that's listed, and an answer that's been corrected.

Rounds and chasing:

- The asker *writes back* when they reply, answer or correct an answer. Closing, reopening, moving, removing and restoring aren't writing back, whoever does them.
- A round begins when staff ask or chase a question, never with a reply in plain words, and only ends when the asker writes back. Questions that are asked or chased meanwhile join it, and a thread counts each round once.
- Staff may *chase* a waiting question, which is to ask it again, once the asker has written back since it was last asked. The thread then needs details, and shows which questions that message asked for.
- A chased question keeps the wording that it's waiting under, even if the library's has changed. The asker has one field for it, with anything that they'd typed, and one answer settles it.

Closing and reopening:

- Only staff close a thread, and only they or its asker reopen it.
- Neither can be done from a screen that hasn't shown the thread's latest change, whether that's a message, an answer, a correction, a move, a removal or a restoring. So a bystander's reply can make either take a second press.
- Only staff mark which details helped, only as they close the thread, and only among those that were answered. A reopened thread keeps its marks until staff close it again, and an answer never changes while it's marked.
- A closed thread takes no question, chase, answer or correction. It takes plain replies, which don't reopen it. The asker's form says so, and how to reopen it.

Correcting an answer:

- The asker can correct an answer that they gave up front or later, even if its question has been reworded or retired. Each answer can be corrected three times.
- The screen offers a correction only where one can be made, and its field starts with the present answer.
- A correction has an answer's limit on length. One that's blank, or exactly the present answer, is refused.
- It takes the answer's place wherever the thread shows it, and is labeled "Corrected", with the time of the latest correction. No earlier version is lost, and a reader can ask to see them, oldest first.
- As with answering, the thread then needs staff and goes to the top of the list. A correction touches no other answer, and changes no tally, no count of rounds, and not whether the answer was up front.

Replies that are overtaken:

- When staff are writing in someone else's thread, and its asker writes back after they first typed or picked a question, their next Send is stopped, even if the news hadn't reached their screen. The form says what the asker did.
- Sending again posts the reply, unless the asker has written back again. Nobody else's writing stops it.
- If a thread was open when its asker began a reply, and is closed when they send it, that Send is stopped. They can reopen and send, or send again, which leaves it closed.

The daily allowance:

- A researcher may post 10 threads and 100 plain replies in any 24 hours, across all topics and threads. The two are counted apart, and something stops counting when it's exactly 24 hours old, whether or not it has been removed.
- Nobody gets past their allowance, even by sending several calls at once or through a restart, and nobody's writing uses up someone else's.
- One more is refused, with a message that says which allowance is used up and when they can write again.
- Answering, correcting, reopening and removing use no allowance, and work when it's used up.
- Staff have no allowance, but what someone wrote as staff counts toward theirs once they're demoted.

Refusals and repeats:

- A post, a reply or a correction that's refused or stopped changes nothing, and counts toward no limit. Its form says why, and keeps all that was typed or picked, up-front answers included.
- One that's repeated after a lost reply counts once.

Moving and removing:

- Only staff move a thread, open or closed, and only to a different topic. The thread shows who moved it, when, and between which topics.
- Only staff remove a thread. It leaves the list and searches, and takes no reply, question, answer, correction, closing, reopening or move until it's restored. At its address, a researcher sees only that it was removed, and its asker also sees why.
- A *text* is the body of an opening post, the words of a reply or closing note, or an answer with all of its earlier versions. So one earlier version can't be removed by itself, and a title goes only with its thread.
- Staff may remove anyone's text, and a researcher their own, even if it's marked as helpful or its thread is closed or removed.
- Only a removed text's words go, and a line in their place says whether staff or its author removed it. A message still shows its author and what it asked or did. An answer still counts as given, keeps its mark and its "Corrected" label, and can be marked, but can't be corrected until it's restored.
- While something is removed, no researcher is sent its words or can find them out, by any screen, search, chart or direct call. That includes its author, except that a repeated correction may get back the words that it carried, and an unsent one may keep the old answer on their device.
- Staff can remove all of one researcher's threads and replies in one step, with one reason, once they've been told how many of each. That covers every reply with words in it, even in their own threads or from when they were staff. Their closing notes stay, their answers go only with their threads, and whatever was already removed keeps its own record.
- Removing asks for confirmation. Staff who remove someone else's writing must give a reason, of up to 200 characters, which only staff and the author see.
- Only staff read what's removed, list it or restore it. Their list has the newest first, with who removed each thing, when and why. In a thread, they see a removed text only when they ask to, and no search matches it.
- Each thing is restored by itself, exactly as it was written, and a text can be restored while its thread is removed. Removing what's already removed is refused, and so is restoring what isn't.
- Moving, removing and restoring change nobody's words, and no thread's status or place in the list.

Floods:

- Nothing that a bystander writes stops someone being helped in their thread. Whatever its opening post, answers and replies hold, earlier ones included, a thread opens within ten seconds, with its forms, buttons and latest reply in reach.
- An extreme text is folded, and a reader can still get at all of it. Ordinary words, commands and logs never are, and no text is refused for being hard to draw.

## Other rules that a user would notice

Topics and questions:

- No two topics have the same name, and no two questions the same wording, whatever their capitals, spacing or invisible marks.
- While there are no topics, staff can load four usual ones and eight questions.
- A reworded question keeps its count.
- A topic's chart draws the last thirty of its closed threads. Its averages cover them all.

Reading:

- A search only finds threads that have all of its words. It can be up to 2,000 characters long, and about 250 topics can be ticked at once.
- A thread opens with its last hundred messages, and "Show earlier replies" adds a hundred at a time.
- A thread needs staff until they reply, and again whenever its asker writes back. Another researcher's reply doesn't change that.

Asking and answering:

- An up-front answer that's been typed stays on the form and is posted, even if its question stops being up front or the asker picks another topic.
- If a direct call posts an answer under a wording that its question never had, it's saved under the current one. An answer to a question that doesn't exist is dropped.
- Enter in the search for a question picks a match, if there is one. It never posts the reply.
- The picker only offers a waiting question when it can be chased. If it's sent sooner, it's left out of the message. With no other question, that message is a plain reply, or is refused if it has no text.
- A chased question is marked "Asked again", and its answer shows under each message that asked for it.
- The asker may answer some questions now and the rest later. Once one has been answered, staff can ask it afresh, in the library's wording. An answer that was typed under an earlier wording is then refused. It stays on the form, and clearing it shows the new wording.
- If an answer is corrected in another tab while a correction is being written, the form shows that before it saves anything.

Replying and closing:

- A reply begins with the first thing that's typed or picked for it, including a search for a question or a new one's wording. Its draft remembers that through a reload or a visit to another screen. Clearing the words by hand doesn't begin it afresh, but discarding the draft does.
- Each closing stops the asker's reply once. So if the thread is reopened and closed again as they write, they're stopped, even if they began while it was closed.
- A direct call that doesn't say when its reply was begun is never stopped as overtaken.
- A refusal for a used-up allowance gives the time by the reader's own clock, rounded up to a second.
- Staff who leave the dialog for closing a thread find their note and their ticks there when they come back.

Moving and removing:

- A move is shown among the thread's messages, under the topics' present names.
- Staff can read a removed thread at its address, under a notice.
- A message with no words, and a question with no answer, have no text to remove.
- Staff who remove a text of their own are shown as its author.
- Clearing up after a spammer is refused if the numbers have changed since staff were told them, if there's nothing to remove, or if that person is now staff. It doesn't disable them.
