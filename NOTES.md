# Notes

## Open questions about the spec

None.

## Rules that always hold

Who may see and do what:

- A visitor sees nothing until they sign in.
- Anyone may join, and no thread is confidential. A researcher (the role "member") reads every chart and whatever isn't removed, posts problems, and replies to anyone's.
- Only staff ask clarifying questions, close threads, and look after the topics and the questions.
- Only staff see email addresses. An admin is staff, and also gives out roles.
- Nobody writes in someone else's name, or changes what someone else wrote.
- Only the asker or staff can reopen a thread.
- A message is labeled "Staff" just if its author was staff when they wrote it. It only says that it asked, closed, reopened or moved if it did.
- Someone who has been disabled can see and do nothing.

Clarifying questions:

- New askers meet a question up front when it was needed in at least three of that topic's last ten threads. Those are the ten that were posted last, open or closed, of those that aren't removed, and a topic with fewer still needs three.
- Retiring a question overrules its count. It then can't go up front, be asked or be asked again. Where it's already waiting, the asker can still answer it.
- A question was needed in a thread if staff asked it there, or marked its up-front answer as helpful. It counts once per thread, however often it was asked, chased or marked.
- Only the asker can answer a clarifying question. Not even an admin can do it for them.
- Only staff mark which details helped, only as they close the thread, and only among those that were answered. An answer that's marked never changes.
- A closed thread takes no new questions or answers.
- Up-front questions are optional. A change in them never rejects or erases a post that's being written, and within the allowance a post is accepted whatever they are.
- Wherever a draft is listed, it shows each typed answer under its question's wording.
- An answer always stays under the wording that the asker was shown.
- Up-front answers only come with their post, at most one for each question. A post that answers one question twice is refused.
- Topics and questions are never deleted.

Correcting an answer:

- Only the asker corrects an answer, and only while its thread is open. Not even an admin can do it for them.
- They can correct one that they gave up front or later, even if its question has been reworded or retired, and the field starts with the present answer.
- An answer that's marked as helpful can't be corrected, even once its thread is reopened. The asker can still reply.
- A removed answer can't be corrected until staff restore it.
- The correction takes the answer's place, under the same wording, wherever the thread shows it. It's labeled "Corrected", with the time of the latest correction.
- A correction loses no earlier version, and touches no other answer. A reader can ask to see the earlier versions, oldest first.
- A correction has an answer's limit on length. One that's blank, or exactly the present answer, is refused.
- Each answer can be corrected three times. Refused attempts don't count, and a call that's repeated after a lost reply counts once.
- Correcting has the effect of answering: the thread needs staff, it moves up the list, any round ends, and a waiting question can be chased. It's a change that a screen must have shown before it can close the thread.
- A correction never changes a tally, the up-front questions, or a thread's count of rounds. An answer that was given up front still counts as that, and one that was given later still doesn't.
- The screen offers a correction only where one can be made. A refusal says why, and what was typed stays on the form.

Rounds and chasing:

- A round begins when staff ask or chase a question, and lasts until the asker replies or answers. A thread counts each round once. A reply in plain words never begins one.
- Questions that are asked or chased during a round join it, even if the thread was closed and reopened in between. Reopening isn't replying or answering, whoever does it.
- Staff may chase a waiting question, which is to ask it again, once the asker has replied or answered since it was last asked. The thread then needs details, and shows which questions that message asked for.
- A chased question keeps the wording that it's waiting under, even if the library's has changed. The asker has one field for it, with anything that they'd typed, and one answer settles it.
- Only closed threads are charted.

Replies that are overtaken:

- When staff are writing in someone else's thread, and its asker replies, answers or corrects after they first typed or picked a question, their next Send posts nothing, even if the news hadn't reached their screen. The form says what the asker did.
- Sending again posts the reply, unless the asker has written again. Nobody else's writing stops it.
- If a thread was open when its asker began a reply, and is closed when they send it, that Send posts nothing, and the form says why. They can reopen and send, or send again, which leaves it closed.
- On any closed thread, the asker's form says that a reply won't reopen it, and how to do so.
- A Send that's stopped changes nothing, uses no allowance, and loses nothing that was typed or picked.

Floods:

- Nothing that a bystander writes stops someone being helped in their thread.
- Whatever its texts hold, a thread opens within ten seconds, with its forms, buttons and latest reply in reach. That goes for opening posts, answers and earlier replies too.
- An extreme text is folded, and a reader can still get at all of it. Ordinary words, commands and logs never are, and no text is refused for being hard to draw.

The daily allowance:

- A researcher may post 10 threads and 100 plain replies in any 24 hours, across all topics and threads. The two are counted apart, and something stops counting when it's exactly 24 hours old.
- Nobody gets past their allowance, even by sending several calls at once, and nobody's writing uses up someone else's.
- One more is refused, with a message that says which allowance is used up and when they can write again. All that they typed stays on the form, up-front answers included.
- Refused attempts don't count, a call that's repeated after a lost reply counts once, and a restart forgets nothing.
- Answering clarifying questions, correcting answers, reopening and removing use no allowance, and work when it's used up. What's removed still counts.
- Staff have no allowance, but what someone wrote as staff counts toward theirs once they're demoted.

Moving and removing:

- While something is removed, no researcher is sent its words or can find them out, by any screen, search, chart or direct call. That includes its author, except that a repeated correction may get back the words that it carried, and an unsent one may keep the old answer on their device.
- Tallies, up-front questions and charts are always what they'd be if every thread had been posted in its present topic, and removed threads had never been posted.
- Moving, removing and restoring change nobody's words, and restoring brings back exactly what was written.
- Only staff move a thread, open or closed, and only to a different topic. The thread shows who moved it, when, and between which topics.
- Only staff remove a thread. It leaves the list and searches, and takes no reply, question, answer, correction, closing, reopening or move until it's restored. At its address, a researcher sees only that it was removed, and its asker also sees why.
- A text is the body of an opening post, the words of a reply or closing note, or an answer with all of its earlier versions. Staff may remove anyone's, and a researcher their own, even in a closed thread or once it's marked as helpful.
- One earlier version can't be removed by itself. So a password that's been corrected away can be read until the whole answer is removed.
- A title isn't a text, so it goes only when staff remove the whole thread.
- A text can be removed or restored while its thread is removed.
- Only a removed text's words go, and no search matches them. A line in its place says whether staff or its author removed it. A message still shows its author and what it asked or did, and an answer still counts as given, keeps its mark and its "Corrected" label, and can be marked.
- Staff can remove all of one researcher's threads and replies in one step, with one reason, once they've been told how many of each. Whatever was already removed keeps its own record.
- That step covers every thread of theirs and every reply with words in it, including replies in their own threads and any that they wrote as staff. Their closing notes stay, and their answers go only with their threads.
- Removing asks for confirmation. Staff who remove someone else's writing must give a reason, of up to 200 characters, which only staff and the author see.
- Only staff read what's removed, list it or restore it. Their list has the newest first, with who removed each thing, when and why. In a thread, they see a removed text only when they ask to.
- Each thing is restored by itself. Removing what's already removed is refused, and so is restoring what isn't.
- Moving, removing and restoring aren't replying or answering. A thread keeps its status, its rounds, what can be chased, and its place in the list. Each is a change that a screen must have shown before it can close or reopen the thread.

## Other rules that a user would notice

- No two topics have the same name, and no two questions the same wording, whatever their capitals, spacing or invisible marks.
- While there are no topics, staff can load four usual ones and eight questions.
- A reworded question keeps its count.
- A search looks for all of its words in each thread's title and opening post. It can be up to 2,000 characters long, and about 250 topics can be ticked at once.
- A thread opens with its last hundred messages, and "Show earlier replies" adds a hundred at a time.
- A thread needs staff until they reply, and again whenever its asker writes. Another researcher's reply changes nothing.
- The asker may answer some questions now and the rest later. Once one has been answered, staff can ask it afresh, in the library's wording.
- The picker only offers a waiting question when it can be chased. If it's sent sooner, it's left out of the message. With no other question, that message is a plain reply, or is refused if it has no text.
- Enter in the search for a question picks a match, if there is one. It never posts the reply.
- A reply begins with the first thing that's typed or picked for it, including a search for a question or a new one's wording. Its draft remembers that through a reload or a visit to another screen. Clearing the words by hand doesn't begin it afresh, but discarding the draft does.
- Each closing stops the asker's reply once. So if the thread is reopened and closed again as they write, they're stopped, even if they began while it was closed.
- A direct call that doesn't say when its reply was begun is never stopped as overtaken.
- A chased question is marked "Asked again", and its answer shows under each message that asked for it.
- If staff reword a question that's been answered and ask it afresh, an answer that was typed under the earlier wording is refused. It stays on the form, and clearing it shows the new wording.
- If an answer is corrected in another tab while a correction is being written, the form shows that before it saves anything.
- A thread can't be closed or reopened from a screen that hasn't shown its latest change. So a bystander's reply can make either take a second press.
- Staff who leave the dialog for closing a thread find their note and their ticks there when they come back.
- A closed thread still takes plain replies, which don't reopen it.
- A reopened thread keeps its helpful marks until staff close it again.
- An up-front answer that's been typed stays on the form and is posted, even if its question stops being up front or the asker picks another topic.
- If a direct call gives a wording that the question never had, the answer is saved under its current one. An answer to a question that doesn't exist is dropped.
- A refusal for a used-up allowance gives the time by the reader's own clock, rounded up to a second.
- A topic's chart draws the last thirty of its closed threads. Its averages cover them all.
- A move is shown among the thread's messages, under the topics' present names.
- Staff can read a removed thread at its address, under a notice.
- A message with no words, and a question with no answer, have no text to remove.
- Staff who remove a text of their own are shown as its author.
- Clearing up after a spammer is refused if the numbers have changed since staff were told them, if there's nothing to remove, or if that person is now staff. It doesn't disable them.
